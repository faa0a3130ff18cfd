# Notes

## Open questions
- **What does a pair behind the lead do when it turns unasked?** It can't take the team with it, so
  here it shoulders out of line until the chain hauls it back, which kinks the furrow.
- **Does "yoked pairs never come apart" mean the two oxen of a pair, or one pair from the next?**
  It's taken to mean both.
- **Which turns are "recent"?** Here they're a pair's last few, however long ago it made them, and
  counting any that "on" made it forget.
- **Is a warning on a pair's card enough when the field can't show it?** Where two pairs overlap with
  swung heads, the field shows only the one nearer the lead. The alternative is to flash them in turn.
- **May the map hide a little ground?** It draws two rows in one, so a furrow beside a hedge or a tree
  can show as that, and a habit's letter covers two cells even if they were missed. The counts are
  exact. The alternative is a full-size map that scrolls.
- **Should capital letters make calls?** They don't, so with Caps Lock on only the arrows work.

## Rules that must always hold
1. An ox turns unasked only where it remembers turning that way recently. Each turn counts once.
2. An ox swings its head before it turns unasked, in time for me to call "on" and stop it.
3. Each cell of ground scores once, however often I plow it.
4. The two oxen of a pair stay side by side, each pair stays chained to the one ahead, and the plow
   stays chained to the last.
5. No ox walks into a hedge or a tree, and I can always turn the team out of a corner.
6. The sun always sets, and nothing is plowed after it has.

## Other rules
- The plow turns four columns by two rows at a time. It's never lifted, so it plows through turns.
- The sun waits for the first call other than whoa. It also waits in a pause, and while the terminal
  is too small.
- Left and right also start a standing team. They add up to an about-turn at most, counting any
  turn that the oxen began by themselves. The count starts again whenever the lead pair faces the way
  that it's been called, so a key that's held down keeps the team circling.
- With no room ahead, the lead pair balks until it's called round, and then shuffles slowly on the
  spot. Oxen don't block one another, so a team can double back through itself.
- A plow that's dragged over a hedge or a tree slows the team, and scores nothing there.
- From the lead back, the pairs remember their last 8, 10, 12 and 16 turns, and need 2, 3, 3 and 4
  that agree for a habit. Turns agree if they're to the same side, from the same direction, and
  within four steps along the furrow, in whichever furrow.
- A habit repeats the latest turn that enough others agree with, in its place. It's an about-turn if
  that turn went half a circle or more, and otherwise a quarter. Unasked turns are remembered too, so
  a habit that's left alone grows. Tugs and sidesteps aren't remembered.
- A pair doesn't tug if the team has turned that way anywhere between it and the lead, or is aiming to.
  Its heads still swing, but the bottom line advises "on" only for a warning that will end in a tug.
- A turn that reverses out of another is remembered from where the pair first faces square.
- A warning lasts nine steps, or as few as six just after a turn. With less room, the habit is skipped.
- Where pairs overlap on the field, swung heads are drawn on top.
- "On" makes each pair that was warning forget the oldest turn behind that habit. Older turns last no
  longer for that. "On" doesn't stop a turn or a tug that has begun.
- The map lists the habits that the team holds at sunset, and not those that it has lost.
- A habit's letter marks where its turn begins, or the nearest free cell of its line.
- Each field starts with an untrained team. Nothing is saved.
