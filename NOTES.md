# Notes

## Rules that must always hold
1. An ox turns unasked only where it remembers turning that way recently. Each turn counts once, and
   is one that it made itself this season. A try that I replaced teaches it nothing.
2. An ox swings its head before it turns unasked, wherever it stands, in time for me to call "on" and
   stop it. That's at least a second, even at a trot.
3. Each cell of ground scores once, however often I plow it.
4. The two oxen of a pair stay side by side, each pair stays chained to the one ahead, and the plow
   stays chained to the last.
5. No ox walks into a hedge or a tree, and I can always turn the team out of a corner.
6. The sun always sets, and nothing is plowed after it has.
7. The season's total counts each day once.
8. Quitting at a sunset map and opening the saved season gives the same morning as pressing `n`.
9. A refusal changes nothing, and being killed while saving leaves the old season or the new, whole.
10. The same calls at the same places plow the same ground and teach the same habits, at a trot or a
    walk, as far as the daylight goes.
11. Only `t` starts a trot, and a day without it keeps a walk's pace throughout.
12. A save never wipes out what something else has put in FILE. A game that has FILE to itself is
    never told that FILE has changed, even after a save that failed.
13. A sidestep leaves every pair's remembered turns as they were.
14. Each habit that a map lists has its letter on that habit's own column or row.

## Other rules
- The plow turns four columns by two rows at a time. It's never lifted, so it plows through turns.
- The sun waits for the first call other than whoa. It also waits in a pause, and while the terminal
  is too small.
- While `q` asks its question, only `y`, `p` and the terminal's own keys, such as Ctrl-C, do anything.
- Left, right and trot also start a standing team. Left and right add up to an about-turn at most,
  counting any turn that the oxen began by themselves. The count starts again whenever the lead pair
  faces the way that it's been called, so a key that's held down keeps the team circling.
- A trot's steps take 0.1 and 0.05 seconds by turns. `t` doesn't hurry a step that has begun.
- A trot lasts until left, right, whoa or a balk, even if the call adds nothing to a turn. It outlasts
  a snag, a tug and a turn that the oxen make unasked. A tug is trotted, and so is a turn that the
  pairs behind expect, once the lead pair is round.
- A trotting team walks just as many of a warning's last steps as make it last over a second, which is
  four for the usual warning. That goes for any pair's, even one that won't end in a tug. The trot
  doesn't end, and "on" brings its pace back from the next step.
- With no room ahead, the lead pair balks until it's called round, and then shuffles slowly on the
  spot. Oxen don't block one another, so a team can double back through itself.
- A plow that's dragged over a hedge or a tree slows the team, and scores nothing there.
- Wherever they stand, the pairs of Quick, Lark, Duke and Stone remember their last 8, 10, 12 and 16
  turns, and need 2, 3, 3 and 4 that agree for a habit. Those are the last however long ago they were
  made, and count any that "on" made the pair forget. Turns agree if they're to the same side, from
  the same direction, and within four steps along the furrow, in whichever furrow.
- A habit repeats the latest turn that enough others agree with, in its place. It's an about-turn if
  that turn went half a circle or more, and otherwise a quarter. Unasked turns are remembered too, so
  a habit that's left alone grows. Tugs aren't remembered.
- A turn lasts until a step that doesn't bend its way. Standing or balking is no step, so it doesn't end
  a turn, or use up a sidestep's three steps.
- Each half of a sidestep is a quarter turn exactly. If the turn back goes farther, both are remembered.
  If it stops short, the first is.
- The pairs behind walk the lead pair's track without its shuffles, so two turns at a hedge can be one
  to them. They keep no sidestep of their own, and no quarter turn that has yet to count when they come
  to the end of one of the lead pair's.
- A pair doesn't warn of a habit that its last quarter turn will push out of its memory once it counts.
- Of two opposite habits at one place, the older wins. A habit is as old as the turn that it repeats.
- Only the pair in front turns the team. One behind it tugs: it shoulders out of line until the chain
  hauls it back, which kinks the furrow.
- A pair doesn't tug if the team has turned that way anywhere between it and the lead, or is aiming to.
  Its heads still swing, but the bottom line advises "on" only for a warning that will end in a tug.
- A turn that reverses out of another is remembered from where the pair first faces square.
- A warning lasts nine steps, or as few as six just after a turn. With less room, the habit is skipped.
- Where pairs overlap on the field, swung heads are drawn on top. If both are swung, the field shows
  the pair nearer the lead, and the other's warning is on its card.
- "On" makes each pair that was warning forget the oldest turn behind that habit. Older turns last no
  longer for that. "On" doesn't stop a turn or a tug that has begun.
- The map lists the habits that the team holds at sunset, and not those that it has lost.
- A habit's letter marks where its turn begins, or the nearest free cell of its line. Habits share
  a letter just if they have the same facing, side, and column or row, even if one is an about-turn.
  Letters follow the order of the list, so swapping the lead can change them.
- The map draws two rows in one, so a furrow beside a hedge or a tree can show as that, and a habit's
  letter covers two cells even if they were missed. The counts are exact.
- Text that the game colors has a background of the game's too, which is black off the field. All other
  text is in the terminal's own colors.
- Without `--season`, each field starts with an untrained team, and nothing is written.

## Other rules of a season
- Overnight, a pair keeps the turns that it remembers, and the gaps that forgotten ones left. It loses
  a turn that hasn't yet come to count, and any warning, tug or call.
- A season that was saved when sidesteps were remembered keeps them, as ordinary turns.
- A place keeps its column and row in the next field, even if a hedge or a tree is there.
- On the morning map, a line down the field stops at any cell that's half hedge or tree. A line across
  it shows wherever the habit's own row is open.
- The order of the pairs is saved at sunset, so one that I choose and then quit is lost.
- A save that fails is tried again only at a sunset, even on day 5, and then saves every day so far.
  The reason is printed on quitting.
- `--field` is refused with any FILE that exists, whatever it holds.
- A new season isn't kept if the game can't use the terminal.
- A game whose FILE has changed plays on unsaved. It saves again if FILE is put back or removed.
