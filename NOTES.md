# Notes

## Rules that must always hold
1. An ox turns unasked only where it remembers turning that way recently. Each turn counts once, and
   is one that it made itself this season. A sidestep, or a try that I replaced, leaves every pair's
   remembered turns as they were.
2. An ox swings its head before it turns unasked, wherever it stands, in time for me to call "on" and
   stop it. That's at least a second, even at a trot.
3. Each cell of ground scores once, however often I plow it, and the season's total counts each day
   once.
4. The two oxen of a pair stay side by side, each pair stays chained to the one ahead, and the plow
   stays chained to the last.
5. No ox walks into a hedge or a tree, and I can always turn the team out of a corner.
6. The sun always sets, and nothing is plowed after it has.
7. Only `t` starts a trot. The same calls at the same places plow the same ground and teach the same
   habits, at a trot or a walk, as far as the daylight goes.
8. Quitting at a sunset map and opening the saved season gives the same morning as pressing `n`.
9. A refusal changes nothing, and being killed while saving leaves the old season or the new, whole.
10. A save never wipes out what something else has put in the season's file. A game that has the file
    to itself is never told that it has changed, even after a save that failed.
11. Each habit that a map lists has its letter on that habit's own column or row.

## Other rules
### Calls and the clock
- Whoa doesn't start the sun. The sun also waits in a pause, and while the terminal is too small.
- A pause takes no calls. While `q` asks its question, only `y`, `p` and the terminal's own keys, such
  as Ctrl-C, do anything.
- Left, right and trot also start a standing team.
- A turn that the oxen began counts toward the about-turn that left and right can add up to. The count
  starts again whenever the lead pair faces the way that it's been called, so a key that's held down
  keeps the team circling.
- Left or right ends a trot even if it adds nothing to a turn.
- A trot's steps take 0.1 and 0.05 seconds by turns. A tug is trotted, and so is a turn that the pairs
  behind expect, once the lead pair is round.
- A trot walks the last four steps of the usual warning. It slows for any pair's, even one that won't
  end in a tug, and "on" brings its pace back from the next step.

### The ground
- The plow turns four columns by two rows at a time. It's never lifted, so it plows through turns. It
  snags when it's dragged over a hedge or a tree, and scores nothing there.
- Oxen don't block one another, so a team can double back through itself.

### Turns and habits
- A turn lasts until a step that doesn't bend its way. Standing or balking is no step, so it doesn't end
  a turn, or use up a sidestep's three steps. A turn that reverses out of another is remembered from
  where the pair first faces square.
- Each half of a sidestep is a quarter turn exactly. If the turn back goes farther, both are remembered.
  If it stops short, the first is.
- A pair's last turns are the last however long ago they were made. Unasked turns are among them, so a
  habit that's left alone grows, but tugs aren't.
- "On" makes each pair that was warning forget the oldest turn behind that habit. That leaves a gap,
  which still counts among its last turns, even overnight.
- A habit repeats the latest turn that enough others agree with, in its place. It's an about-turn if
  that turn went half a circle or more, and otherwise a quarter.
- Of two opposite habits at one place, the older wins. A habit is as old as the turn that it repeats.

### Warnings and tugs
- A warning lasts nine steps, or as few as six just after a turn. The habit is skipped if there's less
  room, or if the pair's last quarter turn will push it out of its memory once that counts.
- "On" doesn't stop a turn or a tug that has begun.
- In a tug, a pair shoulders out of line until the chain hauls it back, which kinks the furrow.
- A pair doesn't tug for a turn that the team is aiming to make, any more than for one that it has made.
  Its heads still swing, but the bottom line advises "on" only for a warning that will end in a tug.

### The screen
- Where pairs overlap on the field, swung heads are drawn on top. If both are swung, the field shows
  the pair nearer the lead, and the other's warning is on its card.
- The map lists the habits that the team holds now, and not those that it has lost.
- A habit's letter marks where its turn begins, or the nearest free cell of its line. Habits share
  a letter just if they have the same facing, side, and column or row, even if one is an about-turn.
  Letters follow the order of the list, so swapping the lead can change them.
- The map draws two rows in one, so a furrow beside a hedge or a tree can show as that, and a habit's
  letter covers two cells even if they were missed. The counts are exact.
- On the morning map, a line down the field stops at any cell that's half hedge or tree. A line across
  it shows wherever the habit's own row is open.
- Text that the game colors has a background of the game's too, which is black off the field. All other
  text is in the terminal's own colors.

### A season
- A place keeps its column and row in the next field, even if a hedge or a tree is there.
- The order of the pairs is saved at sunset, so one that I choose and then quit is lost.
- A new season isn't kept if the game can't use the terminal.
- A season that was saved when sidesteps were remembered keeps them, as ordinary turns.
