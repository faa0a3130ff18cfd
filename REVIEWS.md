# Reviews

## 2027-01-08, at f673e86 (after the trot)
One small bug, in the maps. Nothing was found wrong with the trot, the score or the oxen's turns.

### Tried
- The built program on a terminal. The sun set 210.0 seconds after `t`, with and without a stream of
  keys, and at 80 by 24 and 200 by 60. The first furrow took 2.75 seconds at a trot. A warning lasted
  1.05 seconds at a trot and 1.5 at a walk.
- Season files that were cut short, empty, a folder, a device, oddly named, reached through a link or a
  broken one, replaced or removed during play, and open in two games. Bad flags, and no terminal.
- In tests that weren't kept: the first furrow of all 9,999 fields at a trot, and 60 seasons with random
  leads and stray calls at both paces. Their 600 maps and about 22,000 other screens had no panic,
  no text cut off and no habit missing from a list.

### Bug: a map can leave out a habit's line, and give two habits one letter
**Input.** Start `--season new.json --field 7`. Press `4`, Enter and `w`. Call right twice at column
40, left twice at 20, right twice at 40, left twice at 14, right twice at 36, left twice at 8, and
right twice at 44. Let the lead pair balk at the tree, and press `u` and `n`.

**The right answer.** Lines down columns 36, 40 and 44. Stone & Solomon have a habit at 40, and each
other pair has one at 36 and one at 44. README.md promises "a line for each habit, so that you can see
where it will meet a hedge or a tree", and NOTES.md says that a habit's letter marks where its turn
begins. Neither says that habits in different places share a line.

**What it did.** The map has one line, down column 40. Each of the other three pairs lists
"A ► about right ×3" twice, and the sunset map has the same list. Go to the gate and call on: Lark &
Linnet count down to column 36, where the map showed nothing. Or press `4` on the morning map: the
lines are now at 36 and 44, and Stone & Solomon's at 40 is gone, though no habit has changed.

It only misleads about the pairs behind the lead, by up to four columns. One pair had two habits under
one letter on 1 of the 300 random mornings.

### For the owner to decide
NOTES.md or README.md allows each of these, but they could hurt a player.
1. **Two games on one FILE lose saved days, with no warning.** Open a new season in two terminals. Play
   three days in one and quit, and then end day 1 in the other. FILE now has just that one day. Any other
   file that's put in FILE's place during play is overwritten too. Should a save refuse if FILE has changed?
2. **A failed save on day 5 has no next sunset to try again at,** short of replaying the day. The sunset
   map says that the day wasn't saved, but `n` then shows the whole harvest with no such word, and `q`
   prints the reason and exits with status 0. Should `n` or `q` try once more?
3. **A trot walks the end of a warning,** which the ticket doesn't list among the slow steps. It's the
   open question in NOTES.md. Over a pass of fields 1, 2 and 7, it walked 7 to 8% of the steps that it
   would otherwise trot, which cost about 3 seconds. The pass of field 7 took 102 seconds, and 143 at a
   walk. The warning that's left is 1.05 seconds, where a walk gives 1.5.
