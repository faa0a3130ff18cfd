# Reviews

## 2027-01-08, at f673e86 (after the trot)
One small bug, in the maps. Nothing was found wrong with the trot, the score or the oxen's turns.

### Tried
- The built program on a terminal. The sun set 210.0 seconds after `t`, with and without a stream of
  keys, and at 80 by 24 and 200 by 60. The first furrow took 2.75 seconds at a trot. A warning lasted
  1.05 seconds at a trot and 1.5 at a walk.
- Season files that were cut short, empty, a folder, a device, oddly named, reached through a link or a
  broken one, replaced or removed during play, and open in two games. Bad flags, and no terminal.
- In tests that weren't kept: the first furrow of all 9,999 fields at a trot, and 60 seasons with random
  leads and stray calls at both paces. Their 600 maps and about 22,000 other screens had no panic,
  no text cut off and no habit missing from a list.

### Bug: a map can leave out a habit's line, and give two habits one letter
**Input.** Start `--season new.json --field 7`. Press `4`, Enter and `w`. Call right twice at column
40, left twice at 20, right twice at 40, left twice at 14, right twice at 36, left twice at 8, and
right twice at 44. Let the lead pair balk at the tree, and press `u` and `n`.

**The right answer.** Lines down columns 36, 40 and 44. Stone & Solomon have a habit at 40, and each
other pair has one at 36 and one at 44. README.md promises "a line for each habit, so that you can see
where it will meet a hedge or a tree", and NOTES.md says that a habit's letter marks where its turn
begins. Neither says that habits in different places share a line.

**What it did.** The map has one line, down column 40. Each of the other three pairs lists
"A ► about right ×3" twice, and the sunset map has the same list. Go to the gate and call on: Lark &
Linnet count down to column 36, where the map showed nothing. Or press `4` on the morning map: the
lines are now at 36 and 44, and Stone & Solomon's at 40 is gone, though no habit has changed.

It only misleads about the pairs behind the lead, by up to four columns. One pair had two habits under
one letter on 1 of the 300 random mornings.

### For the owner to decide
NOTES.md or README.md allows each of these, but they could hurt a player.
1. **Two games on one FILE lose saved days, with no warning.** Open a new season in two terminals. Play
   three days in one and quit, and then end day 1 in the other. FILE now has just that one day. Any other
   file that's put in FILE's place during play is overwritten too. Should a save refuse if FILE has changed?
2. **A failed save on day 5 has no next sunset to try again at,** short of replaying the day. The sunset
   map says that the day wasn't saved, but `n` then shows the whole harvest with no such word, and `q`
   prints the reason and exits with status 0. Should `n` or `q` try once more?
3. **A trot walks the end of a warning,** which the ticket doesn't list among the slow steps. It's the
   open question in NOTES.md. Over a pass of fields 1, 2 and 7, it walked 7 to 8% of the steps that it
   would otherwise trot, which cost about 3 seconds. The pass of field 7 took 102 seconds, and 143 at a
   walk. The warning that's left is 1.05 seconds, where a walk gives 1.5.

## 2027-01-08, at a9533a0 (a second look, with the same code)
Two small bugs: a pair that can't be seen on a white terminal, and a sidestep that's remembered.
No lost data, panic or wrong score was found. The map bug and the three questions above are still open.

### Tried
- The built program with 256 colors, 16 and none, reading the colors that it sends.
- Keys in one burst round a save (`uq`, `qu`, `urq`, `u` and Ctrl-C), pasted text, and Alt with a key.
  Five signals, a closed terminal and Ctrl-Z in mid-furrow. Each kept the last saved day, and the sun
  waited through Ctrl-Z.
- Season files edited by hand: reordered with CR LF and a byte-order mark, a repeated key, deep nesting,
  2 MB, huge numbers and habits in the field's corners. A season from field 9999, and a 255-byte name.
- Every place and heading that the lead pair can reach on all 9,999 fields, in a separate model of its
  steps that leaves out habits. From each there's a way back to the open field.
- Sidesteps of every length up to five steps, opposite habits at one place, and 300 days of random calls.

### Bug 1: on a white terminal, Quick & Nimble are drawn white on white
**Input.** Start `--season new.json --field 7` on a terminal with a white background, and press Enter.

**The right answer.** Each pair's name and card can be read. README.md asks only for 80 by 24, and the
lead is chosen by name on the morning map.

**What it did.** It draws Quick & Nimble's name, horns and faces in pure white on the terminal's own
background, on the card, and their name that way on both maps. The bytes are `ESC[0;1;38;5;231m 1 Quick &`,
or `ESC[0;1;97m` with 16 colors. The other three pairs are pale cream, peach and gray (223, 216 and 250).
It never sets the background or asks for it, and `COLORFGBG='0;15'` changes nothing. This was seen in
the bytes sent, since there was no such window to look at.

The field and the lit-up warnings have their own backgrounds, so they show. `NO_COLOR=1` gets round it.

### Bug 2: a sidestep round a tree is remembered, and becomes a habit
**Input.** Start `--season new.json --field 156`. On each of the first two days, press Enter and `w`, and
call right at column 47 and right at row 15, which heads the team at the tree. Sidestep it: call right at
column 39, and left three steps later. Past the tree, press `u` and `n`. On day 3, press Enter and `w`.

**The right answer.** Habits only for the two real turns. README.md says "Sidestep a tree by calling one
way and then quickly the other", and NOTES.md says "Tugs and sidesteps aren't remembered."

**What it did.** Each sidestep took two of Quick & Nimble's eight memories. Day 3's map also lists
"C ◄ right ×2" and "D ▲ left ×2". That field has no tree there, but at column 39 the team turns right
unasked, skips the turn back, and plows north until it balks at the hedge.

No quicker sidestep would do. On field 7, with 0, 1 or 2 steps between the calls nothing is remembered,
but the team balks at the tree. With 3 or more it gets by, and remembers two turns. On every field, the
open tree lies squarely in a furrow that about-turns from the gate lead to. If this is wanted, it's the
line in NOTES.md that's wrong.

### For the owner to decide
1. **Of two opposite habits at one place, the older wins,** and no rule says which should. On field 7,
   plow south with two about-turns at column 45 and two at 12, and then back north with two more at
   each. The last two turns at 45 were left, but the lead pair now warns "right in 9". Should the later
   habit win?
2. **`q` is next to `w` and `a`, and quits at once.** A slip of the finger loses the day so far, up to
   three and a half minutes, and the lead that was chosen. Should it ask first in the middle of a day?
