# Oxen Who Know Better
Plow a crooked field with eight oxen who learn your turning places and begin to turn before you ask.
You have three and a half minutes of daylight. At sunset, a map shows the furrows, the missed ground
and the team's habits.

    stet build
    tmp/main              # a random field
    tmp/main --field 7    # the same field each time, from 1 to 9999

It needs a terminal of at least 80 by 24. A taller one shows more of the field.

## Playing
| Key | Call | What it does |
|-|-|-|
| ← or a | left | A quarter turn to the oxen's own left. Press twice to come back along the next furrow |
| → or d | right | The same, to their right |
| ↑ or w | on | Walk on. Any pair whose heads are swung gives up its turn |
| ↓ or s | whoa | Stand still. The sun doesn't |

`p` pauses, `u` unyokes the team to end the day early, and `q` quits. From the map, `n` goes on to
the next field and `r` tries the same one again.

- **Swing early.** The plow is 13 columns behind the lead pair, and cuts every corner. Call a turn
  three or four columns short of the hedge, and come back for the headlands if there's light.
- **Sidestep** a tree by calling one way and then quickly the other.
- **Watch their heads.** After two turns near one place, the lead pair takes that turn by itself.
  Its heads light up and swing that way first. A turn that the pairs expect is quicker.
- **Overrule them.** When the field narrows, their turn comes too late, and when it widens, too
  early. The pairs behind keep old habits longer, and tug the plow off its line unless you call "on"
  for them too.

## What's proved
- The score is the number of cells that have a furrow. Plowing a cell adds one the first time and
  nothing after that, and changes no other cell.
- A pair starts a turn or a tug unasked only if its heads have been swung that way for at least six
  steps, and it remembers at least two turns that way, from one direction, within four steps of one
  place. Calling "on" straightens every head.
- A pair remembers only turns from the steps that it's shown. That it's shown its own steps, once
  each, is only tested, and so is that it turns at the place that it remembers.
- The two oxen of a pair are always in different cells, at most two columns and one row apart. Each
  pair is always within five columns and two and a half rows of the one ahead.
- Once the day has begun, each tick of the game's clock brings sunset nearer, and nothing is plowed
  after it.

## What's only tested
That habits do form, help and mislead; that no ox enters a hedge or a tree, or gets trapped; the
shape of the fields; the plow's path; and the keys and all that's drawn, including the swung heads
and the map. The tests include whole days with random calls, and one run of the built program.
Indexes and arithmetic that the compiler couldn't prove safe are checked at run time.
