# Oxen Who Know Better
Plow a crooked field with eight oxen who learn your turning places and begin to turn before you ask.
You have three and a half minutes of daylight. At sunset, a map shows the furrows, the missed ground
and the team's habits.

    stet build
    tmp/main              # a random field
    tmp/main --field 7    # the same field each time, from 1 to 9999

It needs a terminal of at least 80 by 24. A taller one shows more of the field.

## Playing
| Key | Call | What it does |
|-|-|-|
| ← or a | left | A quarter turn to the oxen's own left. Press twice to come back along the next furrow |
| → or d | right | The same, to their right |
| ↑ or w | on | Walk on. Any pair whose heads are swung gives up its turn |
| ↓ or s | whoa | Stand still. The sun doesn't |

`p` pauses, `u` unyokes the team to end the day early, and `q` quits. From the map, `n` goes on to
the next field and `r` tries the same one again. If the map has many habits to list, it writes `L` and
`R` for left and right, and `LL` and `RR` for about-turns.

Keys are lower case, so with Caps Lock on only the arrows make calls.

- **Swing early.** The plow is 13 columns behind the lead pair, and cuts every corner. Call a turn
  three or four columns short of the hedge, and come back for the headlands if there's light.
- **Sidestep** a tree by calling one way and then quickly the other.
- **Watch their heads.** After two turns near one place, the lead pair takes that turn by itself.
  Its heads light up and swing that way first. A turn that the pairs expect is quicker.
- **Overrule them.** When the field narrows, their turn comes too late, and when it widens, too
  early. The pairs behind keep old habits longer, and tug the plow off its line unless you call "on"
  for them too.

## What's proved
These hold on every field, whatever is called and when.

- **Evidence.** A pair starts a turn or a tug unasked only within a step of a habit's place, facing
  that habit's way. It has to remember enough turns to that side, from that direction, within four
  steps of the place: from the lead back, 2 of its last 8, 3 of 10, 3 of 12 and 4 of 16. Places are
  measured along the furrow, on the lead pair's track.
- **Memory.** A pair starts the day with none, and learns from each of its own steps along that track
  once. A turn is remembered once, when it ends. No call adds a turn or makes one last longer. While
  enough of its turns agree, a pair has a habit to that side from that direction.
- **Tugs.** No pair tugs for a turn that the oxen between it and the lead have already made.
- **Warning.** Before a turn or a tug, the pair's heads have been swung to that side for at least six
  steps that the team walked, and at least a second of the game's clock. A step takes at least
  0.15 seconds, and no call hurries one.
- **Calls.** "On" straightens every head and leaves the team's aim alone. "Whoa" changes nothing
  about the team but stops it until the next call. Left and right move the aim a quarter turn to the
  oxen's own left or right, unless they're already making an about-turn that way. With no turn left to
  make, they always take two calls to one side. The lead pair turns toward the aim at every step,
  even against a hedge, and never otherwise.
- **Score.** It's the number of cells that have a furrow. Plowing a cell adds one the first time and
  nothing after that, and changes no other cell. Furrows, hedges and trees last all day.
- **Yoke and chain.** The two oxen of a pair are always in different cells, at most two columns and
  one row apart. Each pair is within five columns and two and a half rows of the one ahead, and the
  plow is within four columns and two rows of the last.
- **Hedges.** No ox ever stands in a hedge or a tree. A step that's tried goes ahead whenever the
  lead pair has room for it.
- **Sunset.** Once the day has begun, each tick of the game's clock brings sunset nearer, and nothing
  is plowed after it.

The proofs stop at the state of the day. They don't cover the keys, the real clock or the screen, and
they don't rule out a panic: indexes and arithmetic that the compiler couldn't prove safe are checked
at run time.

## What's only tested
- That the warning shows. Each pair's heads are checked on the field and on its card, for every
  direction and side.
- That the game's clock keeps real time, and that each key makes its call.
- That a team that's been called on does take its steps, and can always be called out of a corner.
- That a pair does act on a habit, how far it turns, and which way a tug moves it.
- That habits help and mislead, that "on" weakens them, and when the screen advises it.
- The shape of the fields, the plow's path and which cells it cuts.
- All else that's drawn, including the score and the map.

The tests include whole days with random calls, where an onlooker keeps its own record of each pair's
turns and warnings, and one run of the built program.
