# Oxen Who Know Better
Plow a crooked field with eight oxen who learn your turning places and begin to turn before you ask.
You have three and a half minutes of daylight. At sunset, a map shows the furrows, the missed ground
and the team's habits.

    stet build
    tmp/main                      # a random field
    tmp/main --field 7            # the same field each time, from 1 to 9999
    tmp/main --season oxen.json   # five days with one team, kept in that file

It needs a terminal of at least 80 by 24. A taller one shows more of the field.

## Playing
| Key | Call | What it does |
|-|-|-|
| ← or a | left | A quarter turn to the oxen's own left. Press twice to come back along the next furrow |
| → or d | right | The same, to their right |
| ↑ or w | on | Walk on. Any pair whose heads are swung gives up its turn |
| ↓ or s | whoa | Stand still. The sun doesn't |
| t | trot | Twice the pace on the straight, until you call left, right or whoa, or the lead pair balks |

`p` pauses, `u` unyokes the team to end the day early, and `q` quits. Once the sun has started, and
until it sets, `q` pauses and asks first: `y` quits and loses the day's plowing, and `p` goes on. Ctrl-C
always quits at once, and so does `q` in a terminal that's too small.

From the map, `n` goes on to the next field and `r` tries the same one again. If the map has many habits
to list, it writes `L` and `R` for left and right, and `LL` and `RR` for about-turns.

Keys are lower case, so with Caps Lock on only the arrows make calls.

- **Swing early.** The plow is 13 columns behind the lead pair, and cuts every corner. Call a turn
  three or four columns short of the hedge, and come back for the headlands if there's light.
- **Trot the furrows.** A trot plows the same ground and teaches the same habits. Turns and snags
  take as long as ever, so you can call a turn and press `t` at once. When heads swing, the team
  walks the last few steps, so that you still have a second to call "on".
- **Sidestep** a tree by calling one way and then the other, within six steps. That's a quarter turn,
  at most three straight steps and a quarter turn back. No pair remembers either half, even if the oxen
  began it, or any smaller swerve. So a quarter turn counts only once it's too late for that, which is
  at the fourth straight step. If the day ends first, it's lost.
- **Watch their heads.** After two turns near one place, Quick & Nimble take that turn by themselves.
  Their heads light up and swing that way first. A turn that the pairs expect is quicker.
- **Overrule them.** When the field narrows, their turn comes too late, and when it widens, too
  early. The pairs behind keep old habits longer, and tug the plow off its line unless you call "on"
  for them too.

## A season
`--season FILE` plays five days on five fields in a row, and the oxen keep what they learn. If FILE
doesn't exist, a new season starts on `--field N` or a random field. Otherwise it goes on from the
morning after the last saved day.

- **Morning.** The map shows today's field, with a line for each habit, so that you can see where it
  will meet a hedge or a tree. `2`, `3` or `4` swaps that pair with the lead pair, and Enter takes
  the team to the gate. A pair keeps its memory and its temper wherever it stands, and only the one
  in front can turn the team.
- **Sunset.** The day is saved, and the map gives the season's total. `n` goes on to the next morning.
  `r` goes back to this one, and once that try ends it replaces the last, better or worse. Quitting
  before a sunset leaves the season as it was last saved.
- **Harvest.** After the fifth day, `n` shows a table of the days and the total.

| Pair | Turns that it remembers | Turns that make a habit |
|-|-|-|
| Quick & Nimble | 8 | 2 |
| Lark & Linnet | 10 | 3 |
| Duke & Diamond | 12 | 3 |
| Stone & Solomon | 16 | 4 |

A FILE that can't be read or created, or isn't a whole, valid season, is refused with status 1.
`--field` with a FILE that exists is refused with status 2. If a later save fails, the sunset map says
so, and the next sunset tries again. Without `--season`, nothing is written.

A save replaces only what this game last read from FILE or wrote to it. If FILE holds anything else,
such as another game's days, it's left alone, the save fails, and on quitting the game says that FILE
has changed. A FILE that's gone is written afresh. The check has two limits:

- It goes by FILE's bytes, so writing the same bytes again isn't a change.
- Two games on one machine that save at one instant take turns, and the second is refused. But what
  any other program or machine writes in the instant between the check and the save can be lost.

## Limits of the sidestep rule
- None of three quick quarter turns, such as right, left and right, is remembered.
- Where the lead pair shuffles at a hedge or a tree, the pairs behind may take two turns for one, or
  lose a quarter turn that hasn't yet counted.

## What's proved
These hold on every field, whatever is called and when, with the pairs in any order.

- **Evidence.** A pair starts a turn or a tug unasked only within a step of a habit's place, facing
  that habit's way. It has to remember enough turns to that side, from that direction, within four
  steps of the place, as in the table above. Only distance along the furrow counts, so the turns may
  have been in other furrows.
- **Memory.** A new game or season starts with no turns remembered. A pair learns only from its own
  steps in the lead pair's track. It remembers a turn at most once, after the turn has ended, and a
  quarter turn only when its own steps can no longer make that half of a sidestep. No call adds a turn
  to its memory or keeps one there longer. While enough of its turns agree, a pair has a habit to that
  side from that direction.
- **Overnight.** In a season, each pair starts the next day with exactly the turns that it remembered
  at sunset, each as near to being forgotten as it was. No unfinished turn, warning, tug or call carries
  over. Choosing a lead swaps two pairs, each with its memory and its temper, and moves no other.
- **Replays and the total.** A season's replay starts from the season as it stood that morning, with
  nothing from the try that it replaces. Going on adds that day's score to the total once, and leaves
  the earlier days alone.
- **Saving.** Any season that's been played reads back from its saved text as it was. Going on from a
  sunset gives the same morning as opening the season that ends with that day.
- **Changed files.** A save goes ahead only if it finds FILE gone, or holding what the game has on
  record as its own. Keeping that record is only tested.
- **Tugs.** No pair tugs for a turn that the oxen between it and the lead have already made.
- **Warning.** Before a turn or a tug, the pair's heads have been swung to that side for at least six
  steps that the team walked, and at least a second of the game's clock, even at a trot.
- **Pace.** A step at a walk takes 0.15 seconds. It takes longer if the plow snags, the lead pair
  shuffles round on the spot, or a pair is dragged round a turn that it didn't expect. Which turns a pair
  expects is only tested. No call hurries a step that has begun, and a moving team tries its next step
  as soon as the last one ends.
- **Pace at a trot.** Two steps take 0.15 seconds. The slower steps above, and any in which the lead
  pair turns, take as long as at a walk. So may a step while heads are swung.
- **Trot.** A day begins at a walk, and only "trot" starts a trot. Left, right and whoa end it, and no
  other call does. Otherwise it lasts until the lead pair balks, but when it balks is only tested. A trot
  changes only the time: each step does the same to the team and the ground at either pace.
- **Calls.** "On" straightens every head and leaves the team's aim alone. "Whoa" changes nothing
  about the team but stops it until the next call. Left and right move the aim a quarter turn to the
  oxen's own left or right, unless they're already making an about-turn that way. A team that has
  finished turning always accepts both calls of an about-turn. The lead pair turns toward the aim at
  every step, even against a hedge, and never otherwise.
- **Score.** It's the number of cells that have a furrow. Plowing a cell adds one the first time and
  nothing after that, and changes no other cell. Furrows, hedges and trees last all day.
- **Yoke and chain.** The two oxen of a pair are always in different cells, at most two columns and
  one row apart. Each pair is within five columns and two and a half rows of the one ahead, and the
  plow is within four columns and two rows of the last.
- **Hedges.** No ox ever stands in a hedge or a tree. A step that's tried goes ahead whenever the
  lead pair has room for it.
- **Sunset.** Once the day has begun, each tick of the game's clock brings sunset nearer, and nothing
  is plowed after it.

Apart from that check of FILE, the proofs stop at the state of the day and the season. They don't cover
the keys, the real clock, the disk or the screen, and they don't rule out a panic: indexes and
arithmetic that the compiler couldn't prove safe are checked at run time.

## What's only tested
- That the warning shows. Each pair's heads are checked on the field and on its card, for every
  direction and side.
- That the game's clock keeps real time, that each key makes its call, and when `q` asks first.
- That the lead pair balks just when it has no room ahead and no turn to make, and that a team can
  always be called out of a corner.
- That a trot walks no more of a warning than it has to.
- That a pair does act on a habit, how far it turns, and which way a tug moves it.
- That a whole sidestep leaves each pair's turns as they were, even one that the lead pair shuffles
  through.
- That habits help and mislead, that "on" weakens them, and when the screen advises it.
- That without a season, `n` and `r` start again with an untrained team.
- The shape of the fields, the plow's path and which cells it cuts.
- That each day of a season is on the right field, and that each sunset writes that season to FILE.
- The refusals, and that a kill, a power cut or a failing disk leaves the old season or the new one.
- Two games on one FILE, and a FILE that's replaced, restored or removed during play.
- That colored text has a background that it differs from, with 16 colors or 256.
- All else that's drawn, including the score, the maps and the harvest table.

The tests include whole days and seasons with random calls, where an onlooker keeps its own record of
each pair's turns and warnings, days with the same calls at a walk and at a trot, and runs of the built
program with and without a season.
