# Oxen Who Know Better
This is a game for the terminal, in which you plow a crooked field with eight oxen. They learn where
you turn, and soon begin to turn before you ask. That helps until the field narrows or a tree is in
the way.

You have three and a half minutes of daylight, and score a point for each cell of ground that you
plow. At sunset, a map shows your furrows, the ground that you missed and the team's habits.

The game needs a terminal of at least 80 columns by 24 rows. A taller one shows more of the field.

## Your first day
Build the game, and start it on field 7. The fields run from 1 to 9999, and without `--field` you
get a random one.

    stet build
    tmp/main --field 7

Four pairs of oxen (`■►`) stand at the gate, with the plow (`V`) and you (`@`) behind them. Each pair
has a card on the right that shows what it has in mind. The sun waits for your first call.

1. Press `w` to call "on". The team plows east for about five seconds, and balks at the hedge.

       Field 7     dawn ☼─────────────────────────────────── sunset Score 78 (4%)
       %%##########%%##%%%####%##%#%%##%%#%#%%##%%#%#%%##%%#%#%%### 1 Quick & Nimble
       #%#% ═══════════════════════════════════════■► ■► ■► ■► %##%   (___)   (___)
       ###% ════════════════════════════════════@═V■► ■► ■► ■► ##%# ══(o o)═══(o o)══
       …
       The lead pair balks, with no room ahead. Call left or right.

2. Press `d` twice. Each press is a quarter turn to the oxen's own right, so the team shuffles round
   and plows back along the next furrow.
3. When it balks at the west hedge, press `a` twice. When it balks in the east again, press `d` twice.
   By the next balk your score is 260, and Quick & Nimble's card says "1 habit".
4. Press `a` twice, and watch. Near the east hedge, the lead pair's heads light up and swing, its card
   counts down from "right in 9", and the line below the field warns you.

       The lead pair looks right, and means to turn. Call "on" to keep straight.

5. Leave them to it, and the line changes to "The oxen turn before you ask."
6. Plow on until sunset, or press `u` to unyoke the team and see the map now. From the map, `n` goes on
   to the next field, `r` tries this one again, and `q` quits. Either field starts with untrained oxen.

### The keys
| Key | Call | What it does |
|-|-|-|
| ← or `a` | left | The team makes a quarter turn to its own left. Press twice for an about-turn. |
| → or `d` | right | The team makes a quarter turn to its own right. |
| ↑ or `w` | on | The team walks on, and any pair whose heads are swung gives up its turn. |
| ↓ or `s` | whoa | The team stands still, but the sun doesn't. |
| `t` | trot | The team goes twice as fast on the straight, until you call left, right or whoa, or it balks. |

`p` pauses, and `u` ends the day early. `q` quits, but while the sun is moving it asks first: `y` quits
and loses the day's plowing, and `p` goes on. Ctrl-C always quits at once, and so does `q` in a terminal
that's too small. The keys are lower case, so with Caps Lock on only the arrows make calls.

### Plowing well
- **Swing early.** Shuffling round at a hedge is slow, so call a turn three or four columns short of
  it. The plow is 13 columns behind the lead pair and cuts every corner, so come back for the edges if
  there's light.
- **Trot the furrows.** A trot plows the same ground as a walk, and teaches the same habits. Turns and
  snags take as long as ever, so you can call a turn and press `t` at once. When heads swing, the team
  walks the last few steps, so that you still have a second to call "on".
- **Let habits help.** A pair takes up a habit when enough of its recent turns began near one place.
  A turn that the pairs expect is quicker.
- **Overrule them when they're wrong.** Where the field narrows, a habit's turn comes too late, and
  where it widens, too early. Only the lead pair can turn the team. The pairs behind keep old habits
  longer, and tug the plow off its line unless you call "on" for them too.
- **Sidestep a tree.** Call one way, and then the other within six steps. The oxen don't remember a
  sidestep, or any smaller swerve, so it won't become a habit.

| Pair | Turns that it remembers | Turns that make a habit |
|-|-|-|
| Quick & Nimble | 8 | 2 |
| Lark & Linnet | 10 | 3 |
| Duke & Diamond | 12 | 3 |
| Stone & Solomon | 16 | 4 |

On a map, each habit is a line with a letter. Beside it, `A ► about right ×2` means that the pair turns
about to the right at line A when it's facing east, and remembers doing so twice. If the list is long,
it writes `L` and `R` for left and right, and `LL` and `RR` for about-turns.

## A season
A season is five days on five fields in a row, and the oxen keep what they learn. It's kept in a file
that you name, which is the only thing that the game ever writes. If that file doesn't exist, a new
season starts, on a random field unless you choose one.

    tmp/main --season oxen.json --field 7

1. The first morning's map says "Day 1 of 5". Press Enter to take the team to the gate.
2. Play steps 1 to 3 of the first day again, and press `u` at the last balk. The game saves the day,
   and the sunset map says "Season total 260".
3. Press `n`. The next morning's map shows field 8, and Quick & Nimble still have the habit
   `A ► about right ×2`. Its line shows where it will meet today's hedges and trees.
4. Press `q`. When you want to go on from that morning, leave out the field.

       tmp/main --season oxen.json

On a morning map, `2`, `3` or `4` swaps that pair with the lead pair. A pair keeps its memory and its
temper wherever it stands, so you can choose whose habits turn the team.

At sunset, `r` goes back to that day's morning. Once the new try ends it replaces the last, whether
it's better or worse. If you quit before a sunset, the season stays as it was last saved. After the
fifth day, `n` shows the harvest, which is a table of the days and their total.

## Limits
### Sidesteps
A sidestep is a quarter turn, at most three straight steps and a quarter turn back, even if the oxen
began it. So a quarter turn counts only once it's too late for that, which is at the fourth straight
step. If the day ends first, that turn is lost. The rule has two limits:

- None of three quick quarter turns, such as right, left and right, is remembered.
- Where the lead pair shuffles at a hedge or a tree, the pairs behind may take two turns for one, or
  lose a quarter turn that hasn't yet counted.

### The season's file
The game exits with status 1 if the file can't be read or created, or isn't a whole, valid season. It
exits with status 2 if you give `--field` with any file that exists.

If a save fails, the sunset map says so, and the game prints the reason when you quit. It tries again
only at a sunset, even on day 5, and then saves every day so far.

A save replaces only what this game last read from the file or wrote to it. If the file holds anything
else, such as another game's days, the save fails and you play on unsaved. Saves work again once the
file is put back or removed. That check has two limits:

- It goes by the file's bytes, so writing the same bytes again isn't a change.
- Two games on one machine that save at one instant take turns, and the second is refused. But what
  any other program or machine writes in the instant between the check and the save can be lost.

## What's proved
`stet prove` proves what follows for every field, whatever you call and when, with the pairs in any
order.

**The oxen turn unasked only with cause, and warn you first.** A pair starts a turn or a tug only
within a step of a habit's place, facing that habit's way. It has to remember as many turns as the table
says, to that side, from that direction and within four steps along the furrow, though they may have
been in other furrows. By then its heads have been swung to that side for at least six steps and a
second of the game's clock, even at a trot. No pair tugs for a turn that the oxen between it and the
lead have already made.

**They remember only what they did.** A new team remembers nothing, and a pair learns only from its own
steps in the lead pair's track. It remembers a turn at most once, after the turn has ended, and a quarter
turn only when its own steps can no longer make that half of a sidestep. No call adds a turn to its
memory or keeps one there longer. While enough of its turns agree, it has a habit to that side from that
direction.

**They obey you.** "On" straightens every head and leaves the team's aim alone, and "whoa" only stops
the team until the next call. Left and right move the aim a quarter turn, unless the team is already
making an about-turn that way, so a team that has finished turning always takes both calls of one. The
lead pair turns toward the aim at every step, even against a hedge, and never otherwise.

**They keep their pace.** A step at a walk takes 0.15 seconds. It takes longer if the plow snags, the
lead pair shuffles, or a pair is dragged round a turn that it didn't expect. No call hurries a step that
has begun, and a moving team tries its next step as soon as the last one ends.

**A trot changes only the time.** Each step does the same to the team and the ground at either pace. Two
trotted steps take 0.15 seconds. The slower steps above, and any in which the lead pair turns, take as
long as at a walk, and so may a step while heads are swung. A day begins at a walk, and only "trot" starts
a trot, which lasts until you call left, right or whoa, or the lead pair balks.

**The team holds together, and stays out of the hedges.** The two oxen of a pair are always in different
cells, at most two columns and one row apart. Each pair is within five columns and two and a half rows of
the one ahead, and the plow is within four columns and two rows of the last. No ox ever stands in a hedge
or a tree, and a step that's tried goes ahead whenever the lead pair has room for it.

**Each cell scores once.** The score is the number of cells that have a furrow, and furrows, hedges and
trees last all day. Once the day has begun, each tick of the game's clock brings sunset nearer, and
nothing is plowed after it.

**A season carries over just what it should.** Each pair starts a day with exactly the turns that it
remembered at sunset, each as near to being forgotten as it was, and with no unfinished turn, warning,
tug or call. Choosing a lead swaps two pairs and moves no other. A replay starts from the season as it
stood that morning. Going on adds the day's score to the total once, and leaves the earlier days alone.

**A saved season reads back as it was.** Going on from a sunset gives the same morning as opening the
season that ends with that day. A save goes ahead only if it finds the file gone, or holding what the
game has on record as its own.

Apart from that check of the file, the proofs stop at the state of the day and the season. They don't
cover the keys, the real clock, the disk or the screen. Nor do they rule out a panic, since indexes and
arithmetic that the compiler couldn't prove safe are checked as the game runs.

## What's only tested
`stet test --scripts` tests the rest.

- **Of the oxen,** it tests that a pair does act on a habit, how far it turns, which way a tug moves it
  and which turns it expects. It tests that habits help and mislead, that "on" weakens them, and that a
  whole sidestep leaves each pair's turns as they were, even if the lead pair shuffles through it.
- **Of the field,** it tests its shape, the plow's path and which cells that cuts. It tests that the
  lead pair balks just when it has no room ahead and no turn to make, and that a team can always be
  called out of a corner.
- **Of the keys and the clock,** it tests that each key does what this page says, when `q` asks first,
  that the game keeps real time, and that a trot walks no more of a warning than it has to.
- **Of the screen,** it tests that each pair's warning shows on the field and on its card, when "on" is
  advised, and the score, the maps and the harvest. It tests that colored text differs from its
  background, with 16 colors or 256.
- **Of saving,** it tests that each day is on the right field, that each sunset writes that season, and
  that the game keeps a true record of what's its own. It tests the refusals, two games on one file, and
  a file that's replaced, restored or removed during play. It tests that a kill, a power cut or a
  failing disk leaves the old season or the new one.

The tests include the two examples above, and runs of the built program. They also play whole days and
seasons with random calls, while an onlooker keeps its own record of each pair's turns and warnings.
