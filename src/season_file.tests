import system { FakeDisk, FakeLog }
import tasks
import ./day { Call }
import ./helpers { after_walk }
import ./layout
import ./team { PairIndex }

with Fs, Disk, FileInfo, FileControl = FakeDisk.new(), Log = FakeLog.new()

// A season as this version saves it, which later ones have to open.
const saved = [
  `{"first_field":7,"days":[{"score":148,"percent_plowed":8,"unasked_turns":0,"lead":"quick"}],`,
  `"roster":{"memories":[{"temper":"quick","turns":[null,`,
  `{"place":{"x":648,"y":64},"facing":"east","side":"right","sweep":6}]},`,
  `{"temper":"lark","turns":[]},{"temper":"duke","turns":[]},{"temper":"stone","turns":[]}]}}`,
].join("")

fn read_text(text: Str) -> Season {
  Fs.files["season"] = copy text.bytes
  open("season").1
}

test "a saved season opens with its scores, its turns and the gaps between them" {
  season = read_text(saved)
  expect season.total() == 148 and season.field_on(season.days.size) == 8
  expect season.roster.memories[0].turns.map(turn => turn?.place.x) == [none, some(648)]
  expect json.encode(season) == saved
}

test "no part of a season is a season" {
  for size in 0..saved.size { expect read_text(saved[..size]) fails NotASeason {} }
  expect read_text(each("hello", `{}`, saved + saved)) fails NotASeason {}
}

test "a device isn't a season, whatever it gives" {
  Fs.files["/dev/season"] = copy saved.bytes
  expect open("/dev/season") fails NotASeason {}
}

test "a season that couldn't have been played is refused" {
  outcome = `{"score":148,"percent_plowed":8,"unasked_turns":0,"lead":"quick"}`
  quarter = `{"place":{"x":648,"y":64},"facing":"east","side":"right","sweep":3}`
  held = `{"straight_steps":0,"is_sidestep":false,"turn":` + quarter + `}`
  (good, bad) = each<(Text, Text)>(
    (`"first_field":7`, `"first_field":0`),
    (`"first_field":7`, `"first_field":10000`),
    (`"first_field":7`, `"first_field":7,"weather":"wet"`),
    (outcome, ""),
    (outcome, List.filled(6, outcome).join(",")),
    ("148", "-1"),
    ("148", "2401"),
    (":8,", ":101,"),
    ("duke", "lark"),
    (`{"temper":"duke","turns":[]},`, ""),
    (`"duke","turns":[]`, `"duke"`),
    ("null,", "null,".repeat(8)),
    (`"duke","turns":[]`, `"duke","turns":[],"held":` + held),
    ("648", "-1"),
    ("648", "960"),
    ("648", "9223372036854775807"),
    (`"y":64`, `"y":1280`),
    (`"sweep":6`, `"sweep":2`),
  )

  expect read_text(saved.replace(good, bad)) fails NotASeason {}
}

// A pair is put in the lead, and then each call is followed by some beats.
data Plan { lead: PairIndex, calls: List<(Call, u8)> }

test "whatever is played, each sunset's season is read back as it was" (
  seed: layout.Seed,
  plans: [Plan; 5],
) {
  var season = Season.new(seed)
  var file = create("season", season)
  expect open("season").1 == season
  for plan in plans {
    season.swap_with_lead(plan.lead)
    var today = season.dawn()
    for (call, beats) in plan.calls {
      today.call(call)
      for _ in 0..beats { today.tick() }
    }

    today.unyoke()
    season = season.after(today)
    file.save(season)
    expect open("season").1 == season
  }
}

test "a file that was edited by hand before it was opened can be saved" {
  Fs.files["season"] = concat([saved, "\r\n"])
  (opened, season) = open("season")
  var file = opened
  file.save(after_walk(season, 0))
  expect open("season").1 == after_walk(season, 0)
}

test "whatever fails during some saves, the next one works" {
  var season = Season.new(7)
  var file = create("season", season)
  simulate(() => {
    for _ in 0..2 {
      season = after_walk(season, 0)
      file.save(season) catch io.Error(_) {}
    }
  })

  season = after_walk(season, 0)
  file.save(season)
  expect open("season").1 == season
}

test "a new season is taken back only if nothing has replaced it" {
  file = create("season", Season.new(7))
  if each(false, true) {
    Fs.files["season"] = copy saved.bytes
    expect file.remove() fails io.Error { reason: :changed, .. }
    expect Fs.files.has("season")
  } else {
    file.remove()
    expect not Fs.files.has("season")
  }
}

test "of two saves at one instant, one is kept and the other is refused" {
  _ = create("season", Season.new(7))
  simulate(only: [], () => {
    kept = tasks.map([1, 2], 2, seed => {
      var file = SeasonFile { path: "season", own: [json.encode(Season.new(7)).into_bytes()] }
      file.save(Season.new(seed)) catch Changed(_) { return false }
      true
    })

    expect kept == [1, 2].map(seed => open("season").1.first_field == seed) and kept.has(true)
  })
}
