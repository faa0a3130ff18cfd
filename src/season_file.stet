// The file that a season is kept in. It's JSON, and is only ever replaced whole.
import io
import json
import ./season { Season }

// No season comes near this size. It stops a wrong file from filling the memory.
const max_bytes = 1 << 20

pub data NotASeason {}

// **A season reads back as it was saved.**
pub proof fn reads_back(year: Season) { claim json.decode_saved<Season>(json.encode(year)) == year }

// Reading tests the claims of Season, Roster and Memory, so it refuses what breaks one.
pub fn read(path: Path) -> Season {
  // A pipe or a device could keep the read waiting, and couldn't be saved to.
  if io.stat(path) is some(stat) and stat.kind is not :file { fail NotASeason {} }
  json.decode_saved<Season>(io.read(path, max_bytes)) catch json.Error(_) { fail NotASeason {} }
}

// Fails if there's a file already.
pub fn create(path: Path, year: Season) { io.save_new(path, json.encode(year)) }

pub fn save(path: Path, year: Season) { io.save(path, json.encode(year)) }
