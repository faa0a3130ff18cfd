// The file that a season is kept in. It's JSON, and is only ever replaced whole.
import file_changes { Snapshot }
import io
import json
import ./season { Season }

// No season comes near this size. It stops a wrong file from filling the memory.
const max_bytes = 1 << 20

pub data NotASeason {}

// Something else has been put in the file's place.
pub data Changed {}

pub type SeasonFile {
  pub readonly path: Path,
  // What this game last read from the file or wrote to it. There's more than one only if a save
  // failed, and the disk then couldn't say whether it had been written.
  own: List<List<u8>>,
}

// **A season reads back as it was saved.**
pub proof fn reads_back(season: Season) {
  claim json.decode_saved<Season>(json.encode(season)) == season
}

// Reading tests the claims of Season, Roster and Memory, so it refuses what breaks one.
pub fn open(path: Path) -> (SeasonFile, Season) {
  if is_special(path) { fail NotASeason {} }
  contents = io.read(path, max_bytes)
  season = json.decode_saved<Season>(contents) catch json.Error(_) { fail NotASeason {} }
  (SeasonFile { path, own: [contents] }, season)
}

// A pipe or a device could keep a read waiting, and couldn't be saved to.
fn is_special(path: Path) -> Bool { io.stat(path) is some(stat) and stat.kind is not :file }

// Fails if there's a file already.
pub fn create(path: Path, season: Season) -> SeasonFile {
  contents = json.encode(season).into_bytes()
  io.save_new(path, contents)
  SeasonFile { path, own: [contents] }
}

// A file that's gone is written afresh.
pub fn SeasonFile.save(edit self, season: Season) {
  // **A save replaces only this game's own.**
  claim before Snapshot.replace_if_unchanged(found, _, _, _) {
    if found.bytes is some(replaced) { (old @own).has(replaced) }
  }

  found = look_at(@path)
  if found.bytes is some(there) and not @own.has(there) { fail Changed {} }

  contents = json.encode(season).into_bytes()
  found.replace_if_unchanged(@path, contents) catch e {
    if e.reason is :changed { fail Changed {} }
    @recover(contents)
    fail e
  }

  @own = [contents]
}

fn look_at(path: Path) -> Snapshot {
  if is_special(path) { fail Changed {} }
  file_changes.snapshot(path, max_bytes) catch io.Error { reason: :too_large, .. } {
    fail Changed {}
  }
}

// A save can fail after it has replaced the file, and the next one mustn't take that for a change.
fn SeasonFile.recover(edit self, tried: List<u8>) {
  found = look_at(@path) catch e {
    if e is io.Error(_) { @own.push(tried) }
    return
  }

  if found.bytes == tried { @own = [tried] }
}

// Takes back a file that `create` has just made, unless it has changed.
pub fn SeasonFile.remove(self) { Snapshot { bytes: @own[0] }.remove_if_unchanged(@path) }
