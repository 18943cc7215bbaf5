// Reads the files in a trial's folder. This is the only module that touches files.
import io
import ./input { Mistake }
import ./logs { Entry, Sensor }
import ./placements { FileId }

pub const outdoor_log = "outdoor.csv"
pub const placements_file = "placements.csv"

// The trial can't be read. The message says which file is at fault.
pub data BadTrial { message: Text }

fn path_of(folder: Path, name: Str) -> Path {
  folder.resolve_inside(name) catch _ {
    fail BadTrial { message: "{name} is outside the trial's folder" }
  }
}

pub fn read_file<T: Owned>(folder: Path, name: Str, parse: fn(Str) -> T fails Mistake) -> T {
  path = path_of(folder, name)
  bytes = io.read(path) catch e { fail BadTrial { message: "{e.unquoted()}" } }
  text = bytes.utf8() else fail BadTrial { message: "{name} isn't UTF-8 text" }
  parse(text) catch e {
    fail BadTrial { message: "{name}, line {e.line}: {e.message}" }
  }
}

pub fn read_log(folder: Path, name: Str, sensor: Sensor) -> List<Entry> {
  read_file(folder, name, text => logs.parse(text, sensor))
}

pub fn exists(folder: Path, name: Str) -> Bool {
  path = path_of(folder, name)
  io.exists(path) catch e { fail BadTrial { message: "{e.unquoted()}" } }
}

// Returns none for a file that's missing.
pub fn identify(folder: Path, name: Str) -> FileId? {
  path = path_of(folder, name)
  found = io.stat(path) catch e { fail BadTrial { message: "{e.unquoted()}" } }
  found.map(stat => FileId { device: stat.device, inode: stat.inode })
}
