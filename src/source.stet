// Where a survey comes from, and whether that has changed since it was opened.
import io
import system

// `file` is none for standard input that can only be read in order. `stamp` is from before anything
// was read.
pub type Source { pub readonly file: io.File?, stamp: Stamp? }

data Stamp { size: Int, modified: system.FileTime }

pub data Changed {}

pub Changed is Shown {
  fn text(self) -> Text { "the file changed while it was being read" }
}

// Opens a file, or standard input if there's no path.
pub fn open(path: Path?) -> Source {
  file = if path is some(name) { io.open(name) } else { io.open_stdin() }
  stamp = stamp_of(file)
  Source { file, stamp }
}

// A pipe or a terminal has no stamp.
fn stamp_of(file: io.File?) -> Stamp? {
  stat = if file is some(opened) { opened.stat() } else { try stat_stdin() }
  if stat.kind is :file { Stamp { size: stat.size, modified: stat.modified } } else { none }
}

// `io.open_stdin` gives no file for one that has been partly read, or is open for writing too, so
// this asks by name. A pipe still has to work on a system that hides that name.
fn stat_stdin() -> io.Stat? {
  io.stat("/dev/stdin") catch io.Error { reason: :denied, .. } { none }
}

pub fn Source.check_unchanged(self) {
  claim if succeeds and @stamp is some(earlier) and @file is some(opened) {
    any io.File.stat(file) returned now {
      file.name == opened.name and now.size == earlier.size and now.modified == earlier.modified
    }
  }

  if @stamp is not none and stamp_of(@file) != @stamp { fail Changed {} }
}

// Runs `work`, and then checks the file. A change can make a good file look bad, so it's also
// blamed in place of any failure of the work's.
pub inline fn Source.unless_changed<T: Owned, E>(self, work: fn() -> T fails E) -> T {
  done = work() catch e {
    @check_unchanged()
    fail e
  }

  @check_unchanged()
  done
}
