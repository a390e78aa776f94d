// Tells whether a survey has changed since it was opened.
//
// `io.File.fail_if_changed` is enough for the drains, but only covers one call on a regular file. A
// survey's header is read before the other files and its rows after them, so one stamp has to last
// through both. And it may come from a pipe or from standard input.
import io
import system

// A pipe or a terminal is a stream, which can't be checked.
pub type Stamp = file(size: Int, modified: system.FileTime) | stream

pub data Changed {}

pub Changed is Shown {
  fn text(self) -> Text { "the file changed while it was being read" }
}

// `file` is none for standard input that can only be read in order.
pub fn Stamp.of(file: read io.File?) -> Stamp {
  found = if file is some(opened) { opened.stat() } else { stat_stdin() }
  if found is some(stat) and stat.kind is :file { :file(stat.size, stat.modified) } else { :stream }
}

// `io.open_stdin` gives no file for one that has been partly read, or is open for writing too, so
// this asks by name. A pipe still has to work on a system that hides that name.
fn stat_stdin() -> io.Stat? {
  io.stat("/dev/stdin") catch io.Error { reason: :denied, .. } { none }
}

pub fn Stamp.check_unchanged(self, file: read io.File?) {
  claim if succeeds and self is :file(size, modified) and file is some(opened) {
    any io.File.stat(asked) returned now {
      asked.name == opened.name and now.size == size and now.modified == modified
    }
  }

  if self is not :stream and Stamp.of(file) != self { fail Changed {} }
}

// Runs `work`, and then checks the file. A change can make a good file look bad, so it's also
// blamed in place of any failure of the work's.
pub inline fn Stamp.unless_changed<T: Owned, E>(
  self,
  file: read io.File?,
  work: fn() -> T fails E,
) -> T {
  done = work() catch e {
    @check_unchanged(file)
    fail e
  }

  @check_unchanged(file)
  done
}
