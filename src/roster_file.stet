// Reads the roster's file, which may be replaced between reads, or be a pipe.
import error
import io
import tasks
import ./roster

const read_timeout = 3s

pub type Reading = contents(Text) | unreadable(error.Error)

// A file that can't be read settles like an empty one, since it may be about to be written.
pub fn Reading.text(self) -> Str {
  if self is :contents(text) { text } else { "" }
}

pub fn read_text(path: Path) -> Text {
  io.read_text(path) catch problem { fail roster.invalid("{problem}") }
}

// The file that had the roster's path at the latest look.
pub type RosterFile {
  path: Path,
  stat: io.Stat?,

  // It's not the one that was there at the look before, as happens after a rename.
  pub readonly is_new: Bool = false,
}

pub fn RosterFile.new(path: Path) -> RosterFile { RosterFile { path, stat: look_at(path) } }

pub fn RosterFile.is_pipe_or_device(self) -> Bool { @stat?.kind is some(:pipe | :char_device) }

// Looks at the path again, and reads whatever is there now.
pub fn RosterFile.read_again(edit self) -> Reading {
  earlier = replace(edit @stat, look_at(@path))
  @is_new = earlier is some(was) and @stat is some(now) and not was.is_same_file(now)
  if @is_pipe_or_device() {
    return :unreadable(roster.invalid("a pipe or a device can only be read once"))
  }

  :contents(tasks.limit_waits(read_timeout, () => read_text(@path))) catch problem {
    :unreadable(problem)
  }
}

// If this finds nothing, the read fails too, and reports why.
fn look_at(path: Path) -> io.Stat? {
  io.stat(path) catch _ { none }
}
