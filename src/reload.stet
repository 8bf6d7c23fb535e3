// Keeps LiveRoster in step with the roster file, and marks it as bad while that file is.
import error
import io
import net { Reload }
import tasks
import ./live_roster { LiveRoster }
import ./roster
import ./settling { Watch }

const read_timeout = 3s

type Reading = contents(Text) | unreadable(error.Error)

// A file that can't be read settles like an empty one, since it may be about to be written.
fn Reading.text(self) -> Str {
  if self is :contents(text) { text } else { "" }
}

// Takes up changes at SIGHUP or within a few seconds, until it's canceled. `first_text` is what the
// server started with.
pub fn follow(file: Path, first_text: Str) {
  var watch = Watch(first_text, Clock.monotonic()), latest = look_at(file)
  var hangups = 0, loaded_size = first_text.size

  // A roster that came from a pipe stands until a SIGHUP asks for another.
  came_from_pipe = is_pipe_or_device(latest)
  loop {
    pause = if came_from_pipe and hangups == 0 { forever } else { watch.pause() }
    wakeup = tasks.limit_waits(pause, () => Reload.wait(hangups))
    if tasks.is_canceled() { return }

    earlier = replace(edit latest, look_at(file))
    reading = read(file, latest)
    verdict: settling.Verdict = if wakeup is :again(total) {
      hangups = total
      watch = Watch(reading.text(), Clock.monotonic())
      :new_text
    } else {
      is_new_file = earlier is some(was) and latest is some(stat) and not was.is_same_file(stat)
      watch.see(reading.text(), is_new_file, Clock.monotonic())
    }

    match verdict {
      :no_news => {}
      :new_text => if load(reading) {
        warn_if_shrunk(replace(edit loaded_size, reading.text().size), loaded_size)
      }
      :unsettled => report_bad(roster.invalid("the file keeps changing"))
    }
  }
}

// Returns true if it loaded.
fn load(reading: Reading) -> Bool {
  claim result == (roster.parse returned _)
  claim result == (LiveRoster.replace called) and result != (LiveRoster.mark_bad called)

  loaded = match reading {
    :contents(text) => roster.parse(text)
    :unreadable(problem) => fail problem
  } catch problem {
    report_bad(problem)
    return false
  }

  LiveRoster.replace(loaded)
  Log.line("reload: done")
  true
}

fn report_bad(problem: error.Error) {
  LiveRoster.mark_bad()
  Log.line("reload: failed, so the last good value is kept: {problem}")
}

fn warn_if_shrunk(was: Size, size: Size) {
  if size < was / 2 {
    Log.line("reload: WARNING: the roster had {was} bytes and now has {size}. Was it truncated?")
  }
}

fn read(file: Path, stat: io.Stat?) -> Reading {
  if is_pipe_or_device(stat) {
    return :unreadable(roster.invalid("a pipe or a device can only be read once"))
  }

  :contents(tasks.limit_waits(read_timeout, () => roster.read_text(file))) catch problem {
    :unreadable(problem)
  }
}

fn is_pipe_or_device(stat: io.Stat?) -> Bool { stat?.kind is some(:pipe | :char_device) }

// If this finds nothing, the read fails too, and reports why.
fn look_at(file: Path) -> io.Stat? {
  io.stat(file) catch _ { none }
}
