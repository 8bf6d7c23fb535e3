// Keeps LiveRoster in step with the roster file, and marks it as bad while that file is.
import error
import net { Reload }
import tasks
import ./live_roster { LiveRoster }
import ./roster
import ./roster_file { Reading, RosterFile }
import ./settling { Watch }

// Takes up changes at SIGHUP or within a few seconds, until it's canceled. `first_text` is what the
// server started with.
pub fn follow(path: Path, first_text: Str) {
  var watch = Watch(first_text, Clock.monotonic()), file = RosterFile(path), sighups = Sighups {}

  // A roster that came from a pipe stands until a SIGHUP asks for another.
  if file.is_pipe_or_device() { await_first_sighup() }
  loop {
    got_sighup = sighups.wait(watch.pause())
    if tasks.is_canceled() { return }

    reading = file.read_again()
    verdict = if got_sighup {
      watch.settle_at_once(reading.text(), Clock.monotonic())
    } else {
      watch.see(reading.text(), file.is_new, Clock.monotonic())
    }

    match verdict {
      :no_news => {}
      :new_text => load(reading)
      :unsettled => report_bad(roster.invalid("the file keeps changing"))
    }
  }
}

type Sighups { handled: Int = 0 }

// Returns true as soon as there's a SIGHUP that hasn't been handled, or false after the pause.
fn Sighups.wait(edit self, pause: Duration) -> Bool {
  :again(total) = tasks.limit_waits(pause, () => Reload.wait(@handled)) else return false
  @handled = total
  true
}

// This leaves the signal for `Sighups.wait` to find.
fn await_first_sighup() { _ = Reload.wait(0) }

fn load(reading: Reading) {
  // A text that parses replaces the roster, and anything else marks it as bad.
  claim (LiveRoster.replace called) == (roster.parse returned _)
  claim (LiveRoster.mark_bad called) != (roster.parse returned _)

  loaded = match reading {
    :contents(text) => roster.parse(text)
    :unreadable(problem) => fail problem
  } catch problem {
    return report_bad(problem)
  }

  (old_size, new_size) = (LiveRoster.current().last_good.text_size, loaded.text_size)
  LiveRoster.replace(loaded)
  Log.line("reload: done")
  warn_if_shrunk(old_size, new_size)
}

fn report_bad(problem: error.Error) {
  LiveRoster.mark_bad()
  Log.line("reload: failed, so the last good value is kept: {problem}")
}

fn warn_if_shrunk(was: Size, size: Size) {
  if size < was / 2 {
    Log.line("reload: WARNING: the roster had {was} bytes and now has {size}. Was it truncated?")
  }
}
