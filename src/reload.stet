// Keeps LiveRoster in step with the roster file, and marks it stale while that file is bad.
import io
import net { Reload }
import settings
import tasks
import ./roster { LiveRoster, Roster }

const check_interval = 2s

// Takes up changes at SIGHUP or within a few seconds, until it's canceled.
pub fn follow(file: Path) {
  tasks.cancel_when(
    () => settings.on_reload(
      [file],
      check_interval,
      _ => load_or_mark_stale(file),
      loaded => LiveRoster.replace(loaded),
    ),
    () => watch_for_skipped_reads(file),
  )
}

fn load_or_mark_stale(file: Path) -> Roster {
  claim fails == (LiveRoster.mark_stale called)

  roster.load(file) catch problem {
    LiveRoster.mark_stale()
    fail problem
  }
}

// `on_reload` turns down an empty file or a pipe without loading it, and tells only the log.
fn watch_for_skipped_reads(file: Path) {
  // A roster that came from a pipe stands until a SIGHUP asks for another.
  interval = if look_at(file)?.kind is some(:pipe) { forever } else { check_interval }
  var hangups = 0
  loop {
    if tasks.limit_waits(interval, () => Reload.wait(hangups)) is :again(total) { hangups = total }
    if tasks.is_canceled() { return }
    if look_at(file) is some(stat) and (stat.size == 0 or stat.kind is :pipe) {
      LiveRoster.mark_stale()
    }
  }
}

// If this finds nothing, the load fails too, and reports why.
fn look_at(file: Path) -> io.Stat? {
  io.stat(file) catch _ { none }
}
