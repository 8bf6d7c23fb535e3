// Keeps LiveRoster in step with the roster file, and marks it stale while that file is bad.
import io
import net { Reload }
import settings
import tasks
import ./roster { LiveRoster, Roster }

const check_interval = 2s

// Takes up changes at SIGHUP or within a few seconds, until it's canceled.
pub fn follow(file: Path) {
  tasks.cancel_when(
    () => settings.on_reload(
      [file],
      check_interval,
      _ => load_or_mark_stale(file),
      loaded => LiveRoster.replace(loaded),
    ),
    () => watch_for_skipped_reads(file),
  )
}

fn load_or_mark_stale(file: Path) -> Roster {
  claim fails == (LiveRoster.mark_stale called)

  roster.load(file) catch problem {
    LiveRoster.mark_stale()
    fail problem
  }
}

// `on_reload` turns down an empty file or a pipe without loading it, and tells only the log.
fn watch_for_skipped_reads(file: Path) {
  var latest = look_at(file), hangups = 0

  // A roster that came from a pipe stands until a SIGHUP asks for another.
  interval = if latest?.kind is some(:pipe) { forever } else { check_interval }
  loop {
    wakeup = tasks.limit_waits(interval, () => Reload.wait(hangups))
    if tasks.is_canceled() { return }
    if wakeup is :again(total) { hangups = total }

    earlier = replace(edit latest, look_at(file))
    stat = latest else continue

    // Like `on_reload`, give a change in place one check to settle. It might not see an emptiness
    // that's over sooner, and then nothing would load the roster again.
    is_settling =
      wakeup is not :again(_) and earlier is some(was) and was.is_same_file(stat) and was != stat
    if stat.kind is :pipe or (stat.size == 0 and not is_settling) { LiveRoster.mark_stale() }
  }
}

// If this finds nothing, the load fails too, and reports why.
fn look_at(file: Path) -> io.Stat? {
  io.stat(file) catch _ { none }
}
