// The roster that's in use, which all of the server's tasks share. reload.stet keeps it up to date.
import ./roster { Roster }

pub shared port LiveRoster = Latest { current, replace, mark_bad }

pub type Latest {
  pub readonly last_good: Frozen<Roster>,

  // The file has been found bad since `last_good` loaded, so that may list someone who was removed.
  pub readonly is_bad: Bool = false,
}

pub fn Latest.new(take roster: Roster) -> Latest { Latest { last_good: Frozen.of(roster) } }
pub fn Latest.current(self) -> Latest { self }
pub fn Latest.replace(edit self, take roster: Roster) { self = Latest(roster) }

pub fn Latest.mark_bad(edit self) {
  claim @is_bad

  @is_bad = true
}
