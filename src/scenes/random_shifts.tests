// The whole server is compared with the model, through random shifts.
import server/scenarios
import ../model { Model }
import ../shift { Shift }
import ./server { cut_power, load_roster, roster_of, send, with_server }

with scenarios

test "the whole server agrees with the model, through roster changes and power failures" {
  set_time_limit(120s)
  var today = Shift(each(0..6))
  with_server(shift.first_roles, () => {
    for _ in 0..150 {
      if today.one_in(25) {
        today.change_roster()
        load_roster_of(today.model)
      }

      if today.one_in(75) {
        today.spoil_roster()
        load_roster_of(today.model)
      }

      if today.one_in(50) { cut_power_keeping_roster(today.model) }
      today.compare_next(send)
    }

    cut_power_keeping_roster(today.model)
    for id in today.model.cards.keys() { shift.expect_listings(today.model, id, send) }
  })
}

fn load_roster_of(expected: Model) {
  load_roster(roster_of(expected.roles.map((name, role) => (name, role))))
  if expected.is_roster_bad { load_roster("{roster_of(shift.first_roles)}typo\n") }
}

// Those who are off the roster are put back just long enough to sign in.
fn cut_power_keeping_roster(expected: Model) {
  scenarios.write_file("roster", roster_of(shift.first_roles))
  cut_power()
  load_roster_of(expected)
}
