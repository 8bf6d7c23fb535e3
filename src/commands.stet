// The commands that write. Each one edits a draft of the State, which is discarded if it's refused.
import ./protocol { Command }
import ./roster { Person }
import ./state { State }

pub fn run(edit state: State, command: Command, person: Person, now: Moment) {
  match command {
    :open(id, plan, corrects) => state.open_card(id, plan, corrects, person, now)
    :on_step(id, number, action) =>
      state.edit_card(id, card => card.apply_to_step(number, action, person, now))
    :close(id) => state.edit_card(id, card => card.close(person, now))
  }
}
