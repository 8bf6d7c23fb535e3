// Several people use the desk at once, with their tasks run in many different orders.
import sim
import system { FakeDisk }
import server/saved_state
import ./cards { Card }
import ./hangar { ann, ida, joe, lee, sue }
import ./protocol

with Fs, Disk, FileInfo, FileControl = FakeDisk.new()

fn send(person: Person, line: Str) -> Outcome {
  :command(command) = (protocol.parse(line) catch _ { panic("the line is malformed") })
    else panic("the line isn't a command")
  submit(command, person)
}

fn spar_card() -> Card? {
  database.state().card("AD-1") catch _ { none }
}

fn is_open_or_has_two_inspectors() -> Bool {
  card = spar_card() else return true
  closer = (card.closing else return true).stamp.by
  inspectors = Set.of(card.steps.filter_map(step => step.signer()) + [closer])
  inspectors.size >= 2
    and ["ida", "joe"].has(closer)
    and card.steps.all(step => step.workers.all(worker => worker != closer))
}

const crews: List<List<Person>> = [[ida, joe], [ann, ida], [ann, ida, joe], [ann, lee, ida, joe]]

// Each of them tries to see the whole card through alone.
fn try_everything(person: Person) {
  for line in [
    "CLAIM AD-1 1", "DONE AD-1 1", "CLOSE AD-1", "SIGN AD-1 1", "CLOSE AD-1", "CLOSE AD-1",
  ] {
    _ = tasks.sleep(1ms * Sim.below(4))

    // The store won't save a card that breaks its claims, which would hide a bug from `always`.
    expect send(person, line) is :saved | :refused(_)
  }
}

test "at no step of any race does a card close with one inspector" {
  crew = crews[each(0..crews.size)]
  with saved_state.Store = database.open_in("data"), Desk = mailbox.new() {
    tasks.cancel_when(
      () => always(is_open_or_has_two_inspectors, () => {
        expect send(sue, "OPEN AD-1 2 Wing spar | *Inspect spar") == :saved
        simulate(only: [], () => tasks.map(crew, person => try_everything(person)))

        // Once each has had another turn, it's open only if both of the inspectors who have the
        // authority had a part in it.
        for person in [lee, ida, joe] { try_everything(person) }
        card = spar_card() else panic("the card is gone")
        step = card.steps[0]
        had_part = step.workers + (if step.signer() is some(name) { [name] } else { [] })
        expect (card.closing is none) == (had_part.has("ida") and had_part.has("joe"))
      }),
      serve,
    )
  }
}
