// Runs the built server on real sockets, with many tablets, the largest cards and a kill.
//
// It starts in an empty folder, with the program's path in PROGRAM and a free port in PORT.
import exec
import io
import net
import settings
import tasks
import ./tablets { sign_in, start_server, token_of }

const mechanic_count = 100
const step_count = 500
const rejection_count = 1_000
const card_count = 100  // A whole page of BLOCKED.

fn mechanic(number: Int) -> Text { "mechanic-{number.zero_pad(23)}" }  // The longest name.

fn write_roster() {
  var roster = ""
  for (name, role) in [("sue", 10), ("lee", 1), ("ida", 9)] {
    roster.add("{name} {role} {token_of(name)}\n")
  }

  for number in 0..mechanic_count {
    roster.add("{mechanic(number)} 0 {token_of(mechanic(number))}\n")
  }

  io.save("roster", roster)
}

fn open_largest_cards(port: net.Port) {
  var sue = sign_in(port, "sue")
  longest = "x".repeat(250)
  steps = " | *{longest}".repeat(step_count)
  for number in 0..card_count { sue.demand("OPEN C-{number} 9 {longest}{steps}") }

  _ = sue.demand_listing("BLOCKED", card_count)
  _ = sue.demand_listing("STEPS C-0", step_count)
}

// Every mechanic tries for the first step, and then does a share of the others.
fn do_the_work(port: net.Port) {
  has_won = tasks.map_index(mechanic_count, number => {
    var tablet = sign_in(port, mechanic(number))
    has_first_step = tablet.ask("CLAIM C-0 1") == "OK"
    if has_first_step { tablet.demand("DONE C-0 1") }
    for step in 2..=step_count {
      if step % mechanic_count != number { continue }
      tablet.demand("CLAIM C-0 {step}")
      tablet.demand("DONE C-0 {step}")
    }

    has_first_step
  })

  if has_won.count(won => won) != 1 { panic("the first step didn't go to exactly one mechanic") }
}

// Every mechanic takes the last step of a card in turn, and has it taken away.
fn release_everyone(port: net.Port) {
  var sue = sign_in(port, "sue")
  for number in 0..mechanic_count {
    var tablet = sign_in(port, mechanic(number))
    tablet.demand("CLAIM C-1 {step_count}")
    sue.demand("RELEASE C-1 {step_count} {mechanic(number)}")
  }
}

fn empty_and_mend_roster(port: net.Port) {
  var ida = sign_in(port, "ida")
  io.save("roster", "")
  ida.await_refusal("SIGN C-0 1", "bad-roster")
  write_roster()
  ida.await_refusal("SIGN C-0 1", "last-closer")
}

// The card gets as many rejections as it may, each of a signed step and with the longest reason.
fn reject_and_redo(port: net.Port) {
  var lee = sign_in(port, "lee"), worker = sign_in(port, mechanic(0))
  for count in 0..rejection_count {
    step = 1 + count % step_count
    lee.demand("SIGN C-0 {step}")
    lee.demand("REJECT C-0 {step} {"y".repeat(250)}")
    worker.demand("CLAIM C-0 {step}")
    worker.demand("DONE C-0 {step}")
  }

  lee.await_refusal("REJECT C-0 1 One more", "too-many-rejections")
  _ = worker.demand_listing("STEPS C-0", step_count)
  line = worker.demand_listing("REWORK", 1)
  if line.words().count() != 1 + step_count { panic("REWORK doesn't list every step") }
}

fn sign_and_close(port: net.Port) {
  var lee = sign_in(port, "lee"), ida = sign_in(port, "ida"), sue = sign_in(port, "sue")
  for step in 1..=step_count { lee.demand("SIGN C-0 {step}") }
  sue.demand("WITHDRAW C-0", "ERR has-work step 1 has work on record, which has to be kept")
  ida.demand("CLOSE C-0")
}

// One of the largest cards can't go until its last step is released. Another's id is used again.
fn withdraw_cards(port: net.Port) {
  var sue = sign_in(port, "sue"), worker = sign_in(port, mechanic(0))
  worker.demand("CLAIM C-1 {step_count}")
  sue.demand("WITHDRAW C-1", "ERR held {mechanic(0)} holds the step")
  sue.demand("RELEASE C-1 {step_count} {mechanic(0)}")
  sue.demand("WITHDRAW C-1")
  sue.demand("WITHDRAW C-2")
  sue.demand("OPEN C-2 1 Rib | *Measure")
}

fn check_what_was_kept(port: net.Port) {
  var sue = sign_in(port, "sue")
  last = sue.demand_listing("CARD C-0", 3 + 4 * step_count + 3 * rejection_count + 1)
  if not last.starts_with("closed ida ") { panic("the card's record ends with {last}") }
  _ = sue.demand_listing("BLOCKED", card_count - 2)
  sue.demand("CARD C-1", "ERR no-card no card has that id")
  _ = sue.demand_listing("CARD C-2", 4)
  _ = sue.demand_listing("REWORK", 0)
}

fn main() {
  port = settings.port("PORT") else panic("PORT isn't set")
  write_roster()

  first_run = start_server(port)
  open_largest_cards(port)
  do_the_work(port)
  release_everyone(port)
  empty_and_mend_roster(port)
  reject_and_redo(port)
  sign_and_close(port)
  withdraw_cards(port)
  _ = exec.stop(first_run, :kill, 10s)

  second_run = start_server(port)
  check_what_was_kept(port)
  if exec.stop(second_run, :term, 10s) is not :exited(0) { panic("the server didn't stop cleanly") }
}
