// Several people use the desk at once, with their tasks run in many different orders.
import sim
import system { FakeDisk }
import server/saved_state
import ./cards { Card }
import ./hangar { ann, bob, ida, joe, lee, sue }
import ./model { Model, Plan, Request, Verb }
import ./protocol
import ./queries
import ./roster
import ./shift

with Fs, Disk, FileInfo, FileControl = FakeDisk.new()

fn send(person: Person, line: Str) -> Outcome {
  :command(command) = (protocol.parse(line) catch _ { panic("the line is malformed") })
    else panic("the line isn't a command")
  submit(command, Sender { person, was_roster_bad: false })
}

fn first_roster() -> live_roster.Latest {
  lines = shift.first_roles.map(((name, role)) => "{name} {role} the-secret-token-of-{name}\n")
  live_roster.Latest(roster.parse(lines.join("")))
}

fn spar_card() -> Card? {
  database.state().card("AD-1") catch _ { none }
}

// `qualified` is those who have the card's authority level.
fn is_open_or_has_two_inspectors(qualified: [Text]) -> Bool {
  card = spar_card() else return true
  closer = (card.closing else return true).stamp.by
  inspectors = Set.of(card.steps.filter_map(step => step.signer()) + [closer])
  inspectors.size >= 2
    and qualified.has(closer)
    and card.steps.all(step => step.workers.all(worker => worker != closer))
    and card.steps.all(step => step.rejected.all(attempt => attempt.stamp?.by != closer))
}

// Each of them tries to see the whole card through alone.
fn try_everything(person: Person) {
  for line in [
    "CLAIM AD-1 1 ANYWAY",
    "DONE AD-1 1",
    "CLOSE AD-1",
    "SIGN AD-1 1 ANYWAY",
    "CLOSE AD-1",
    "CLOSE AD-1",
  ] {
    _ = tasks.sleep(1ms * Sim.below(4))

    // The store won't save a card that breaks its claims, which would hide a bug from `always`.
    expect send(person, line) is :saved | :refused(_)
  }
}

fn race_to_close(crew: [Person]) {
  with LiveRoster = first_roster(),
      saved_state.Store = database.open_in("data"),
      Desk = mailbox.new() {
    tasks.cancel_when(
      () => always(
        () => is_open_or_has_two_inspectors(qualified: ["ida", "joe"]),
        () => {
          expect send(sue, "OPEN AD-1 2 Wing spar | *Inspect spar") == :saved
          simulate(only: [], () => tasks.map(crew, person => try_everything(person)))

          // Once each has had another turn, it's open only if both of the inspectors who have the
          // authority had a part in it.
          for person in [lee, ida, joe] { try_everything(person) }
          card = spar_card() else panic("the card is gone")
          step = card.steps[0]
          had_part = step.workers + (if step.signer() is some(name) { [name] } else { [] })
          expect (card.closing is none) == (had_part.has("ida") and had_part.has("joe"))
        },
      ),
      serve,
    )
  }
}

// Each crew has a test of its own, since the runs of one test share a budget of steps.
test "no card closes with one inspector when two inspectors race" { race_to_close([ida, joe]) }
test "nor when a mechanic races an inspector" { race_to_close([ann, ida]) }
test "nor when a mechanic races two inspectors" { race_to_close([ann, ida, joe]) }
test "nor when a junior inspector joins them" { race_to_close([ann, lee, ida, joe]) }

// ## A race with several steps, in which people let go of them

data Exchange { request: Request, reply: Text }

fn ask(person: Person, act: model.Act, last_word: Text? = none) -> Exchange {
  request = Request { by: person.name, card: "AD-1", act, last_word }
  reply = match send(person, request.line()) {
    :saved => "OK"
    :refused(refusal) => "ERR {refusal.explain()}"
    :not_saved | :unconfirmed => "turned down by the store"
  }

  Exchange { request, reply }
}

// A person who goes through the steps in turn, and tries these on each. Then they try to release
// it from each of `holders`.
data Routine { person: Person, verbs: List<Verb>, holders: List<Text> = [] }

const workers: List<Routine> = [
  Routine { person: ann, verbs: [:hold, :release, :hold, :done] },
  Routine { person: bob, verbs: [:release, :hold, :done] },
]

const meddlers: List<Routine> = [
  Routine { person: sue, verbs: [:release], holders: ["ann", "bob"] },
  Routine { person: ida, verbs: [:hold, :release, :sign, :close] },
]

const rejecters: List<Routine> = [Routine { person: ida, verbs: [:sign, :reject, :close] }]

const signers: List<Routine> = [
  Routine { person: lee, verbs: [:sign, :close] },
  Routine { person: joe, verbs: [:close] },
]

const plan = Plan { level: 1, stamps: [true, false, true] }

fn Routine.follow(self) -> List<Exchange> {
  var exchanges = List<Exchange>()
  for step in 1..=plan.stamps.size {
    _ = tasks.sleep(1ms * Sim.below(4))
    for verb in @verbs {
      exchanges.push(ask(@person, :work(verb, step), if verb == :reject { "Loose" } else { none }))
    }

    for holder in @holders { exchanges.push(ask(@person, :work(:release, step), holder)) }
  }

  exchanges
}

fn race(routines: [Routine]) -> List<Exchange> {
  simulate(only: [], () => tasks.map(routines, routine => routine.follow())).flat_map(own => own)
}

// Gives the model the same requests, in the order that they reached the mailbox. A task can be held
// up on its way there, so that isn't always the order in which they were sent.
fn replay(take exchanges: List<Exchange>) -> Model {
  var expected = Model(shift.first_roles)
  for arrival in Desk.add_call.calls {
    sender = arrival.args.request.sender.person.name
    next =
      exchanges.remove(exchanges.find_where(it => it.request.by == sender) else panic("unsent"))
    expect expected.run(next.request).has(next.reply)
  }

  expect exchanges.is_empty()
  expected
}

fn look_up(line: Str) -> Text {
  :query(query) = protocol.parse(line) else panic("the line isn't a query")
  queries.run(database.state(), query, sue, [ann, bob, lee, ida, joe, sue]).trim_end()
}

// `others` join the first round of the work.
fn compare_race_with_model(others: [Routine]) {
  with LiveRoster = first_roster(),
      saved_state.Store = database.open_in("data"),
      Desk = mailbox.new() {
    tasks.cancel_when(
      () => always(
        () => is_open_or_has_two_inspectors(qualified: ["lee", "ida", "joe"]),
        () => {
          var exchanges: List<Exchange> = [ask(sue, :open(plan))]
          exchanges.append(race(workers + others + signers))
          exchanges.append(race(workers + signers))

          // The work is done by now, and Joe has had no part in it.
          for routine in signers { exchanges.append(routine.follow()) }
          expect spar_card()?.closing is not none
          shift.expect_listings(replay(exchanges), "AD-1", (_, line) => look_up(line))
        },
      ),
      serve,
    )
  }
}

test "in any race, each gets the answer that's right for their place in line" {
  compare_race_with_model(meddlers)
}

test "and so they do while an inspector sends work back" { compare_race_with_model(rejecters) }
