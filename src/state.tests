// These tests break each rule in `State.rules` on purpose, which the commands never do.
import ./hangar { ann, bob, ida, lee, sue, with_finished_card, with_spar_card, Hangar }

fn is_allowed(before: State, after: State) -> Bool {
  var tx = saved_state.fake_tx("", Moment.epoch())
  saved_state.run_rules(before, after, edit tx)
  tx.broken_rule is none
}

// Returns whether one change may give AD-1 the state that it has in another hangar.
fn may_jump(from: Hangar, to: Hangar) -> Bool {
  var after = copy from.state
  after.cards.put("AD-1", to.state.card("AD-1"))
  is_allowed(from.state, after)
}

type Requests = List<(Person, Str)>

fn after_requests(requests: [(Person, Str)]) -> Hangar {
  var hangar = with_spar_card()
  for (person, line) in requests { hangar.run(person, [line]) }
  hangar
}

test "a closed card can't reopen" {
  var closed = with_finished_card()
  closed.run(ida, ["CLOSE AD-1"])
  expect may_jump(with_finished_card(), closed)
  expect not may_jump(closed, with_finished_card())
}

test "a card can't have its plan changed" {
  var easier = Hangar()
  easier.run(sue, [
    each(
      "OPEN AD-1 1 Wing spar | Remove panel | *Inspect spar",
      "OPEN AD-1 2 Wing spar | Remove panel | Inspect spar",
      "OPEN AD-1 2 Wing spar | Remove panel",
    ),
  ])
  expect not may_jump(with_spar_card(), easier)
}

fn may_remove(hangar: Hangar) -> Bool {
  var after = copy hangar.state
  after.cards.remove("AD-1")
  is_allowed(hangar.state, after)
}

test "a card can't be removed once it has work, a signature or a rejection on record" {
  hold: Requests = [(ann, "CLAIM AD-1 2")]
  done: Requests = [(ann, "CLAIM AD-1 2"), (ann, "DONE AD-1 2")]
  sign: Requests = [(lee, "SIGN AD-1 2")]
  reject: Requests = [(lee, "REJECT AD-1 2 Loose")]
  expect may_remove(with_spar_card()) and may_remove(after_requests(hold))
  for requests in [done, done + sign, done + reject, done + reject + hold] {
    expect not may_remove(after_requests(requests))
  }

  var closed = with_finished_card()
  closed.run(ida, ["CLOSE AD-1"])
  expect not may_remove(closed)
}

test "a step can't change hands without a release, be signed before it's done, or forget a worker" {
  (hold, release, done) = ("CLAIM AD-1 1", "RELEASE AD-1 1", "DONE AD-1 1")
  held = after_requests([(ann, hold)])
  expect may_jump(held, after_requests([(ann, hold), (ann, release)]))
  expect may_jump(held, after_requests([(ann, hold), (ann, done)]))
  expect not may_jump(held, after_requests([(ann, hold), (ann, release), (bob, hold)]))
  expect not may_jump(held, after_requests([(ann, hold), (ann, release), (bob, hold), (bob, done)]))
  expect not may_jump(held, after_requests([(ann, hold), (ann, done), (lee, "SIGN AD-1 1")]))
  expect not may_jump(held, with_spar_card())
}

test "a rejection has to free the step, and keep its work, its stamp and its earlier attempts" {
  hold: Requests = [(ann, "CLAIM AD-1 1")]
  release: Requests = [(ann, "RELEASE AD-1 1")]
  by_ann: Requests = [(ann, "CLAIM AD-1 1"), (ann, "DONE AD-1 1")]
  by_bob: Requests = [(bob, "CLAIM AD-1 1"), (bob, "DONE AD-1 1")]
  sign: Requests = [(lee, "SIGN AD-1 1")]
  loose: Requests = [(ida, "REJECT AD-1 1 Loose")]
  bent: Requests = [(ida, "REJECT AD-1 1 Bent")]
  for done in [by_ann, by_ann + sign, by_ann + loose + by_bob] {
    expect may_jump(after_requests(done), after_requests(done + loose))
  }

  for (from, to) in [
    (by_ann, hold + release),                                   // The work is lost.
    (by_ann, hold + by_ann + loose),                            // It gets another time.
    (by_ann + sign, by_ann + loose),                            // The stamp is lost.
    (by_ann, by_ann + sign + loose),                            // One is made up.
    (by_ann + loose, by_ann + sign),                            // The rejection is undone.
    (by_ann + loose, by_ann + bent),                            // Its reason changes.
    (by_ann + loose + by_bob, by_ann + bent + by_bob + loose),  // So does an earlier one's.
    (by_ann, by_ann + loose + by_bob),                          // The step stays done.
  ] {
    expect not may_jump(after_requests(from), after_requests(to))
  }
}

test "a correction can't be linked to a card that's open or missing" {
  before = with_spar_card().state
  plan = Plan {
    title: "Fix",
    level: 1,
    steps: [cards.PlannedStep { description: "Step", is_starred: true }],
  }

  original: CardId = each("AD-1", "AD-9")
  var after = copy before
  after.cards.insert("AD-1a", Card(plan, original, sue, Moment.epoch()))
  expect not is_allowed(before, after)
}
