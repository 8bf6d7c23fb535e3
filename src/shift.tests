// A random shift in the hangar, which compares the server with the model.
import random
import ./hangar { Hangar }
import ./model { Model, Plan, Request, Verb }
import ./staff { Person, Role }

// Ann and Bob are mechanics, Lee, Ida and Joe are inspectors, and Sue is a supervisor.
pub const first_roles: List<(Text, Int)> = [
  ("ann", 0),
  ("bob", 0),
  ("lee", 1),
  ("ida", 2),
  ("joe", 3),
  ("sue", 10),
]

pub type Shift {
  rng: random.Rng,
  pub readonly model: Model,
  pub readonly codes: Set<Text> = Set(),
  withdrawn: List<model.Card> = [],
}

pub fn Shift.new(seed: Int) -> Shift { Shift { rng: random.new(seed), model: Model(first_roles) } }

pub fn Shift.one_in(edit self, n: Int) -> Bool { @rng.below(n) == 0 }

fn Shift.pick<T: Copy>(edit self, items: [T]) -> T { items[@rng.below(items.size)] }

fn Shift.anyone(edit self) -> Text { @pick(@model.roles.keys()) }

// Returns that person if they're on the roster.
fn Shift.prefer(edit self, name: Text) -> Text {
  if @model.roles.has(name) { name } else { @anyone() }
}

pub fn Shift.spoil_roster(edit self) { @model.is_roster_bad = true }

// Gives someone another role, or takes them off the roster. Sue stays, to ask for the listings.
pub fn Shift.change_roster(edit self) {
  @model.is_roster_bad = false
  name: Text = @pick(["ann", "bob", "lee", "ida", "joe"])
  if @one_in(5) { @model.roles.swap_remove(name) } else { @model.roles[name] = @rng.below(20) }
}

// Most requests move one of the newest cards along, or long ones would never close.
fn Shift.next_request(edit self) -> Request {
  open = @model.cards.keys().filter(id => not @model.cards[id].is_closed())
  if open.is_empty() or @one_in(40) { return @opening() }
  if @one_in(10) { return @stray_request(@any_id()) }
  if @one_in(40) { return @withdrawal(@any_id()) }

  // A card can only be withdrawn early in its life, so that's tried more often.
  id = @pick(open.last_items(2))
  if not @model.cards[id].has_work() and @one_in(12) { return @withdrawal(id) }
  if @one_in(3) { @stray_request(id) } else { @useful_request(id) }
}

// This may be the id of a card that isn't open yet.
fn Shift.any_id(edit self) -> Text { @pick(@model.cards.keys() + [@unused_id()]) }

// A withdrawn card's id is soon used again.
fn Shift.unused_id(self) -> Text {
  var number = 0
  while @model.cards.has("C-{number}") { number += 1 }
  "C-{number}"
}

fn Shift.withdrawal(edit self, id: Text) -> Request {
  Request { by: if @one_in(3) { @anyone() } else { "sue" }, card: id, act: :withdraw }
}

fn Shift.opening(edit self) -> Request {
  size = 1 + @rng.below(@pick([3, 12]))
  plan = Plan {
    level: 1 + @rng.below(@pick([3, 9])),
    stamps: List.filled_by(size, _ => @one_in(2)),
    corrects: if @one_in(2) { @any_id() } else { none },
  }

  by: Text = if @one_in(4) { @anyone() } else { "sue" }
  card = if @one_in(8) { @any_id() } else { @unused_id() }
  Request { by, card, act: :open(plan) }
}

// Its step may be just outside the card's.
fn Shift.stray_request(edit self, id: Text) -> Request {
  size = @model.cards.get(id)?.plan.stamps.size else 1
  step = if @one_in(10) { @pick([0, size + 1]) } else { 1 + @rng.below(size) }
  @work(@anyone(), id, @pick(Verb.all), step)
}

// A release may name nobody, the step's holder, or someone else. Some claims and signatures say
// ANYWAY.
fn Shift.work(edit self, by: Text, id: Text, verb: Verb, step: Int) -> Request {
  last_word: Text? = match verb {
    :release => @pick([none, @model.cards.get(id)?.holder(step), some(@anyone())])
    :hold | :sign => if @one_in(4) { "ANYWAY" } else { none }
    :reject => "Fault {@rng.below(100)}"
    :done | :close => none
  }

  Request { by, card: id, act: :work(verb, step), last_word }
}

fn Shift.useful_request(edit self, id: Text) -> Request {
  card = @model.cards[id]
  remaining = card.remaining()
  if remaining.is_empty() {
    verb: Verb = if card.has_signature() or @one_in(2) { :close } else { :sign }
    return @work(@anyone(), id, verb, 1)
  }

  step = @pick(remaining)
  (by, verb): (Text, Verb) = match card.holder(step) {
    some(holder) if @one_in(4) => (@pick([holder, "sue", @anyone()]), :release)
    some(holder) => (holder, :done)
    none if card.is_done(step) => (if @one_in(4) { @anyone() } else { "lee" }, :sign)
    none => (@pick(["ann", "bob"]), :hold)
  }

  @work(@prefer(by), id, verb, step)
}

// Sends one request, and compares its reply and then the listings with the model's. `send` takes a
// name and a line.
pub fn Shift.compare_next(edit self, send: fn(Str, Str) -> Text) {
  request = @next_request()
  reply = send(request.by, request.line())
  if request.act is :withdraw and reply == "OK" { @withdrawn.push(@model.cards[request.card]) }
  expect @model.run(request).has(reply)
  @codes.add(reply.words().get(1) else "ok")
  expect_listings(@model, request.card, send)
}

pub fn expect_listings(expected: Model, id: Str, send: fn(Str, Str) -> Text) {
  for (query, reply) in expected.listings(id) {
    expect model.without_times(send("sue", query)) == reply
  }
}

fn people_of(roles: Map<Text, Int>) -> List<Person> {
  roles.map((name, role) => Person(name, Role(role)))
}

fn compare(seed: Int) -> Shift {
  var shift = Shift(seed), hangar = Hangar()
  for _ in 0..300 {
    if shift.one_in(40) { shift.change_roster() }
    hangar.people = people_of(shift.model.roles)
    shift.compare_next((name, line) => hangar.send_as(name, line))
  }

  for id in shift.model.cards.keys() {
    expect_listings(shift.model, id, (name, line) => hangar.send_as(name, line))
  }

  shift
}

test "the server agrees with the model" {
  set_time_limit(120s)
  shifts = List.filled_by(300, seed => compare(seed))

  // The shifts have to reach every ending and every refusal, or they'd show little.
  cards = shifts.flat_map(shift => shift.model.cards.values())
  closed = cards.filter(card => card.is_closed())
  expect closed.size >= 300 and cards.size - closed.size >= 300
  expect closed.count(card => card.plan.stamps.size >= 10) >= 10
  expect closed.count(card => card.plan.corrects is not none) >= 10
  expect closed.count(card => card.plan.level >= 7) >= 10
  expect closed.count(card => card.rejection_count() >= 2) >= 10
  withdrawn = shifts.flat_map(shift => shift.withdrawn)
  expect withdrawn.size >= 100 and withdrawn.count(card => card.plan.corrects is not none) >= 10
  expect Set.of(shifts.flat_map(shift => shift.codes.keys())).keys().sorted() == [
    "already-done", "already-signed", "card-exists", "closed", "has-work", "held", "incomplete",
    "last-closer", "low-authority", "no-card", "no-first-inspector", "no-step", "not-claimed",
    "not-done", "not-inspector", "not-supervisor", "ok", "own-work", "same-inspector", "still-open",
  ]
}

test "it also agrees in a shift that's new each time" (seed: Int) { _ = compare(seed) }
