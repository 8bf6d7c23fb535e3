// Compares the server with a slow model, which is written from the words of SPEC.md and NOTES.md.
// It keeps only a list of what happened, and works out each answer from that.
import random
import ./hangar { ann, bob, ida, joe, lee, sue, Hangar }
import ./roster { Person }

table Verb | word: Str {
  hold     | "CLAIM"
  release  | "RELEASE"
  done     | "DONE"
  sign     | "SIGN"
  close    | "CLOSE"
}

data Event { person: Person, verb: Verb, step: Int }

// `stamps` says for each step whether it needs one.
type Model { level: Int, stamps: List<Bool>, events: List<Event> = [] }

const everyone: List<Person> = [ann, bob, lee, ida, joe, sue]

fn Model.who(self, verb: Verb, step: Int) -> List<Text> {
  @events.filter(event => event.verb == verb and event.step == step).map(event => event.person.name)
}

fn Model.happened(self, verb: Verb) -> Bool { @events.any(event => event.verb == verb) }

fn Model.holder(self, step: Int) -> Text? {
  latest = try @events.last_where(event => event.step == step and event.verb != :close)
  if latest.verb == :hold { latest.person.name } else { none }
}

fn Model.is_done(self, step: Int) -> Bool { not @who(:done, step).is_empty() }
fn Model.is_signed(self, step: Int) -> Bool { not @who(:sign, step).is_empty() }

fn Model.remaining(self) -> List<Int> {
  List
    .filled_by(@stamps.size, i => i + 1)
    .filter(step => not @is_done(step) or (@stamps[step - 1] and not @is_signed(step)))
}

fn Model.allows(self, event: Event) -> Bool {
  Event { person, verb, step } = event
  if @happened(:close) { return false }
  holder = @holder(step)
  match verb {
    :hold => not @is_done(step) and (holder is none or holder == person.name)
    :release => holder == person.name or (holder is not none and person.is_supervisor)
    :done => holder == person.name
    :sign => @is_done(step)
      and not @is_signed(step)
      and person.authority is not none
      and not @who(:hold, step).has(person.name)
    :close => @remaining().is_empty()
      and @happened(:sign)
      and (person.authority else 0) >= @level
      and not @events.any(past => past.person == person and past.verb is :hold | :sign)
  }
}

fn Model.steps_reply(self) -> Text {
  var reply = "OK {@remaining().size}"
  for step in @remaining() {
    status = if @holder(step) is some(name) {
      "held {name}"
    } else if @who(:done, step) is [worker] {
      "done {worker}"
    } else {
      "free -"
    }

    reply.add("\n{step} {status} {if @stamps[step - 1] { "*" } else { "" }}Step")
  }

  reply
}

// Sends random requests about a random card, and returns whether it closed.
fn compare(seed: Int) -> Bool {
  var rng = random.new(seed), hangar = Hangar()
  stamps = List.filled_by(1 + rng.below(3), _ => rng.below(2) == 0)
  var model = Model { level: 1 + rng.below(3), stamps }
  plan = stamps.map(needs_stamp => if needs_stamp { "*Step" } else { "Step" }).join("|")
  hangar.run(sue, ["OPEN C {model.level} Title|{plan}"])

  for _ in 0..200 {
    event = Event {
      person: everyone[rng.below(everyone.size)],
      verb: Verb.all[rng.below(Verb.all.size)],
      step: 1 + rng.below(stamps.size),
    }

    line = if event.verb == :close { "CLOSE C" } else { "{event.verb.word} C {event.step}" }
    is_allowed = model.allows(event)
    expect (hangar.send(event.person, line) == "OK") == is_allowed
    if is_allowed { model.events.push(event) }

    expect hangar.send(ann, "STEPS C") == model.steps_reply()
    blocked = hangar.send(sue, "BLOCKED")
    can_close = everyone.any(person => model.allows(Event { person, verb: :close, step: 1 }))
    expect (blocked == "OK 0") == model.happened(:close)
    expect blocked.contains("awaiting-second-inspector") == can_close
  }

  model.happened(:close)
}

test "the server agrees with the model" {
  closed = List.filled_by(300, seed => compare(seed)).count(has_closed => has_closed)

  // The runs have to reach both endings, or they'd show little.
  expect 50 <= closed <= 250
}
