// A slow model of the server, which is written from the words of SPEC.md, NOTES.md and README.md,
// and uses none of the server's code. It keeps only a list of what happened to each card, and works
// out each answer from that.

pub table Verb | word: Str {
  hold         | "CLAIM"
  release      | "RELEASE"
  done         | "DONE"
  sign         | "SIGN"
  reject       | "REJECT"
  close        | "CLOSE"
}

// `stamps` says for each step whether it needs one.
pub data Plan { level: Int, stamps: List<Bool>, corrects: Text? = none }

pub type Act = open(Plan) | work(verb: Verb, step: Int) | withdraw

// `last_word` is the holder whom a release names, the reason for a rejection, or ANYWAY.
pub data Request { by: Text, card: Text, act: Act, last_word: Text? = none }

pub fn Request.line(self) -> Text {
  match @act {
    :open(plan) => {
      verb = if plan.corrects is some(original) { "CORRECT {original}" } else { "OPEN" }
      steps = plan.numbers().map(step => plan.label(step)).join("|")
      "{verb} {@card} {plan.level} Title of {@card}|{steps}"
    }
    :work(:close, _) => "CLOSE {@card}"
    :work(verb, step) => "{verb.word} {@card} {step} {@last_word else ""}".trim_end()
    :withdraw => "WITHDRAW {@card}"
  }
}

fn Plan.numbers(self) -> List<Int> { List.filled_by(@stamps.size, i => i + 1) }

fn Plan.label(self, step: Int) -> Text { "{if @stamps[step - 1] { "*" } else { "" }}Job {step}" }

fn level_of(role: Int) -> Int {
  if role < 10 { role } else { role - 10 }
}

// ## One card

data Event { by: Text, role: Int, verb: Verb, step: Int, last_word: Text? }

pub type Card { pub readonly plan: Plan, opened_by: Text, events: List<Event> = [] }

// Only what has happened since the step's latest rejection counts.
fn Card.who(self, verb: Verb, step: Int) -> Text? {
  latest = try @events.last_where(it => it.step == step and (it.verb == verb or it.verb == :reject))
  if latest.verb == verb { latest.by } else { none }
}

fn Card.latest_rejection(self, step: Int) -> Event? {
  @events.last_where(event => event.step == step and event.verb == :reject)
}

pub fn Card.rejection_count(self) -> Int { @events.count(event => event.verb == :reject) }

fn Card.needs_stamp(self, step: Int) -> Bool {
  @plan.stamps[step - 1] or @latest_rejection(step) is not none
}

fn Card.has_done(self, name: Str, verb: Verb) -> Bool {
  @events.any(event => event.verb == verb and event.by == name)
}

fn Card.workers(self, step: Int) -> List<Text> {
  Set.of(@events.filter(event => event.verb == :hold and event.step == step).map(it => it.by))
    .keys()
}

pub fn Card.holder(self, step: Int) -> Text? {
  latest = try @events.last_where(event => event.step == step and event.verb != :close)
  if latest.verb == :hold { latest.by } else { none }
}

pub fn Card.is_done(self, step: Int) -> Bool { @who(:done, step) is not none }

pub fn Card.has_work(self) -> Bool { @events.any(event => event.verb == :done) }

pub fn Card.has_signature(self) -> Bool {
  @plan.numbers().any(step => @who(:sign, step) is not none)
}

pub fn Card.is_closed(self) -> Bool { @events.any(event => event.verb == :close) }

pub fn Card.remaining(self) -> List<Int> {
  @plan.numbers()
    .filter(step => not @is_done(step) or (@needs_stamp(step) and @who(:sign, step) is none))
}

const not_inspector = "not-inspector only an inspector may sign"
const own_work = "own-work you can't sign for work that you took part in"
const not_done = "not-done the step isn't recorded as done"

fn Card.objections(self, event: Event) -> List<Text> {
  Event { by, role, verb, step, last_word } = event
  if @events.first_where(past => past.verb == :close) is some(closing) {
    return ["closed {closing.by} has closed the card"]
  }

  if verb == :close {
    return @objections_to_closer(by, role) + @objections_to_closing()
  }

  if not @plan.numbers().has(step) { return ["no-step the card has no step with that number"] }
  if verb == :sign { return @objections_to_signing(step, by, role) }
  if verb == :reject { return @objections_to_rejecting(step, by, role) }

  if @who(:done, step) is some(worker) { return ["already-done {worker} has done the step"] }
  match @holder(step) {
    none => if verb == :hold { [] } else { ["not-claimed nobody holds the step"] }
    some(holder) if verb != :release and holder == by => []
    some(holder)
      if verb == :release and holder == (last_word else by) and (holder == by or role >= 10) => []
    some(holder) => ["held {holder} holds the step"]
  }
}

fn Card.objections_to_signing(self, step: Int, name: Text, role: Int) -> List<Text> {
  var found = List<Text>()
  if level_of(role) == 0 { found.push(not_inspector) }
  if not @is_done(step) { return found + [not_done] }
  if @who(:sign, step) is some(signer) { found.push("already-signed {signer} has signed the step") }
  if @workers(step).has(name) { found.push(own_work) }
  found
}

fn Card.objections_to_rejecting(self, step: Int, name: Text, role: Int) -> List<Text> {
  var found = List<Text>()
  if level_of(role) == 0 {
    found.push("not-inspector only an inspector may reject work")
  }

  if not @is_done(step) { found.push(not_done) }
  if (@who(:sign, step) else name) != name and 0 < level_of(role) < @plan.level {
    found.push("low-authority the card requires level {@plan.level}")
  }

  if @rejection_count() == 1_000 {
    found.push("too-many-rejections the card has as many rejections as it may")
  }

  found
}

fn Card.objections_to_closer(self, name: Str, role: Int) -> List<Text> {
  var found = List<Text>()
  if level_of(role) == 0 { found.push(not_inspector) }
  if 0 < level_of(role) < @plan.level {
    found.push("low-authority the card requires level {@plan.level}")
  }

  if @has_done(name, :hold) { found.push(own_work) }
  if @has_done(name, :sign) {
    found.push("same-inspector you signed a step, so another inspector must close the card")
  }

  found
}

fn Card.objections_to_closing(self) -> List<Text> {
  if @remaining().is_empty() and not @has_signature() {
    return ["no-first-inspector another inspector must sign a step first"]
  }

  @remaining().map(step => "incomplete step {step} isn't done, or still needs its stamp")
}

fn Card.objections_to_withdrawing(self, name: Str) -> List<Text> {
  if @events.first_where(past => past.verb == :close) is some(closing) {
    return ["closed {closing.by} has closed the card"]
  }

  records = @events.filter(event => event.verb is :done | :sign | :reject)
  holders = @plan.numbers().filter_map(step => @holder(step)).filter(holder => holder != name)
  records.map(event => "has-work step {event.step} has work on record, which has to be kept")
    + holders.map(holder => "held {holder} holds the step")
}

// ## The hangar

pub type Model {
  pub roles: Map<Text, Int>,  // from the last good roster
  pub is_roster_bad: Bool = false,
  pub readonly cards: Map<Text, Card> = Map(),
}

pub fn Model.new(roles: [(Text, Int)]) -> Model { Model { roles: Map.of_pairs(roles) } }

const last_closer = "last-closer only you could still close the card, so add ANYWAY to go ahead"

// Returns those who could still be the card's second inspector.
fn Model.closers(self, card: Card) -> List<Text> {
  @roles.keys().filter(name => card.objections_to_closer(name, @roles[name]).is_empty())
}

// Returns every true reason to refuse the request. The spec doesn't say which of several is given.
fn Model.objections(self, request: Request) -> List<Text> {
  role = @roles[request.by]
  no_card = "no-card no card has that id"
  not_supervisor = "not-supervisor only a supervisor may do that"
  match request.act {
    :work(verb, step) => {
      card = @cards.get(request.card) else return [no_card]
      found =
        card.objections(Event { by: request.by, role, verb, step, last_word: request.last_word })
      is_warned =
        verb is :hold | :sign and request.last_word != "ANYWAY" and @closers(card) == [request.by]
      if found.is_empty() and is_warned { [last_closer] } else { found }
    }
    :open(plan) => {
      var found = List<Text>()
      if role < 10 { found.push(not_supervisor) }
      if @cards.has(request.card) { found.push("card-exists a card already has that id") }
      original = @cards.get(plan.corrects else return found) else return found + [no_card]
      if not original.is_closed() { found.push("still-open only a closed card can be corrected") }
      found
    }
    :withdraw => {
      var found = List<Text>()
      if role < 10 { found.push(not_supervisor) }
      card = @cards.get(request.card) else return found + [no_card]
      found + card.objections_to_withdrawing(request.by)
    }
  }
}

// Carries out the request if it's allowed, and returns the replies that would be right.
pub fn Model.run(edit self, request: Request) -> List<Text> {
  var objections = @objections(request)
  if @is_roster_bad and request.act is :work(:sign | :close, _) | :withdraw {
    objections.push(
      "bad-roster nothing can be signed, closed or withdrawn until the roster is mended"
    )
  }

  if not objections.is_empty() { return objections.map(reason => "ERR {reason}") }

  role = @roles[request.by]
  match request.act {
    :open(plan) => @cards[request.card] = Card { plan, opened_by: request.by }
    :work(verb, step) => @cards[request.card].events.push(Event {
      by: request.by,
      role,
      verb,
      step,
      last_word: request.last_word,
    })
    :withdraw => @cards.retain((id, _) => id != request.card)
  }

  ["OK"]
}

// ## Listings

// Returns what a supervisor can ask about the card and the hangar, each with its reply.
pub fn Model.listings(self, id: Str) -> List<(Text, Text)> {
  overall: List<(Text, Text)> = [("BLOCKED", listing(@blocked())), ("REWORK", listing(@rework()))]
  card = @cards.get(id) else return overall + [("CARD {id}", "ERR no-card no card has that id")]
  overall + [("STEPS {id}", listing(card.steps())), ("CARD {id}", listing(@record(id, card)))]
}

// The model has no clock, so a reply is compared without its times.
pub fn without_times(reply: Str) -> Text {
  if not reply.contains("Z") { return reply }
  reply.lines()
    .map(line => line.words().filter(word => not word.ends_with("Z")).join(" "))
    .join("\n")
}

fn listing(lines: [Text]) -> Text { "OK {lines.size}{lines.map(line => "\n{line}").join("")}" }

fn Card.steps(self) -> List<Text> {
  @remaining().map(step => {
    status = if @holder(step) is some(name) {
      "held {name}"
    } else if @who(:done, step) is some(name) {
      "done {name}"
    } else if @latest_rejection(step) is some(rejection) {
      "rejected {rejection.by}"
    } else {
      "free -"
    }

    match @latest_rejection(step) {
      some(rejection) => "{step} {status} *Job {step} | {rejection.last_word else ""}"
      none => "{step} {status} {@plan.label(step)}"
    }
  })
}

// Whatever was recorded up to a step's latest rejection is in the past.
fn Card.rejected_attempts(self, step: Int) -> List<Text> {
  own = @events.filter(event => event.step == step)
  end = own.find_last_where(event => event.verb == :reject) else return []
  own[..end + 1].filter_map(event => match event.verb {
    :done => some("was-done {step} {event.by}")
    :sign => some("was-signed {step} {event.by}")
    :reject => some("rejected {step} {event.by} {event.last_word else ""}")
    :hold | :release | :close => none
  })
}

fn Model.record(self, id: Str, card: Card) -> List<Text> {
  var lines: List<Text> = [
    "title Title of {id}",
    "level {card.plan.level}",
    "opened {card.opened_by}",
  ]
  if card.plan.corrects is some(original) { lines.push("corrects {original}") }
  for step in card.plan.numbers() {
    lines.push("step {step} {card.plan.label(step)}")
    workers = card.workers(step)
    if not workers.is_empty() { lines.push("workers {step} {workers.join(" ")}") }
    lines.append(card.rejected_attempts(step))
    if card.holder(step) is some(name) { lines.push("held {step} {name}") }
    if card.who(:done, step) is some(name) { lines.push("done {step} {name}") }
    if card.who(:sign, step) is some(name) { lines.push("signed {step} {name}") }
  }

  for event in card.events {
    if event.verb == :close { lines.push("closed {event.by} {level_of(event.role)}") }
  }

  for other in @cards.keys().sorted() {
    if @cards[other].plan.corrects == id { lines.push("corrected-by {other}") }
  }

  lines
}

fn Model.blocked(self) -> List<Text> {
  open = @cards.keys().sorted().filter(id => not @cards[id].is_closed())
  open.map(id => "{id} {@blockers(@cards[id]).join(" ")}")
}

fn Model.rework(self) -> List<Text> {
  @cards.keys().sorted().filter_map(id => {
    card = @cards[id]
    steps = card.remaining().filter(step => card.latest_rejection(step) is not none)
    if card.is_closed() or steps.is_empty() { return none }
    some("{id} {steps.map(step => card.blocker(step)).join(" ")}")
  })
}

fn Card.blocker(self, step: Int) -> Text {
  if @holder(step) is some(name) { return "held:{step}:{name}" }
  if @is_done(step) { return "unsigned:{step}" }
  if @latest_rejection(step) is some(rejection) { return "rejected:{step}:{rejection.by}" }
  "unclaimed:{step}"
}

fn Model.blockers(self, card: Card) -> List<Text> {
  var found = card.remaining().map(step => card.blocker(step))
  if not card.has_signature() and not card.plan.numbers().any(step => card.needs_stamp(step)) {
    found.push("no-first-inspector")
  }

  if @closers(card).is_empty() {
    found.push("nobody-can-close:{card.plan.level}")
  } else if card.objections_to_closing().is_empty() {
    found.push("awaiting-second-inspector:{card.plan.level}")
  }

  found
}
