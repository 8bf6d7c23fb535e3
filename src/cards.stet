// One task card, and the rules for changing it. Other modules can't write its fields.
//
// A card's closer is SPEC.md's second inspector, whose signature closes it.
must not panic

import server/store
import ./refusal { Refusal }
import ./staff { People, Person }
import ./steps { Action, Mark, Step }
import ./values { CardId, Description, Level, Name }

// This keeps a card's record to a size that one reply can hold.
const max_rejections = 1_000

pub data PlannedStep { description: Description, is_starred: Bool }

// What a card asks for. `level` is the authority that it takes to close the card.
pub data Plan { title: Description, level: Level, steps: List<PlannedStep> }
  where 1 <= steps.size <= values.max_steps

// The closer's signature, with the authority that they held when they gave it.
pub data Closing { stamp: Mark, authority: Level }

pub type Card {
  pub readonly title: Description,
  pub readonly level: Level,
  pub readonly opened: Mark,
  pub readonly corrects: CardId?,
  pub readonly steps: List<Step>,
  pub readonly closing: Closing? = none,
}
  // Rule 1 in NOTES.md: every step of a closed card is done, and has a stamp if it needs one.
  claim if @closing is not none {
    @steps.all(
      step => step.progress is :signed(_, _) or (step.progress is :done(_) and not step.is_starred)
    )
  }

  // Rule 2: its closer had the authority, and took no part in the work.
  claim if @closing is some(closing) {
    closing.authority >= @level and @steps.all(step => not step.workers.has(closing.stamp.by))
  }

  // Rule 2: at least one step is signed, and none by its closer.
  claim if @closing is some(closing) {
    @steps.any(step => step.progress is :signed(_, _))
      and @steps.all(
        step => not (step.progress is :signed(_, stamp) and stamp.by == closing.stamp.by)
      )
  }

  // Rules 1 and 2: each rejected step has a new stamp, and its closer gave none of the void ones.
  claim if @closing is some(closing) {
    @steps.all(step => step.rejected.is_empty() or step.progress is :signed(_, _))
      and @steps.all(
        step => step.rejected.all(
          attempt => not (attempt.stamp is some(stamp) and stamp.by == closing.stamp.by)
        )
      )
  }

pub Card is store.Row

// A card starts with nothing done, and asks for all that its plan does.
pub spec fn Card.is_new(self, plan: Plan, corrects: CardId?, by: Person, now: Moment) -> Bool {
  @title == plan.title
    and @level == plan.level
    and @opened == Mark { by: by.name, at: now }
    and @corrects == corrects
    and @closing is none
    and @steps.size == plan.steps.size
    and every i, step in @steps {
      step.progress is :free
        and step.workers.is_empty()
        and step.rejected.is_empty()
        and step.description == plan.steps[i].description
        and step.is_starred == plan.steps[i].is_starred
    }
}

pub fn Card.new(plan: Plan, corrects: CardId?, supervisor: Person, now: Moment) -> Card {
  claim result.is_new(plan, corrects, supervisor, now)

  Card {
    title: plan.title,
    level: plan.level,
    opened: Mark { by: supervisor.name, at: now },
    corrects,
    steps: plan.steps.map(step => Step(step.description, step.is_starred)),
  }
}

// Steps are numbered from 1.
pub spec fn Card.allows_on_step(self, number: Int, action: Action, person: Person) -> Bool {
  @closing is none
    and @steps.get(number - 1) is some(step)
    and step.allows(action, person)
    and if action is :reject(_) { @allows_rejecting(step, person) } else { true }
}

// A card holds 1,000 rejections, and it takes the card's level to void somebody else's stamp.
spec fn Card.allows_rejecting(self, step: Step, person: Person) -> Bool {
  @steps.sum(it => it.rejected.size) < 1_000
    and if step.progress is :signed(_, stamp) and stamp.by != person.name {
      person.authority is some(level) and level >= @level
    } else {
      true
    }
}

// It's a claim or a signature, without ANYWAY, by the only person who could still close the card.
pub spec fn Card.would_lose_last_closer(
  self,
  action: Action,
  person: Person,
  people: People,
) -> Bool {
  action is :hold(false) | :sign(false)
    and (any _, listed in people { @is_possible_closer(listed) })
    and every _, listed in people {
      if @is_possible_closer(listed) { listed.name == person.name }
    }
}

// This is `was` with the action recorded on that step, and nothing else changed.
pub spec fn Card.records_on_step(
  self,
  was: Card,
  number: Int,
  action: Action,
  person: Person,
  now: Moment,
) -> Bool {
  @has_heading_of(was)
    and @closing == was.closing
    and @steps.size == was.steps.size
    and every i, step in @steps {
      if i + 1 == number {
        step.records(was.steps[i], action, person, now)
      } else {
        step == was.steps[i]
      }
    }
}

spec fn Card.has_heading_of(self, was: Card) -> Bool {
  @title == was.title
    and @level == was.level
    and @opened == was.opened
    and @corrects == was.corrects
}

pub fn Card.apply_to_step(
  edit self,
  number: Int,
  action: Action,
  person: Person,
  people: People,
  now: Moment,
) {
  claim never panics
  claim succeeds
    == ((old self).allows_on_step(number, action, person)
      and not (old self).would_lose_last_closer(action, person, people))
  claim if succeeds { @records_on_step(old self, number, action, person, now) }
  claim if fails { self == old self }

  @check_open()
  if number < 1 or number > @steps.size { fail Refusal.no_step }

  // The step's own refusals come before the card's.
  @steps[number - 1].check(action, person)
  @check_action(@steps[number - 1], action, person, people)
  @steps[number - 1].apply(action, person, now)
}

// Fails with any reason to refuse the action that the step can't see for itself.
fn Card.check_action(self, step: Step, action: Action, person: Person, people: People) {
  match action {
    :hold(anyway) | :sign(anyway) => if not anyway and @is_last_closer(person.name, people) {
      fail Refusal.last_closer
    }
    :reject(_) => {
      if not @may_void_stamp(step, person) { fail Refusal.low_authority(@level) }
      if @rejection_count() >= max_rejections { fail Refusal.too_many_rejections }
    }
    :release(_) | :record_done => {}
  }
}

fn Card.may_void_stamp(self, step: Step, person: Person) -> Bool {
  signer = step.signer() else return true
  signer == person.name or (person.authority is some(level) and level >= @level)
}

fn Card.rejection_count(self) -> i128 { @steps.sum(step => i128(step.rejected.size)) }

// This goes by the authority in `people`, which may have changed since the request arrived.
fn Card.is_last_closer(self, name: Name, people: People) -> Bool {
  people.any((_, listed) => listed.name == name and @accepts_as_closer(listed))
    and not people.any((_, listed) => listed.name != name and @accepts_as_closer(listed))
}

// A finished card can always be closed by any of its possible closers.
pub spec fn Card.allows_closing(self, person: Person) -> Bool {
  is_finished =
    @steps.all(step => step.is_complete()) and @steps.any(step => step.signer() is not none)

  @closing is none and is_finished and @is_possible_closer(person)
}

// The person has the card's authority level, and has had no part in it.
pub spec fn Card.is_possible_closer(self, person: Person) -> Bool {
  person.authority is some(level)
    and level >= @level
    and @steps.all(
      step => not step.workers.has(person.name) and not step.was_ever_signed_by(person.name)
    )
}

// This is `was` closed in that person's name and with their authority, and nothing else changed.
pub spec fn Card.records_closing(self, was: Card, person: Person, now: Moment) -> Bool {
  @closing is some(closing)
    and closing.stamp == Mark { by: person.name, at: now }
    and person.authority == closing.authority
    and @has_heading_of(was)
    and @steps == was.steps
}

// Adds the closer's signature.
pub fn Card.close(edit self, person: Person, now: Moment) {
  claim never panics
  claim succeeds == (old self).allows_closing(person)
  claim if succeeds { @records_closing(old self, person, now) }
  claim if fails { self == old self }

  @check_open()
  authority = @check_closer(person)
  if @steps.find_where(step => not step.is_complete()) is some(index) {
    fail Refusal.incomplete(index + 1)
  }

  if not @has_first_inspector() { fail Refusal.no_first_inspector }
  @closing = Closing { stamp: Mark { by: person.name, at: now }, authority }
}

// Nothing on the card was ever done, and nobody else is at work on it.
pub spec fn Card.allows_withdrawing(self, person: Person) -> Bool {
  person.is_supervisor and @closing is none and every step in @steps {
    step.rejected.is_empty() and (step.progress is :free or step.progress == :held(person.name))
  }
}

// A withdrawal erases the card, so it mustn't take a record or somebody else's step with it.
pub fn Card.check_withdrawal(self, person: Person) {
  claim succeeds == @allows_withdrawing(person)

  if not person.is_supervisor { fail Refusal.not_supervisor }
  @check_open()

  // This comes before `held`, so that nobody is released for a withdrawal that can't happen.
  if @steps.find_where(step => step.was_ever_done()) is some(index) {
    fail Refusal.has_work(index + 1)
  }

  for step in @steps {
    if step.progress is :held(holder) and holder != person.name { fail Refusal.held(holder) }
  }
}

fn Card.check_open(self) {
  if @closing is some(closing) { fail Refusal.closed(closing.stamp.by) }
}

pub fn Card.has_first_inspector(self) -> Bool { @steps.any(step => step.signer() is not none) }

pub fn Card.has_rework(self) -> Bool { @steps.any(step => step.sent_back() is not none) }

pub fn Card.accepts_as_closer(self, person: Person) -> Bool {
  claim result == @is_possible_closer(person)

  _ = @check_closer(person) catch _ { return false }
  true
}

// Returns the person's authority, if they may be this card's closer.
fn Card.check_closer(self, person: Person) -> Level {
  authority = person.authority else fail Refusal.not_inspector(:sign)
  if authority < @level { fail Refusal.low_authority(@level) }
  if @steps.any(step => step.workers.has(person.name)) { fail Refusal.own_work }
  if @steps.any(step => step.was_ever_signed_by(person.name)) { fail Refusal.same_inspector }
  authority
}
