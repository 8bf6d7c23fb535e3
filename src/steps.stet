// One step of a card, and the rules for changing it. Other modules can't write its fields.
must not panic

import server/store
import ./refusal { Refusal }
import ./staff { Person }
import ./values { Description, Name }

// Who did something, and when.
pub data Mark { by: Name, at: Moment }

pub type Progress = free | held(by: Name) | done(work: Mark) | signed(work: Mark, stamp: Mark)

// Work that an inspector sent back. Its stamp is void.
pub data Attempt { work: Mark, stamp: Mark?, rejection: Mark, reason: Description }

// `anyway` means that the sender knows they may be the last one who could close the card.
pub type Action =
  | hold(anyway: Bool)
  | release(named: Name?)  // With no name, it names its sender.
  | record_done
  | sign(anyway: Bool)
  | reject(reason: Description)

pub type Step {
  pub readonly description: Description,
  pub readonly is_starred: Bool,  // as it was opened
  pub readonly progress: Progress = :free,

  // Everyone who has ever held the step. One who released it may still have done some of the work.
  pub readonly workers: List<Name> = [],

  // Oldest first. `progress` is about the attempt that comes after these.
  pub readonly rejected: List<Attempt> = [],
}
  claim match @progress {
    :free => true
    :held(holder) => @workers.has(holder)
    :done(work) => @workers.has(work.by)
    // Rule 2 in NOTES.md: nobody signs a step that they worked on.
    :signed(work, stamp) => @workers.has(work.by) and not @workers.has(stamp.by)
  }

// Saved cards have the star under its first name.
pub Step is store.Row { is_starred as "needs_stamp" }

pub fn Step.new(description: Description, is_starred: Bool) -> Step {
  Step { description, is_starred }
}

pub fn Step.needs_stamp(self) -> Bool { @is_starred or not @rejected.is_empty() }

// Returns true if the step needs nothing more.
pub fn Step.is_complete(self) -> Bool {
  claim result
    == (@progress is :signed(_, _)
      or (@progress is :done(_) and not @is_starred and @rejected.is_empty()))

  match @progress {
    :free | :held(_) => false
    :done(_) => not @needs_stamp()
    :signed(_, _) => true
  }
}

pub fn Step.signer(self) -> Name? {
  claim (result is not none) == (@progress is :signed(_, _))
  claim if @progress is :signed(_, stamp) { result == stamp.by }

  if @progress is :signed(_, stamp) { stamp.by } else { none }
}

// Rejected work counts too.
pub fn Step.was_ever_done(self) -> Bool {
  @progress is :done(_) | :signed(_, _) or not @rejected.is_empty()
}

// Returns the latest rejected attempt, until the step is signed again.
pub fn Step.sent_back(self) -> read Attempt? {
  if @progress is :signed(_, _) { none } else { @rejected.last() }
}

// A void stamp counts too.
pub fn Step.was_ever_signed_by(self, name: Name) -> Bool {
  // Only a stamp counts, and a rejection doesn't.
  claim result
    == ((@progress is :signed(_, present) and present.by == name)
      or any attempt in @rejected { attempt.stamp?.by == name })

  @signer() == name or @rejected.any(attempt => attempt.stamp is some(stamp) and stamp.by == name)
}

// Who may do what to a step, as README.md's table of requests has it.
pub spec fn Step.allows(self, action: Action, person: Person) -> Bool {
  match action {
    :hold(_) => @progress is :free or @progress == :held(person.name)
    :release(none) => @progress == :held(person.name)
    :release(some(named)) =>
      @progress == :held(named) and (named == person.name or person.is_supervisor)
    :record_done => @progress == :held(person.name)
    :sign(_) =>
      @progress is :done(_) and person.authority is not none and not @workers.has(person.name)
    :reject(_) => @progress is :done(_) | :signed(_, _) and person.authority is not none
  }
}

// This is `was` with the action recorded in that person's name, and nothing else changed.
pub spec fn Step.records(self, was: Step, action: Action, person: Person, now: Moment) -> Bool {
  mark = Mark { by: person.name, at: now }
  has_progressed = match action {
    :hold(_) => @progress == :held(person.name)
    :release(_) | :reject(_) => @progress is :free
    :record_done => @progress == :done(mark)
    :sign(_) => was.progress is :done(work) and @progress == :signed(work, mark)
  }

  newly_rejected: [Attempt] = match (action, was.progress) {
    (:reject(reason), :done(work)) => [Attempt { work, stamp: none, rejection: mark, reason }]
    (:reject(reason), :signed(work, stamp)) => [Attempt { work, stamp, rejection: mark, reason }]
    else => []
  }

  is_new_worker = action is :hold(_) and not was.workers.has(person.name)
  has_progressed
    and @workers == (if is_new_worker { was.workers + [person.name] } else { was.workers })
    and @rejected == was.rejected + newly_rejected
    and @description == was.description
    and @is_starred == was.is_starred
}

pub fn Step.apply(edit self, action: Action, person: Person, now: Moment) {
  claim succeeds == (old self).allows(action, person)
  claim if succeeds { @records(old self, action, person, now) }
  claim if fails { self == old self }

  // Rule 4: an inspector who is too early is told so.
  claim if action is :sign(_) and person.authority is not none {
    if old @progress is :free | :held(_) { fails Refusal.not_done }
  }

  @check(action, person)
  mark = Mark { by: person.name, at: now }
  match action {
    :hold(_) => {
      @workers.push_unique(person.name)
      @progress = :held(person.name)
    }
    :release(_) => @progress = :free
    :record_done => @progress = :done(mark)
    :sign(_) => @progress = :signed(@work(), mark)
    :reject(reason) => {
      @rejected.push(Attempt { work: @work(), stamp: @stamp(), rejection: mark, reason })
      @progress = :free
    }
  }
}

// Fails with the step's own reason to refuse the action, if it has one.
pub fn Step.check(self, action: Action, person: Person) {
  match action {
    // Its holder may claim a step again, so a tablet that missed the reply can repeat the request.
    :hold(_) => if @progress is not :free { @check_held_by(person.name) }

    // A supervisor may release anyone's step, or one whose holder had gone home would be stuck.
    // They have to name the holder, so that a repeated request doesn't free the next holder.
    :release(named) => {
      @check_held_by(named else person.name)
      if not person.is_supervisor { @check_held_by(person.name) }
    }
    :record_done => @check_held_by(person.name)
    :sign(_) => {
      if person.authority is none { fail Refusal.not_inspector(:sign) }
      _ = @work()
      if @signer() is some(signer) { fail Refusal.already_signed(signer) }
      if @workers.has(person.name) { fail Refusal.own_work }
    }
    :reject(_) => {
      if person.authority is none { fail Refusal.not_inspector(:reject) }
      _ = @work()
    }
  }
}

fn Step.check_held_by(self, name: Name) {
  match @progress {
    :free => fail Refusal.not_claimed
    :held(holder) => if holder != name { fail Refusal.held(holder) }
    :done(work) | :signed(work, _) => fail Refusal.already_done(work.by)
  }
}

// Returns the record that the step is done, or fails if it isn't.
fn Step.work(self) -> Mark {
  match @progress {
    :free | :held(_) => fail Refusal.not_done
    :done(work) | :signed(work, _) => work
  }
}

fn Step.stamp(self) -> Mark? {
  if @progress is :signed(_, stamp) { stamp } else { none }
}
