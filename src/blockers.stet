// Why an open card hasn't closed.
import ./cards { Card }
import ./staff { Person }
import ./steps { Step }
import ./values { Level, Name }

pub type Blocker =
  | unclaimed(step_number: Int)
  | rejected(step_number: Int, by: Name)
  | held(step_number: Int, by: Name)
  | unsigned(step_number: Int)
  | no_first_inspector       // No step has a stamp, and none needs one.
  | awaiting_closer(Level)   // All that's missing is the closer's signature.
  | nobody_can_close(Level)  // Nobody on the roster could give that signature.

pub fn find(card: Card, people: [Person]) -> List<Blocker> {
  // A supervisor is always given a reason.
  claim not result.is_empty()

  // A card is said to await its closer exactly when someone could close it now.
  claim if card.closing is none {
    result.has(:awaiting_closer(card.level)) == people.any(person => card.allows_closing(person))
  }

  var found = List<Blocker>()
  for index, step in card.steps {
    invariant found.is_empty() == card.steps[..index].all(earlier => earlier.is_complete())

    if of_step(index + 1, step) is some(blocker) { found.push(blocker) }
  }

  if not card.has_first_inspector() and not card.steps.any(step => step.needs_stamp()) {
    found.push(:no_first_inspector)
  }

  // This is reported before the work is over, since finding another inspector takes time.
  if not people.any(person => card.accepts_as_closer(person)) {
    found.push(:nobody_can_close(card.level))
  }

  if found.is_empty() { found.push(:awaiting_closer(card.level)) }
  found
}

// Returns the blockers of just the steps that were rejected, and aren't signed again.
pub fn find_rework(card: Card) -> List<Blocker> {
  var found = List<Blocker>()
  for index, step in card.steps {
    if step.sent_back() is not none and of_step(index + 1, step) is some(blocker) {
      found.push(blocker)
    }
  }

  found
}

fn of_step(number: Int, step: Step) -> Blocker? {
  match step.progress {
    :free if step.sent_back() is some(attempt) => :rejected(number, attempt.rejection.by)
    :free => :unclaimed(number)
    :held(holder) => :held(number, holder)
    :done(_) => if step.needs_stamp() { :unsigned(number) } else { none }
    :signed(_, _) => none
  }
}

pub fn Blocker.word(self) -> Text {
  match self {
    :unclaimed(number) => "unclaimed:{number}"
    :rejected(number, inspector) => "rejected:{number}:{inspector}"
    :held(number, holder) => "held:{number}:{holder}"
    :unsigned(number) => "unsigned:{number}"
    :no_first_inspector => "no-first-inspector"
    :awaiting_closer(level) => "awaiting-second-inspector:{level}"
    :nobody_can_close(level) => "nobody-can-close:{level}"
  }
}
