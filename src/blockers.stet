// Why an open card hasn't closed.
import ./cards { Card }
import ./roster { Person }
import ./values { Level, Name }

pub type Blocker =
  | unclaimed(step_number: Int)
  | held(step_number: Int, by: Name)
  | unsigned(step_number: Int)
  | no_first_inspector       // No step has a stamp, and none needs one.
  | awaiting_second(Level)   // All that's missing is the second inspector's signature.
  | nobody_can_close(Level)  // Nobody on the roster could give that signature.

pub fn find(card: Card, people: [Person]) -> List<Blocker> {
  // A supervisor is always given a reason.
  claim not result.is_empty()

  // A card is said to await its second inspector exactly when someone could close it now.
  claim if card.closing is none {
    result.has(:awaiting_second(card.level)) == people.any(person => card.allows_closing(person))
  }

  var found = List<Blocker>()
  for index, step in card.steps {
    invariant found.is_empty() == card.steps[..index].all(earlier => earlier.is_complete())

    match step.progress {
      :free => found.push(:unclaimed(index + 1))
      :held(holder) => found.push(:held(index + 1, holder))
      :done(_) => if step.needs_stamp() { found.push(:unsigned(index + 1)) }
      :signed(_, _) => {}
    }
  }

  if not card.has_first_inspector() and not card.steps.any(step => step.needs_stamp()) {
    found.push(:no_first_inspector)
  }

  // This is reported before the work is over, since finding another inspector takes time.
  if not people.any(person => card.accepts_as_second_inspector(person)) {
    found.push(:nobody_can_close(card.level))
  }

  if found.is_empty() { found.push(:awaiting_second(card.level)) }
  found
}

pub fn Blocker.word(self) -> Text {
  match self {
    :unclaimed(number) => "unclaimed:{number}"
    :held(number, holder) => "held:{number}:{holder}"
    :unsigned(number) => "unsigned:{number}"
    :no_first_inspector => "no-first-inspector"
    :awaiting_second(level) => "awaiting-second-inspector:{level}"
    :nobody_can_close(level) => "nobody-can-close:{level}"
  }
}
