// Why a request was refused. A refused request changes nothing.
import ./values { Level, Name }

// What only an inspector may do. Closing a card is signing it.
pub table Duty | words: Str {
  sign         | "sign"
  reject       | "reject work"
}

pub type Refusal =
  | unknown_command
  | malformed(expected: Text)
  | not_supervisor
  | card_exists
  | no_card
  | no_step
  | held(by: Name)
  | not_claimed
  | already_done(by: Name)
  | not_inspector(Duty)
  | not_done
  | already_signed(by: Name)
  | own_work
  | low_authority(required: Level)
  | same_inspector
  | incomplete(step_number: Int)
  | no_first_inspector
  | closed(by: Name)
  | still_open
  | too_many_corrections
  | bad_roster
  | last_closer
  | too_many_rejections
  | has_work(step_number: Int)

// Returns a code for the tablet, and then a reason for the person who holds it.
pub fn Refusal.explain(self) -> Text {
  match self {
    :unknown_command => "unknown-command there is no such command"
    :malformed(expected) => "malformed expected {expected}"
    :not_supervisor => "not-supervisor only a supervisor may do that"
    :card_exists => "card-exists a card already has that id"
    :no_card => "no-card no card has that id"
    :no_step => "no-step the card has no step with that number"
    :held(holder) => "held {holder} holds the step"
    :not_claimed => "not-claimed nobody holds the step"
    :already_done(worker) => "already-done {worker} has done the step"
    :not_inspector(duty) => "not-inspector only an inspector may {duty.words}"
    :not_done => "not-done the step isn't recorded as done"
    :already_signed(inspector) => "already-signed {inspector} has signed the step"
    :own_work => "own-work you can't sign for work that you took part in"
    :low_authority(level) => "low-authority the card requires level {level}"
    :same_inspector => "same-inspector you signed a step, so another inspector must close the card"
    :incomplete(number) => "incomplete step {number} isn't done, or still needs its stamp"
    :no_first_inspector => "no-first-inspector another inspector must sign a step first"
    :closed(inspector) => "closed {inspector} has closed the card"
    :still_open => "still-open only a closed card can be corrected"
    :too_many_corrections => "too-many-corrections the card has as many corrections as it may"
    :bad_roster =>
      "bad-roster nothing can be signed, closed or withdrawn until the roster is mended"
    :last_closer => "last-closer only you could still close the card, so add ANYWAY to go ahead"
    :too_many_rejections => "too-many-rejections the card has as many rejections as it may"
    :has_work(number) => "has-work step {number} has work on record, which has to be kept"
  }
}
