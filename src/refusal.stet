// Why a request was refused. A refused request changes nothing.

pub type Refusal = unknown_command | malformed(expected: Text) | not_supervisor | card_exists

// Returns a code for the tablet, and then a reason for the person who holds it.
pub fn Refusal.explain(self) -> Text {
  match self {
    :unknown_command => "unknown-command there is no such command"
    :malformed(expected) => "malformed expected {expected}"
    :not_supervisor => "not-supervisor only a supervisor may do that"
    :card_exists => "card-exists a card already has that id"
  }
}
