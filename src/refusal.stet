// Why a request was refused. A refused request changes nothing.

pub type Refusal = unknown_command | malformed(expected: Text) | card_exists

// Returns a code for the tablet, and then a reason for the person who holds it.
pub fn Refusal.explain(self) -> Text {
  match self {
    :unknown_command => "unknown-command there is no such command"
    :malformed(expected) => "malformed expected {expected}"
    :card_exists => "card-exists a card already has that id"
  }
}
