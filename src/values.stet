// Names, numbers and texts. Each one's limits are part of its type, so they're checked once, where
// it's read from a request or from the disk.

pub const max_level = 9
pub const max_steps = 500
pub const max_description_size = 250

// An inspector's authority. A higher level includes the lower ones.
pub type Level = Int where 1 <= it <= max_level

pub type Name = Text where is_name(it)
pub type CardId = Text where is_card_id(it)

// The title of a card or of a step, or the reason for a rejection.
pub type Description = Text where is_description(it)

fn is_card_id(text: Str) -> Bool {
  1 <= text.size <= 64
    and text.bytes.all(c => c is 'A'..='Z' | 'a'..='z' | '0'..='9' | '-' | '.' | '_' | '/')
}

// A description is shown on other people's tablets, so it can't hold a line break or an escape.
fn is_description(text: Str) -> Bool {
  1 <= text.size <= max_description_size and text.chars.all(c => not c.is_unsafe_to_print())
}

// A name has only one spelling, or one person could pass for two.
fn is_name(text: Str) -> Bool {
  1 <= text.size <= 32 and text.bytes.all(c => c is 'a'..='z' | '0'..='9' | '-' | '.' | '_')
}
