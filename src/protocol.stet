// Parses a line into a request. README.md lists the commands.
must not panic

import unicode
import ./cards { Plan, PlannedStep }
import ./refusal { Refusal }
import ./steps { Action }
import ./values { CardId, Description, Level, Name }

// This has room for a card with the most steps and the longest descriptions.
pub const max_line_size = 128 << 10

const card_and_step = "a card id and a step number"

pub type Request = command(Command) | query(Query)

pub type Command =
  | open(id: CardId, plan: Plan, corrects: CardId?)
  | on_step(id: CardId, number: Int, action: Action)
  | close(id: CardId)
  | withdraw(id: CardId)

// A bad roster may list someone who was removed, and they mustn't sign, close or withdraw anything.
// They may still reject work, since a rejection is recorded, and only holds a card back.
pub fn Command.needs_good_roster(self) -> Bool {
  self is :on_step(_, _, :sign(_)) | :close(_) | :withdraw(_)
}

pub type Query =
  | steps(id: CardId)
  | card(id: CardId)
  | blocked(after: CardId?)
  | rework(after: CardId?)

pub fn parse(line: [u8]) -> Request {
  claim never panics

  text = line.utf8() else fail Refusal.malformed("UTF-8 text")
  (verb, arguments) = first_word(text)
  match verb {
    "OPEN" => :command(parse_open(arguments, corrects: none))
    "CORRECT" => {
      (original, rest) = first_word(arguments)
      :command(parse_open(rest, corrects: parse_card_id(original)))
    }
    "CLAIM" => :command(parse_step_command(arguments, ending => :hold(parse_anyway(ending))))
    "RELEASE" => :command(parse_step_command(arguments, parse_release))
    "DONE" => :command(parse_step_command(arguments, parse_done))
    "SIGN" => :command(parse_step_command(arguments, ending => :sign(parse_anyway(ending))))
    "REJECT" => :command(parse_step_command(arguments, parse_rejection))
    "CLOSE" => :command(:close(parse_card_id(arguments)))
    "WITHDRAW" => :command(:withdraw(parse_card_id(arguments)))
    "STEPS" => :query(:steps(parse_card_id(arguments)))
    "CARD" => :query(:card(parse_card_id(arguments)))
    "BLOCKED" if arguments.is_empty() => :query(:blocked(none))
    "BLOCKED" => :query(:blocked(parse_card_id(arguments)))
    "REWORK" if arguments.is_empty() => :query(:rework(none))
    "REWORK" => :query(:rework(parse_card_id(arguments)))
    else => fail Refusal.unknown_command
  }
}

// Returns the first word, and all that follows it.
fn first_word(text: Str) -> (Str, Str) {
  (word, rest) = text.trim().cut(' ')
  (word, (rest else "").trim())
}

fn parse_open(arguments: Str, corrects: CardId?) -> Command {
  (id, plan) = first_word(arguments)
  :open(parse_card_id(id), parse_plan(plan), corrects)
}

// Reads "CARD STEP", and has `parse_action` read whatever follows, which may be nothing.
fn parse_step_command(arguments: Str, parse_action: fn(Str) -> Action fails Refusal) -> Command {
  (id, rest) = first_word(arguments)
  (digits, ending) = first_word(rest)
  number = digits.parse_digits(10) else fail Refusal.malformed(card_and_step)
  :on_step(parse_card_id(id), number, parse_action(ending))
}

fn parse_anyway(ending: Str) -> Bool {
  if ending is not "" | "ANYWAY" { fail Refusal.malformed(card_and_step) }
  ending == "ANYWAY"
}

fn parse_done(ending: Str) -> Action {
  if not ending.is_empty() { fail Refusal.malformed(card_and_step) }
  :record_done
}

fn parse_release(holder: Str) -> Action {
  if holder.is_empty() { return :release(none) }
  :release(Name.of(holder) else fail Refusal.malformed("a name of 1 to 32 of a-z, 0-9 and -._"))
}

fn parse_rejection(reason: Str) -> Action {
  if reason.has('|') { fail Refusal.malformed("a reason with no |") }
  :reject(parse_description(reason))
}

// Reads "LEVEL TITLE | STEP | *STEP", where a star marks a step that needs a stamp.
fn parse_plan(text: Str) -> Plan {
  (heading, rest) = text.cut('|')
  (level, title) = first_word(heading)
  steps = if rest is some(listed) { listed.split('|').list() } else { [] }
  if steps.size < 1 or steps.size > values.max_steps {
    fail Refusal.malformed("1 to {values.max_steps} steps, each after a |")
  }

  Plan {
    level: parse_level(level),
    title: parse_description(title),
    steps: steps.map(step => parse_planned_step(trim_unseen(step))),
  }
}

fn parse_planned_step(text: Str) -> PlannedStep {
  PlannedStep {
    description: parse_description(text.trim_prefix("*")),
    is_starred: text.starts_with("*"),
  }
}

fn parse_card_id(word: Str) -> CardId {
  CardId.of(word) else fail Refusal.malformed("a card id of 1 to 64 letters, digits or -._/")
}

fn parse_level(word: Str) -> Level {
  if word.parse_digits(10) is some(number) and Level.of(number) is some(level) { return level }
  fail Refusal.malformed("a level from 1 to {values.max_level}")
}

fn parse_description(text: Str) -> Description {
  Description.of(trim_unseen(text)) else fail Refusal.malformed(
    "a description of 1 to {values.max_description_size} printable bytes"
  )
}

// Pasted text may begin with a no-break or zero-width space, which mustn't hide a star or pass for
// a description. An invisible character at the end stays, since it may be part of an emoji.
fn trim_unseen(text: Str) -> Str {
  (_, seen) = unicode.split_prefix_where(text, c => c.is_space() or unicode.is_default_ignorable(c))
  unicode.trim(seen)
}
