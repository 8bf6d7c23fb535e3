// The commands that only read. Each returns its whole reply.
import ./blockers { Blocker }
import ./cards { Card }
import ./protocol { Query }
import ./refusal { Refusal }
import ./staff { Person }
import ./state { Page, State }
import ./steps { Mark, Step }
import ./values { CardId }

const cards_per_page = 100

// `people` is everyone on the roster.
pub fn run(state: State, query: Query, person: Person, people: [Person]) -> Text {
  match query {
    :steps(id) => listing(remaining_steps(state.card(id)))
    :card(id) => listing(record(state.card(id), state.corrections_of(id)))
    :blocked(after) => {
      if not person.is_supervisor { fail Refusal.not_supervisor }
      page = state.page(:open, after, cards_per_page)
      list_blockers(state, page, card => blockers.find(card, people))
    }
    :rework(after) => {
      page = state.page(:rework, after, cards_per_page)
      list_blockers(state, page, blockers.find_rework)
    }
  }
}

fn listing(lines: [Text], has_more: Bool = false) -> Text {
  var reply = if has_more { "OK {lines.size} more\n" } else { "OK {lines.size}\n" }
  for line in lines { reply.add("{line}\n") }
  reply
}

fn list_blockers(state: State, page: Page, find_blockers: fn(Card) -> List<Blocker>) -> Text {
  lines = page.ids.map(id => {
    reasons = find_blockers(state.card(id)).map(blocker => blocker.word())
    "{id} {reasons.join(" ")}"
  })

  listing(lines, page.has_more)
}

fn remaining_steps(card: Card) -> List<Text> {
  var lines = List<Text>()
  for index, step in card.steps {
    if step.is_complete() { continue }
    var line = "{index + 1} {status(step)} {label(step.description, step.needs_stamp())}"
    if step.sent_back() is some(attempt) { line.add(" | {attempt.reason}") }
    lines.push(line)
  }

  lines
}

fn status(step: Step) -> Text {
  match step.progress {
    :free if step.sent_back() is some(attempt) => "rejected {attempt.rejection.by}"
    :free => "free -"
    :held(holder) => "held {holder}"
    :done(work) => "done {work.by}"
    :signed(_, stamp) => "signed {stamp.by}"
  }
}

// All that's known about a card, with one fact on each line.
fn record(card: Card, corrections: [CardId]) -> List<Text> {
  var lines: List<Text> = [
    "title {card.title}",
    "level {card.level}",
    "opened {who_and_when(card.opened)}",
  ]
  if card.corrects is some(original) { lines.push("corrects {original}") }
  for index, step in card.steps { lines.append(step_record(index + 1, step)) }

  if card.closing is some(closing) {
    lines.push("closed {who_and_when(closing.stamp)} {closing.authority}")
  }

  for id in corrections { lines.push("corrected-by {id}") }
  lines
}

fn step_record(number: Int, step: Step) -> List<Text> {
  var lines: List<Text> = ["step {number} {label(step.description, step.is_starred)}"]
  if not step.workers.is_empty() { lines.push("workers {number} {step.workers.join(" ")}") }
  for attempt in step.rejected {
    lines.push("was-done {number} {who_and_when(attempt.work)}")
    if attempt.stamp is some(stamp) { lines.push("was-signed {number} {who_and_when(stamp)}") }
    lines.push("rejected {number} {who_and_when(attempt.rejection)} {attempt.reason}")
  }

  match step.progress {
    :free => {}
    :held(holder) => lines.push("held {number} {holder}")
    :done(work) => lines.push("done {number} {who_and_when(work)}")
    :signed(work, stamp) => {
      lines.push("done {number} {who_and_when(work)}")
      lines.push("signed {number} {who_and_when(stamp)}")
    }
  }

  lines
}

fn who_and_when(mark: Mark) -> Text { "{mark.by} {mark.at}" }

// A star marks a step that needs a stamp, as it does in OPEN.
fn label(description: Str, has_star: Bool) -> Text {
  "{if has_star { "*" } else { "" }}{description}"
}
