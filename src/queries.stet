// The commands that only read. Each returns its whole reply.
import ./cards { Card }
import ./protocol { Query }
import ./state { State }
import ./steps { Step }

pub fn run(state: State, query: Query) -> Text {
  match query {
    :steps(id) => listing(remaining_steps(state.card(id)))
  }
}

fn listing(lines: [Text]) -> Text {
  var reply = "OK {lines.size}\n"
  for line in lines { reply.add("{line}\n") }
  reply
}

fn remaining_steps(card: Card) -> List<Text> {
  var lines = List<Text>()
  for index, step in card.steps {
    if not step.is_complete() { lines.push("{index + 1} {status(step)} {label(step)}") }
  }

  lines
}

fn status(step: Step) -> Text {
  match step.progress {
    :free => "free -"
    :held(holder) => "held {holder}"
    :done(work) => "done {work.by}"
    :signed(_, stamp) => "signed {stamp.by}"
  }
}

// A star marks a step that needs a stamp, as it does in OPEN.
fn label(step: Step) -> Text {
  "{if step.needs_stamp { "*" } else { "" }}{step.description}"
}
