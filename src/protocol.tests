test "a plan has a level, a title and steps, and a star marks those that need a stamp" {
  plan = Plan {
    title: "Wing spar",
    level: 2,
    steps: [
      PlannedStep { description: "Remove panel", needs_stamp: false },
      PlannedStep { description: "Prüfen, 2*3 mm", needs_stamp: true },
    ],
  }

  written = " 2 Wing spar|Remove panel | * Prüfen, 2*3 mm "
  expect parse("OPEN AD-1 {written}") == :command(:open("AD-1", plan, none))
  expect parse("CORRECT AD-1 AD-1a {written}") == :command(:open("AD-1a", plan, "AD-1"))
}

test "a malformed plan is refused" {
  line = each(
    "OPEN",
    "OPEN a 1 No steps",
    "OPEN a 1 | No title",
    "OPEN a 0 Title | Step",
    "OPEN a 10 Title | Step",
    "OPEN a 99999999999999999999 Title | Step",
    "OPEN a! 1 Title | Step",
    "OPEN a 1 Title | Step |",
    "OPEN a 1 Title | *",
    "OPEN a 1 Title | Step\rOK",
  )
  expect parse(line) fails Refusal.malformed(_)
}

test "the largest card fits in a line, and anything larger is refused" {
  longest = "x".repeat(250)
  line = "CORRECT {"b".repeat(64)} {"c".repeat(64)} 9 {longest}{" | *{longest}".repeat(500)}"
  expect line.size <= max_line_size
  expect parse(line) is :command(:open(_, plan, _)) and plan.steps.size == 500
  expect parse("{line}x") fails Refusal.malformed(_)
  expect parse("{line} | x") fails Refusal.malformed(_)
  expect parse("OPEN {"c".repeat(65)} 1 Title | Step") fails Refusal.malformed(_)
}
