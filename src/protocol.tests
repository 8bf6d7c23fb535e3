import unicode

test "a plan has a level, a title and steps, and a star marks those that need a stamp" {
  plan = Plan {
    title: "Wing spar",
    level: 2,
    steps: [
      PlannedStep { description: "Remove panel", is_starred: false },
      PlannedStep { description: "Prüfen, 2*3 mm", is_starred: true },
    ],
  }

  written = " 2 Wing spar|Remove panel | * Prüfen, 2*3 mm "
  expect parse("OPEN AD-1 {written}") == :command(:open("AD-1", plan, none))
  expect parse("CORRECT AD-1 AD-1a {written}") == :command(:open("AD-1a", plan, "AD-1"))
}

// Every character that Unicode says is a space or isn't shown.
fn unseen_characters() -> List<Char> {
  var found = List<Char>()
  for property in ["Default_Ignorable_Code_Point", "White_Space"] {
    for range in (unicode.property_ranges(property) else panic("no such property")).chunks(2) {
      for code in range[0]..=range[1] { found.push(Char.of(u32(code)) else panic("not a Char")) }
    }
  }

  found
}

test "a plan means what it looks like, whatever unseen characters come before its parts" {
  // The last character of the warning sign is an unseen one, which belongs to the text.
  plain = parse("OPEN a 1 Title | Remove | *Inspect \u{26a0}\u{fe0f}")
  expect plain is :command(:open(_, plan, _))
    and plan.steps[1].description == "Inspect \u{26a0}\u{fe0f}"

  unseen = unseen_characters()
  expect unseen.has('\u{a0}') and unseen.has('\u{200b}') and unseen.has('\u{feff}')
  for c in unseen {
    for gap in ["{c}", " {c} {c}"] {
      expect parse("OPEN a 1 {gap}Title |{gap}Remove |{gap}*{gap}Inspect \u{26a0}\u{fe0f}") == plain

      // Nor can a title or a step look empty.
      for blank in ["{gap} | Step", "Title | Step |{gap}", "Title | *{gap}"] {
        expect parse("OPEN a 1 {blank}") fails Refusal.malformed(_)
      }
    }
  }
}

test "a malformed plan is refused" {
  line = each(
    "OPEN",
    "OPEN a 1 No steps",
    "OPEN a 1 | No title",
    "OPEN a 0 Title | Step",
    "OPEN a 10 Title | Step",
    "OPEN a 99999999999999999999 Title | Step",
    "OPEN a! 1 Title | Step",
    "OPEN a 1 Title | Step |",
    "OPEN a 1 Title | *",
    "OPEN a 1 Title | Step\rOK",
  )
  expect parse(line) fails Refusal.malformed(_)
}

test "the largest card fits in a line, and anything larger is refused" {
  longest = "x".repeat(250)
  line = "CORRECT {"b".repeat(64)} {"c".repeat(64)} 9 {longest}{" | *{longest}".repeat(500)}"
  expect line.size <= max_line_size
  expect parse(line) is :command(:open(_, plan, _)) and plan.steps.size == 500
  expect parse("{line}x") fails Refusal.malformed(_)
  expect parse("{line} | x") fails Refusal.malformed(_)
  expect parse("OPEN {"c".repeat(65)} 1 Title | Step") fails Refusal.malformed(_)
}

test "a release may end with one name" {
  expect parse("RELEASE a 1") == :command(:on_step("a", 1, :release(none)))
  expect parse("RELEASE a 1  ann ") == :command(:on_step("a", 1, :release("ann")))
  for line in [
    "RELEASE a ann",
    "RELEASE a 1 ann bob",
    "RELEASE a 1 {"n".repeat(33)}",
    "DONE a 1 ann",
  ] {
    expect parse(line) fails Refusal.malformed(_)
  }
}

test "only a claim or a signature may end with ANYWAY, in capitals" {
  expect parse("CLAIM ANYWAY 1") == :command(:on_step("ANYWAY", 1, :hold(false)))
  expect parse("CLAIM a 1 ANYWAY") == :command(:on_step("a", 1, :hold(true)))
  expect parse("SIGN a 1  ANYWAY ") == :command(:on_step("a", 1, :sign(true)))
  for line in [
    "SIGN a 1 anyway",
    "SIGN a ANYWAY",
    "CLAIM a 1 ANYWAY ANYWAY",
    "DONE a 1 ANYWAY",
    "RELEASE a 1 ANYWAY",
  ] {
    expect parse(line) fails Refusal.malformed(_)
  }
}

test "a rejection's reason is the rest of the line, and has a title's rules" {
  longest = "ü".repeat(125)
  for (written, reason) in [
    (" \u{200b}Bolt  loose\u{a0} ", "Bolt  loose"),
    ("*ANYWAY", "*ANYWAY"),
    (longest, longest),
  ] {
    expect parse("REJECT a 1 {written}") is :command(:on_step("a", 1, :reject(parsed)))
      and parsed == reason
  }

  for bad in ["", "\u{a0}\u{200b}", "a|b", "|", "Loose |", "Loose\rOK", "{longest}x"] {
    expect parse("REJECT a 1 {bad}") fails Refusal.malformed(_)
  }

  expect parse("REJECT a Loose") fails Refusal.malformed(_)
}

test "a withdrawal names one card, and nothing else" {
  expect parse("WITHDRAW  AD-1 ") == :command(:withdraw("AD-1"))
  for bad in ["", "a b", "a ANYWAY", "a!", "c".repeat(65)] {
    expect parse("WITHDRAW {bad}") fails Refusal.malformed(_)
  }
}
