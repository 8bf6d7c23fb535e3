// Random rosters of a few lines, in which names often repeat and some roles are unknown.
import random

data Line { name: Text, role: Int }

fn pick<T: Copy>(edit rng: random.Rng, items: [T]) -> T { items[rng.below(items.size)] }

fn draw_line(edit rng: random.Rng) -> Line {
  roles: List<Int> = [0, 2, 2, 2, 19, rng.below(20), 20 + rng.below(100), 1 << 30]
  Line { name: pick<Text>(edit rng, ["ann", "ida"]), role: pick(edit rng, roles) }
}

// Writes the lines in any of the ways that a roster may be laid out, each with its own token.
fn lay_out(edit rng: random.Rng, lines: [Line]) -> Text {
  var text = pick<Text>(edit rng, ["", "\u{feff}"])
  for number, line in lines {
    gap = pick<Text>(edit rng, [" ", "\t", " \t "])
    text.add(pick<Text>(edit rng, ["", "", gap, "\n", "#ida 99 old-token\n", " # ida is away\n"]))
    text.add("{line.name}{gap}{line.role.zero_pad(1 + rng.below(3))}{gap}the-secret-token-{number}")
    if number + 1 < lines.size or rng.below(2) == 0 {
      text.add(pick<Text>(edit rng, ["\n", "\r\n", " \n"]))
    }
  }

  text
}

fn try_loading(text: Str) -> Roster? {
  parse(text) catch _ { none }
}

test "a roster loads exactly when every line has a known role, and its name has no other" {
  var rng = random.new(1), good_count = 0
  for _ in 0..2_000 {
    lines = List.filled_by(1 + rng.below(4), _ => draw_line(edit rng))
    is_good = lines.all(line => {
      line.role <= 19 and lines.all(other => other.name != line.name or other.role == line.role)
    })

    loaded = try_loading(lay_out(edit rng, lines))
    expect (loaded is not none) == is_good
    roster = loaded else continue
    good_count += 1
    expect roster.people.size == Set.of(lines.map(line => line.name)).size
    for line in lines {
      expect roster.people[line.name] == Person(line.name, Role(line.role))
    }
  }

  expect 500 <= good_count <= 1_500
}

test "a line that only looks like a comment has its role checked" {
  expect try_loading("\u{feff}\u{feff}#ida 20 the-secret-token-of-ida\n") is none
}
