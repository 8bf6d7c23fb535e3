// Noticing a change to the roster, however it's written.
import io
import server/scenarios { checkpoint, wait }
import ./server {
  add_card, bad_roster, bad_token, code_for, crew, crew_without, load_roster, not_supervisor,
  open_a, roster_of, send, send_all, send_last, sign_in, token_of, with_card_to_close, with_server,
}

with scenarios

test "a change to the roster applies to tablets that are already signed in" {
  with_server(() => {
    changed = roster_of([("ann", 12), ("sue", 0)]) + "eve 10 {token_of("ida")}\n"
    load_roster(changed)
    expect send("sue", open_a) == not_supervisor
    expect send_last("bob", open_a) == bad_token
    expect send_last("ida", open_a) == bad_token
    expect send("ann", open_a) == "OK"
  })
}

test "the roster is read again with no signal, and may list a token by its hash" {
  hash = "e9ed6e79b15a4a21cb8e934f6407448a44a4ac94ad290966ddd14e41ecd90733"  // of Sue's token
  with_server(() => {
    scenarios.write_file("roster", "sue 10 sha256:{hash}\n")
    wait(10s)
    expect send_last("ann", "STEPS A") == bad_token
    expect send_last("reader", "LOGIN sha256:{hash}") == bad_token
    expect send("sue", open_a) == "OK"
  })
}

test "a roster that's empty for just one check, as it's written in place, doesn't stop signing" {
  with_server(() => {
    add_card(open_a, :done)
    wait(5s)
    scenarios.write_file("roster", "")
    wait(2s)
    scenarios.write_file("roster", roster_of(crew))
    send_all("lee", ["SIGN A 1"])
  })
}

test "a roster that lists nobody applies, with a warning, until the first one is put back" {
  with_card_to_close(() => {
    since = checkpoint()
    load_roster("# nobody\n")
    expect send_last("sue", "BLOCKED") == bad_token
    expect since.was_logged("Was it truncated?")

    load_roster(roster_of(crew))
    sign_in("new-tablet", "ida")
    send_all("new-tablet", ["CLOSE A"])
  })
}

test "the warning is for a roster under half the size of the last one that loaded" {
  with_server(() => {
    load_roster("#".repeat(1_000))
    since = checkpoint()
    for text in ["#".repeat(500), "typo\n", "#".repeat(249), "#".repeat(200)] { load_roster(text) }
    expect since.log_lines().count(line => line.contains("Was it truncated?")) == 1
    expect since.was_logged("the roster had 500 bytes and now has 249.")
  })
}

fn rewrite_for_15s(text: Str) {
  for _ in 0..15 {
    scenarios.write_file("roster", text)
    wait(1s)
  }
}

fn write_keeping_time(text: Str) {
  scenarios.main_host().edit_disk(disk => { disk.files["roster"] = copy text.bytes })
}

test "a removed inspector is shut out, though the roster is rewritten every second" {
  with_card_to_close(() => {
    rewrite_for_15s(roster_of(crew_without(["ida"])))
    expect send_last("ida", "CLOSE A") == bad_token
    expect send_last("new-tablet", "LOGIN {token_of("ida")}") == bad_token
    send_all("tom", ["CLOSE A"])
  })
}

test "a roster that's rewritten every second is found to be bad, and then to be mended" {
  with_card_to_close(() => {
    rewrite_for_15s("{roster_of(crew)}bob O {token_of("eve")}\n")
    expect send("ida", "CLOSE A") == bad_roster
    rewrite_for_15s(roster_of(crew))
    send_all("ida", ["CLOSE A"])
  })
}

test "a change that keeps the roster's size and time applies" {
  with_card_to_close(() => {
    write_keeping_time(roster_of(crew).replace("ida 2", "ida 0"))
    wait(15s)
    expect code_for("ida", "CLOSE A") == "not-inspector"
  })
}

type Writer = in_place | keeping_time | by_rename | after_removal | in_two_pieces

// Writes the roster once in this period, and calls `check` partway through it and at its end.
fn Writer.write(self, text: Str, period: Duration, check: fn()) {
  stall = min(period / 2, 1.5s)
  match self {
    :in_place => scenarios.write_file("roster", text)
    :keeping_time => write_keeping_time(text)
    :by_rename => {
      scenarios.write_file("roster.new", text)
      scenarios.main_host().run_function(() => io.rename("roster.new", "roster"))
    }
    :after_removal => scenarios.remove_file("roster")
    :in_two_pieces => scenarios.write_file("roster", "{text.lines()[0]}\n")
  }

  wait(stall)
  check()
  if self is :after_removal | :in_two_pieces { scenarios.write_file("roster", text) }
  wait(period - stall)
  check()
}

// Ida's line is the last, so the roster without it looks like one that isn't finished.
fn roster_ending_in(ida_role: Str?, version: Int) -> Text {
  last_line = if ida_role is some(role) { "ida {role} {token_of("ida")}\n" } else { "" }
  "{roster_of(crew_without(["ida"]))}# version {version.zero_pad(4)}\n{last_line}"
}

// Returns what Ida and Tom are told, on new tablets, when they close B. That changes nothing.
fn standing() -> List<Text> {
  ["ida", "tom"].map(name => {
    signed_in = code_for("new-tablet", "LOGIN {token_of(name)}")
    code = if signed_in == "OK {name}" { code_for("new-tablet", "CLOSE B") } else { signed_in }
    scenarios.close("new-tablet")
    code
  })
}

const both_inspect: List<Text> = ["incomplete", "incomplete"]

// Each is a role for Ida's line, and how she and Tom stand once that applies.
const edits: List<(Text?, List<Text>)> = [
  ("2", both_inspect),
  ("0", ["not-inspector", "incomplete"]),
  (none, ["bad-token", "incomplete"]),
  ("O", ["bad-roster", "bad-roster"]),
]

// Keeps writing an edited roster for 20 s. If `varies`, its comment is different each time.
fn keep_writing(writer: Writer, varies: Bool) {
  (period, (ida_role, edited)) = (each(500ms, 1s, 2s, 5s, 20s), each(edits))
  with_card_to_close(() => {
    load_roster(roster_ending_in("2", 0))
    began = checkpoint().at
    var version = 0
    while checkpoint().at - began < 20_000 {
      if varies { version += 1 }
      writer.write(roster_ending_in(ida_role, version), period, () => {
        is_early = checkpoint().at - began < 15_000
        may_be_unsettled = varies and period < 5s and writer != :by_rename
        for person, code in standing() {
          expect code == edited[person]
            or (is_early and code == both_inspect[person])
            or (may_be_unsettled and code == "bad-roster")
        }
      })
    }

    // Whatever came before, the first text applies again.
    writer.write(roster_ending_in("2", 0), 15s, () => {})
    expect standing() == both_inspect
  })
}

test "however a text is written, again and again, it applies within 15 s, and stops nobody else" {
  set_time_limit(120s)
  keep_writing(each(Writer.all), varies: false)
}

test "a text that keeps changing either applies within 15 s, or counts as bad" {
  set_time_limit(120s)
  keep_writing(each(Writer.all), varies: true)
}

test "while the text can't be settled on, the roster is bad, and the log says so once" {
  with_card_to_close(() => {
    since = checkpoint()
    for version in 0..15 {
      scenarios.write_file("roster", roster_ending_in("2", version))
      wait(1s)
    }

    expect send("ida", "CLOSE A") == bad_roster
    expect since.log_lines().count(line => line.contains("keeps changing")) == 1

    // This is the very text that was last loaded.
    scenarios.write_file("roster", roster_of(crew))
    wait(5s)
    send_all("ida", ["CLOSE A"])
  })
}

test "a writer that leaves the roster empty nine tenths of the time stops nobody" {
  with_card_to_close(() => {
    since = checkpoint()
    for _ in 0..30 {
      scenarios.write_file("roster", "")
      wait(900ms)
      scenarios.write_file("roster", roster_of(crew))
      wait(100ms)
    }

    expect not since.was_logged("reload: failed")
    send_all("ida", ["CLOSE A"])
  })
}

test "a new file that's renamed over the roster applies within a second" {
  with_card_to_close(() => {
    Writer.by_rename.write(roster_of(crew_without(["ida"])), 1s, () => {})
    expect send_last("ida", "CLOSE A") == bad_token
  })
}
