// Keeping tokens secret, even those that are in the wrong place.
import codec
import random
import server/scenarios {
  checkpoint, count_writes_containing, run_command, send_sigterm, set_disk_fault,
}
import ./server {
  add_card, bad_token, crew, expect_no_token_in_log, load_roster, open_a, roster_of, secret, send,
  send_last, token_of, with_server,
}

with scenarios

test "a token isn't repeated, logged or saved, wherever a tablet puts it" {
  token = token_of("sue")
  with_server(() => {
    since = checkpoint()
    add_card(open_a, :signed)
    var replies: List<Text> = [
      send("sue", "CARD A"),
      send("sue", "BLOCKED"),
      send("sue", "CARD {token}"),
      send("sue", "CLAIM A {token}"),
      send("sue", "RELEASE A 1 {token}"),
      send("sue", "RELEASE A 1 {token}!"),
      send("sue", "REJECT A {token} Loose"),
      send("sue", "REJECT A 1 {token}|"),
      send("sue", "REWORK {token}!"),
      send("sue", "CLOSE {token}!"),
      send("sue", "WITHDRAW {token}"),
      send("sue", "OPEN B {token} Title | Step"),
      send_last("ann", "LOGIN {token}"),
      send_last("bob", token),
      send_last("bare", token),
      send_last("mistyped", "LOGIN {token}x"),
      send_last("wordy", "LOGIN sue {token}"),
      send_last("long", "LOGIN {token.repeat(100)}"),
    ]

    set_disk_fault(:full)
    replies.push(send("ida", "CLOSE A"))
    set_disk_fault(:ok)
    load_roster(roster_of([("sue", 10)]))
    replies.push(send_last("tom", "CLOSE A"))
    send_sigterm()

    expect replies.all(reply => not reply.is_empty() and not reply.contains(secret))
    expect_no_token_in_log(since)
    expect count_writes_containing(secret) == 0

    // The same searches do find what should be there.
    expect since.places_reached("can't save a change") == [:log]
    expect count_writes_containing("Inspect") > 0
  })
}

test "the complaint about a bad roster doesn't show a token, even one in the wrong column" {
  token = token_of("eve")
  bad_line = each(
    "Eve 0 {token}",
    "eve 20 {token}",
    "ann 1 {token}",
    "eve {token}",
    "eve {token} 0",
    "eve 0 {token} extra",
    "eve 0 sha256:{token}",
    "eve 0 {token_of("ann")}",
    "{token}",
    "{token} 20 eve-with-a-long-name",
    "{token}= 0 eve-with-a-long-name",
    "{token} 0 eve-with-a-long-name\n{token} 1 another-long-name",
  )
  with_server(() => {
    since = checkpoint()
    load_roster("{roster_of(crew)}{bad_line}\n")
    expect since.was_logged("reload: failed")

    at_startup = run_command("--listen 127.0.0.1:8091 --roster roster --data other")
    expect at_startup.exit_code == 2
    expect not (at_startup.stdout + at_startup.stderr).contains(secret)
    expect_no_token_in_log(since)
  })
}

test "a roster line with its name and its token swapped doesn't let the name sign in" {
  with_server(() => {
    swapped = "1732cadbf4b849d137a352c5a80b7886 12 christina.lindqvist\n"
    load_roster(roster_of(crew) + swapped)
    expect send("stranger", "LOGIN christina.lindqvist") == bad_token
  })
}

// Returns the replies to signing in with each word, when the roster has just that line.
fn try_signing_in(line: Str, words: [Text]) -> List<Text> {
  load_roster("sue 10 {token_of("sue")}\n")
  load_roster("{line}\n")
  words.map(word => {
    reply = send("tablet", "LOGIN {word}")
    scenarios.close("tablet")
    reply
  })
}

test "only its hex token signs a person in, and only if their line's columns are in order" {
  token_size = each(8, 9, 12, 16, 32)  // in random bytes
  var rng = random.new(token_size)
  with_server(() => {
    since = checkpoint()
    for name_size in 1..=32 {
      name: Text = "m.d-anderson_2.night-shift-crew4".first_bytes(name_size)
      token = codec.hex(List.filled_by(token_size, _ => u8(rng.below(256))))
      role = rng.below(20)

      in_order = try_signing_in("{name} {role} {token}", [token, name])
      expect in_order[0] == "OK {name}" and in_order[1].starts_with("ERR bad-token ")
      for line in [
        "{token} {role} {name}",
        "{name} {token} {role}",
        "{token} {name} {role}",
        "{role} {name} {token}",
        "{role} {token} {name}",
      ] {
        for reply in try_signing_in(line, [token, name]) {
          expect reply.starts_with("ERR bad-token ")
        }
      }

      expect since.places_reached(token).is_empty() and not since.output().contains(token)
    }
  })
}

test "a name may be all hex digits if it's too short to be a token" {
  (name, token) = ("123456789abcdef", token_of("kim"))
  with_server(() => {
    expect try_signing_in("{name} 0 {token}", [token]) == ["OK {name}"]
  })
}
