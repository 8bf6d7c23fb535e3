// These tests run the real main on a simulated network, disk and clock.
import codec
import random
import tasks
import server/scenarios {
  checkpoint, count_writes_containing, run_command, send_sigterm, set_disk_fault, start, wait,
  write_bytes,
}
import ./model { Model, Plan, Request }
import ./shift { Shift }
import ./scenes/server {
  add_card, bad_token, crew, crew_without, cut_power, expect_no_token_in_log, load_roster,
  not_supervisor, open_a, reconnect_everyone, roster_of, secret, send, send_all,
  send_behind_slow_change, send_last, sign_in, token_of, with_card_to_close, with_server,
}

with scenarios

// ## Signing in

const short_token = "ERR bad-token a token has at least 16 bytes"

test "nothing runs without a token from the roster" {
  with_server(() => {
    expect send_last("stranger", open_a).starts_with("ERR login-first ")
    expect send_last("guesser", "LOGIN sue\n{open_a}") == short_token
    expect send_last("long-guesser", "LOGIN {token_of("eve")}\n{open_a}") == bad_token
    expect send_last("flooder", "LOGIN {"x".repeat(2_000)}") == "ERR too-long the line is too long"
    expect send("ann", open_a) == not_supervisor
    expect send("sue", open_a) == "OK"
  })
}

test "a stranger who tries every PIN doesn't get an inspector's stamp" {
  with_server(() => {
    load_roster("{roster_of(crew)}eve 9 0077\n")
    for pin in 0..100 {
      guesser = "guesser-{pin}"
      expect send(guesser, "LOGIN {pin.zero_pad(4)}").starts_with("ERR bad-token ")
      scenarios.close(guesser)
    }
  })
}

test "a token of 16 bytes signs in, and one of 15 doesn't" {
  (short, long) = ("k".repeat(15), "k".repeat(16))
  with_server(() => {
    load_roster("kim 9 {short}\nkim 9 {long}\n")
    expect send_last("short", "LOGIN {short}") == short_token
    expect send("long", "LOGIN {long}") == "OK kim"
  })
}

test "a release has to name the step's holder, who needn't still be on the roster" {
  with_server(() => {
    add_card(open_a)
    send_all("ann", ["CLAIM A 1"])
    expect send("bob", "RELEASE A 1 ann") == "ERR held ann holds the step"
    expect send("ann", "RELEASE A 1 bob") == "ERR held ann holds the step"
    expect send("ann", "RELEASE A 1 Ann").starts_with("ERR malformed ")
    send_all("ann", ["RELEASE A 1 ann", "CLAIM A 1"])

    load_roster(roster_of([("sue", 10)]))
    send_all("sue", ["RELEASE A 1 ann"])
  })
}

test "a card that nobody could close closes once an inspector's authority is raised" {
  with_server(() => {
    add_card("OPEN B 4 Engine | *Borescope", :signed)
    expect send("sue", "BLOCKED") == "OK 1\nB nobody-can-close:4"

    load_roster(roster_of([("ida", 4), ("sue", 10)]))
    expect send("sue", "BLOCKED") == "OK 1\nB awaiting-second-inspector:4"
    expect send("ida", "CLOSE B") == "OK"
  })
}

test "each role has just the authority that README.md gives it" {
  role = each(0..=19)
  level = [0, 1, 2, 3, 4, 5, 6, 7, 8, 9, 0, 1, 2, 3, 4, 5, 6, 7, 8, 9][role]
  not_inspector = "ERR not-inspector only an inspector may sign"
  with_server(() => {
    load_roster(roster_of(crew + [("eve", role)]))
    sign_in("eve", "eve")
    expect send("eve", "BLOCKED") == if role >= 10 { "OK 0" } else { not_supervisor }
    expect send("eve", open_a) == if role >= 10 { "OK" } else { not_supervisor }

    add_card("OPEN S 9 Engine | *Borescope", :done)
    expect send("eve", "SIGN S 1 ANYWAY") == if level > 0 { "OK" } else { not_inspector }

    // Eve tries the card that's one level too high, and the highest that isn't.
    for needed in max(level, 1)..=min(level + 1, 9) {
      id = "C-{needed}"
      add_card("OPEN {id} {needed} Engine | *Borescope", :signed)
      reply = send("eve", "CLOSE {id}")
      if level == 0 {
        expect reply == not_inspector
      } else if level < needed {
        expect reply == "ERR low-authority the card requires level {needed}"
      } else {
        expect reply == "OK"
        expect send("sue", "CARD {id}").lines().last() is some(line)
          and line.starts_with("closed eve ")
          and line.ends_with("Z {level}")
      }
    }
  })
}

test "a name may have several tokens with the same role" {
  with_card_to_close(() => {
    load_roster("{roster_of(crew)}ida 2 {token_of("ida-too")}\n")
    sign_in("first", "ida")
    expect send("second", "LOGIN {token_of("ida-too")}") == "OK ida"
    send_all("second", ["CLOSE A"])
  })
}

// ## Keeping tokens secret

test "a token isn't repeated, logged or saved, wherever a tablet puts it" {
  token = token_of("sue")
  with_server(() => {
    since = checkpoint()
    add_card(open_a, :signed)
    var replies: List<Text> = [
      send("sue", "CARD A"),
      send("sue", "BLOCKED"),
      send("sue", "CARD {token}"),
      send("sue", "CLAIM A {token}"),
      send("sue", "RELEASE A 1 {token}"),
      send("sue", "RELEASE A 1 {token}!"),
      send("sue", "REJECT A {token} Loose"),
      send("sue", "REJECT A 1 {token}|"),
      send("sue", "REWORK {token}!"),
      send("sue", "CLOSE {token}!"),
      send("sue", "WITHDRAW {token}"),
      send("sue", "OPEN B {token} Title | Step"),
      send_last("ann", "LOGIN {token}"),
      send_last("bob", token),
      send_last("bare", token),
      send_last("mistyped", "LOGIN {token}x"),
      send_last("wordy", "LOGIN sue {token}"),
      send_last("long", "LOGIN {token.repeat(100)}"),
    ]

    set_disk_fault(:full)
    replies.push(send("ida", "CLOSE A"))
    set_disk_fault(:ok)
    load_roster(roster_of([("sue", 10)]))
    replies.push(send_last("tom", "CLOSE A"))
    send_sigterm()

    expect replies.all(reply => not reply.is_empty() and not reply.contains(secret))
    expect_no_token_in_log(since)
    expect count_writes_containing(secret) == 0

    // The same searches do find what should be there.
    expect since.places_reached("can't save a change") == [:log]
    expect count_writes_containing("Inspect") > 0
  })
}

test "the complaint about a bad roster doesn't show a token, even one in the wrong column" {
  token = token_of("eve")
  bad_line = each(
    "Eve 0 {token}",
    "eve 20 {token}",
    "ann 1 {token}",
    "eve {token}",
    "eve {token} 0",
    "eve 0 {token} extra",
    "eve 0 sha256:{token}",
    "eve 0 {token_of("ann")}",
    "{token}",
    "{token} 20 eve-with-a-long-name",
    "{token}= 0 eve-with-a-long-name",
    "{token} 0 eve-with-a-long-name\n{token} 1 another-long-name",
  )
  with_server(() => {
    since = checkpoint()
    load_roster("{roster_of(crew)}{bad_line}\n")
    expect since.was_logged("reload: failed")

    at_startup = run_command("--listen 127.0.0.1:8091 --roster roster --data other")
    expect at_startup.exit_code == 2
    expect not (at_startup.stdout + at_startup.stderr).contains(secret)
    expect_no_token_in_log(since)
  })
}

test "a roster line with its name and its token swapped doesn't let the name sign in" {
  with_server(() => {
    swapped = "1732cadbf4b849d137a352c5a80b7886 12 christina.lindqvist\n"
    load_roster(roster_of(crew) + swapped)
    expect send("stranger", "LOGIN christina.lindqvist") == bad_token
  })
}

// Returns the replies to signing in with each word, when the roster has just that line.
fn try_signing_in(line: Str, words: [Text]) -> List<Text> {
  load_roster("sue 10 {token_of("sue")}\n")
  load_roster("{line}\n")
  words.map(word => {
    reply = send("tablet", "LOGIN {word}")
    scenarios.close("tablet")
    reply
  })
}

test "only its hex token signs a person in, and only if their line's columns are in order" {
  token_size = each(8, 9, 12, 16, 32)  // in random bytes
  var rng = random.new(token_size)
  with_server(() => {
    since = checkpoint()
    for name_size in 1..=32 {
      name: Text = "m.d-anderson_2.night-shift-crew4".first_bytes(name_size)
      token = codec.hex(List.filled_by(token_size, _ => u8(rng.below(256))))
      role = rng.below(20)

      in_order = try_signing_in("{name} {role} {token}", [token, name])
      expect in_order[0] == "OK {name}" and in_order[1].starts_with("ERR bad-token ")
      for line in [
        "{token} {role} {name}",
        "{name} {token} {role}",
        "{token} {name} {role}",
        "{role} {name} {token}",
        "{role} {token} {name}",
      ] {
        for reply in try_signing_in(line, [token, name]) {
          expect reply.starts_with("ERR bad-token ")
        }
      }

      expect since.places_reached(token).is_empty() and not since.output().contains(token)
    }
  })
}

test "a name may be all hex digits if it's too short to be a token" {
  (name, token) = ("123456789abcdef", token_of("kim"))
  with_server(() => {
    expect try_signing_in("{name} 0 {token}", [token]) == ["OK {name}"]
  })
}

// ## Requests that are cut off

type Interruption = hangs_up | goes_silent | server_stops

// Sends the start of a line, and checks that it gets no reply, then or when the connection ends.
fn send_cut_off(connection: Str, part: Str, interruption: Interruption) {
  expect write_bytes(connection, part, 1s).bytes().is_empty()
  match interruption {
    :hangs_up => {}  // Reconnecting does that.
    :goes_silent => expect send_nothing_until_closed(connection) == ""
    :server_stops => {
      send_sigterm()
      expect send_nothing_until_closed(connection) == ""
      start([])
    }
  }

  reconnect_everyone()
  wait(1s)
}

fn send_nothing_until_closed(connection: Str) -> Text {
  reply = write_bytes(connection, "", 40s)
  expect reply.is_closed()
  reply.bytes().utf8_lossy()
}

test "a request that's cut off before its line end does nothing" {
  interruption = each(Interruption.all)
  with_server(() => {
    add_card("OPEN A 1 Title{" | Step".repeat(12)}")
    blocked = send("sue", "BLOCKED")

    // Each of these would be a valid request, if a line end came next.
    for part in ["CLAIM A 1", "CLAIM A 12", "CLAIM A 12\r", "OPEN B 1 Title | Step"] {
      send_cut_off("sue", part, interruption)
      expect send("sue", "BLOCKED") == blocked
    }
  })
}

test "a request that comes in two pieces runs as a whole" {
  with_server(() => {
    add_card("OPEN A 1 Title{" | Step".repeat(12)}")
    expect write_bytes("ann", "CLAIM A 2\nCLAIM A 1", 1s).bytes() == "OK\n"
    wait(10s)
    expect send("ann", "2\r") == "OK"
    expect send("bob", "STEPS A").lines().filter(line => line.contains("held"))
      == ["2 held ann Step", "12 held ann Step"]
  })
}

test "no part of a line that's too long is run" {
  with_server(() => {
    add_card(open_a)
    line = "CLAIM A 1{" ".repeat(128 << 10)}CLAIM A 2"
    expect send_last("ann", line) == "ERR too-long the line is too long"
    expect send("sue", "BLOCKED") == "OK 1\nA unclaimed:1 unclaimed:2"
  })
}

// ## Several tablets at once

test "when everyone claims a step at once, one gets it and the rest are told who" {
  with_server(() => {
    add_card(open_a)
    replies = simulate(only: [], () => tasks.map(crew, ((name, _)) => send(name, "CLAIM A 1")))
    (winner, _) = crew[replies.find("OK") else panic("nobody got the step")]
    expect replies.count(reply => reply == "ERR held {winner} holds the step") == crew.size - 1
  })
}

test "commands that wait for a slow disk are taken in the order that they arrived" {
  with_server(() => {
    add_card(open_a)
    set_disk_fault(:slow(1s))
    requests = [
      ("ann", "CLAIM A 1"),
      ("sue", "RELEASE A 1 ann"),
      ("bob", "CLAIM A 1"),
      ("lee", "CLAIM A 1"),
    ]
    replies = tasks.map_index(requests.size, turn => {
      wait(100ms * turn)
      send(requests[turn].0, requests[turn].1)
    })

    expect replies == ["OK", "OK", "OK", "ERR held bob holds the step"]
  })
}

const last_closer = "ERR last-closer only you could still close the card, so add ANYWAY to go ahead"

test "when the last two who could close a card sign at once, one is stopped" {
  with_server(() => {
    add_card(open_a, :done)
    requests = [("ida", "SIGN A 1"), ("tom", "SIGN A 2")]
    replies = simulate(only: [], () => tasks.map(requests, ((name, line)) => send(name, line)))
    expect replies.sorted() == [last_closer, "OK"]
  })
}

test "who else could close a card goes by the roster at the command's turn" {
  (both_closers, ida_alone) = (roster_of(crew), roster_of(crew_without(["tom"])))
  (on_arrival, at_turn, expected) = each(
    (both_closers, ida_alone, last_closer),
    (ida_alone, both_closers, "OK"),
    (ida_alone, roster_of(crew_without(["ida", "tom"])), "OK"),
    (roster_of([("ida", 1), ("sue", 10)]), ida_alone, last_closer),
    (ida_alone, "{both_closers}typo\n", last_closer),
  )
  with_server(() => {
    add_card(open_a)
    load_roster(on_arrival)
    reply = send_behind_slow_change("ida", "CLAIM A 1", () => load_roster(at_turn))
    expect reply == expected
  })
}

test "when two inspectors close a card at once, one signature is kept" {
  with_server(() => {
    add_card(open_a, :signed)
    inspectors = ["ida", "tom"]
    replies = simulate(only: [], () => tasks.map(inspectors, name => send(name, "CLOSE A")))
    winner = inspectors[replies.find("OK") else panic("nobody closed the card")]
    expect replies.has("ERR closed {winner} has closed the card")
    expect send("sue", "CARD A").contains("\nclosed {winner} ")
  })
}

// ## Saving and stopping

test "a card's id is used once, even after a power failure" {
  with_server(() => {
    add_card(open_a)
    cut_power()
    expect send("sue", open_a) == "ERR card-exists a card already has that id"
  })
}

test "a claim outlasts its connection and a power failure" {
  with_server(() => {
    add_card(open_a)
    expect send("ann", "CLAIM A 1") == "OK"
    reconnect_everyone()
    cut_power()
    expect send("bob", "CLAIM A 1") == "ERR held ann holds the step"
    expect send("ann", "DONE A 1") == "OK"
  })
}

test "a change that can't be saved isn't confirmed" {
  with_server(() => {
    set_disk_fault(:full)
    expect send("sue", open_a) == "ERR not-saved nothing was changed, so try again later"
    set_disk_fault(:ok)
    expect send("sue", open_a) == "OK"
  })
}

test "a change whose sync fails isn't called saved, or not saved" {
  with_server(() => {
    set_disk_fault(:error)
    expect send("sue", open_a)
      == "ERR unconfirmed the change may have been saved, so check the card"
  })
}

// This runs many times, each with a different fault inside `simulate`: a crash, a power loss, a
// full disk or a failed sync, at each write and sync in turn.
test "whatever fails, a confirmed closing is kept, and one that's called not saved isn't" {
  with_server(() => {
    add_card(open_a, :signed)
    before = send("sue", "CARD A").lines().map(line => Text(line))
    reply = simulate(() => send("ida", "CLOSE A"))
    cut_power()

    after = send("sue", "CARD A").lines().map(line => Text(line))
    is_closed = after.last()?.starts_with("closed ida ") == true
    expect after[1..before.size] == before[1..]
    expect send("sue", "BLOCKED")
      == if is_closed { "OK 0" } else { "OK 1\nA awaiting-second-inspector:2" }
    if reply == "OK" { expect is_closed }
    if reply.starts_with("ERR not-saved ") { expect not is_closed }
  })
}

test "a line that isn't a command closes the connection, and the lines after it aren't run" {
  with_server(() => {
    expect send_last("sue", "HELLO\n{open_a}") == "ERR unknown-command there is no such command"
    reconnect_everyone()
    expect send("sue", open_a) == "OK"
  })
}

test "a reply doesn't wait for the next request's turn at the disk" {
  with_server(() => {
    add_card(open_a)
    set_disk_fault(:slow(1s))
    expect send("ann", "CLAIM A 1\nDONE A 1") == "OK"
    expect write_bytes("ann", "", 10s).bytes() == "OK\n"
  })
}

test "a shutdown doesn't wait for an idle tablet" {
  with_server(() => {
    add_card(open_a)
    since = checkpoint()
    send_sigterm()
    expect since.exit_codes() == [0]
    expect checkpoint().at - since.at < 1000
  })
}

test "a shutdown waits for a change that has begun" {
  with_server(() => {
    set_disk_fault(:slow(1s))
    (reply, _) = tasks.all(
      () => send("sue", open_a),
      () => {
        wait(100ms)
        send_sigterm()
      },
    )
    expect reply == "OK"
  })
}

// ## Against the model

test "the whole server agrees with the model, through roster changes and power failures" {
  set_time_limit(120s)
  var today = Shift(each(0..6))
  with_server(shift.first_roles, () => {
    for _ in 0..150 {
      if today.one_in(25) {
        today.change_roster()
        load_roster_of(today.model)
      }

      if today.one_in(75) {
        today.spoil_roster()
        load_roster_of(today.model)
      }

      if today.one_in(50) { cut_power_keeping_roster(today.model) }
      today.compare_next(send)
    }

    cut_power_keeping_roster(today.model)
    for id in today.model.cards.keys() { shift.expect_listings(today.model, id, send) }
  })
}

fn load_roster_of(expected: Model) {
  load_roster(roster_of(expected.roles.map((name, role) => (name, role))))
  if expected.is_roster_bad { load_roster("{roster_of(shift.first_roles)}typo\n") }
}

// Those who are off the roster are put back just long enough to sign in.
fn cut_power_keeping_roster(expected: Model) {
  scenarios.write_file("roster", roster_of(shift.first_roles))
  cut_power()
  load_roster_of(expected)
}

// A card's whole life, which has every command.
const life: List<Request> = [
  Request { by: "sue", card: "AD-1", act: :open(Plan { level: 2, stamps: [true] }) },
  Request { by: "bob", card: "AD-1", act: :work(:hold, 1) },
  Request { by: "bob", card: "AD-1", act: :work(:release, 1) },
  Request { by: "ann", card: "AD-1", act: :work(:hold, 1) },
  Request { by: "ann", card: "AD-1", act: :work(:done, 1) },
  Request { by: "lee", card: "AD-1", act: :work(:sign, 1) },
  Request { by: "ida", card: "AD-1", act: :work(:reject, 1), last_word: "Bolt loose" },
  Request { by: "bob", card: "AD-1", act: :work(:hold, 1) },
  Request { by: "bob", card: "AD-1", act: :work(:done, 1) },
  Request { by: "lee", card: "AD-1", act: :work(:sign, 1) },
  Request { by: "ida", card: "AD-1", act: :work(:close, 1) },
  Request {
    by: "sue",
    card: "AD-1a",
    act: :open(Plan { level: 3, stamps: [false], corrects: "AD-1" }),
  },
  Request {
    by: "sue",
    card: "AD-1b",
    act: :open(Plan { level: 1, stamps: [true], corrects: "AD-1" }),
  },
  Request { by: "sue", card: "AD-1b", act: :withdraw },
]

fn run_in_both(edit expected: Model, request: Request) {
  expect expected.run(request) == ["OK"] and send(request.by, request.line()) == "OK"
}

fn is_as_listed_in(expected: Model) -> Bool {
  ["AD-1", "AD-1a", "AD-1b"].all(id => {
    expected.listings(id).all(((query, reply)) => model.without_times(send("sue", query)) == reply)
  })
}

// Tries each kind of fault at each write and sync of one request in the card's life.
fn try_with_faults(turn: Size) {
  cuts_power_at_once = each(true, false)
  with_server(() => {
    var expected = Model(crew)
    for request in life[..turn] { run_in_both(edit expected, request) }

    request = life[turn]
    reply = simulate(() => send(request.by, request.line()))
    if cuts_power_at_once { cut_power() } else { reconnect_everyone() }

    // The change is there in full or not at all, and the reply didn't mislead.
    was_lost = is_as_listed_in(expected)
    if reply == "OK" { expect not was_lost }
    if reply.starts_with("ERR not-saved ") { expect was_lost }
    expect reply is "OK" | "" or reply.words().get(1) is some("not-saved" | "unconfirmed")
    if was_lost { run_in_both(edit expected, request) } else { _ = expected.run(request) }
    expect is_as_listed_in(expected)

    // What's been shown is kept, and so is the work that builds on it.
    for later in life[turn + 1..] { run_in_both(edit expected, later) }
    cut_power()
    expect is_as_listed_in(expected)
  })
}

test "whatever fails, OPEN is saved in full or not at all" { try_with_faults(0) }
test "whatever fails, CLAIM is saved in full or not at all" { try_with_faults(1) }
test "whatever fails, RELEASE is saved in full or not at all" { try_with_faults(2) }
test "whatever fails, DONE is saved in full or not at all" { try_with_faults(4) }
test "whatever fails, SIGN is saved in full or not at all" { try_with_faults(5) }
test "whatever fails, REJECT is saved in full or not at all" { try_with_faults(6) }
test "whatever fails, CLOSE is saved in full or not at all" { try_with_faults(10) }
test "whatever fails, CORRECT is saved in full or not at all" { try_with_faults(11) }
test "whatever fails, WITHDRAW is saved in full or not at all" { try_with_faults(13) }
