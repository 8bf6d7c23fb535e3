// What's kept when the disk, the server or the power fails.
import server/scenarios { set_disk_fault }
import ../model { Model, Plan, Request }
import ./server { add_card, crew, cut_power, open_a, reconnect_everyone, send, with_server }

with scenarios

test "a card's id is used once, even after a power failure" {
  with_server(() => {
    add_card(open_a)
    cut_power()
    expect send("sue", open_a) == "ERR card-exists a card already has that id"
  })
}

test "a change that can't be saved isn't confirmed" {
  with_server(() => {
    set_disk_fault(:full)
    expect send("sue", open_a) == "ERR not-saved nothing was changed, so try again later"
    set_disk_fault(:ok)
    expect send("sue", open_a) == "OK"
  })
}

test "a change whose sync fails isn't called saved, or not saved" {
  with_server(() => {
    set_disk_fault(:error)
    expect send("sue", open_a)
      == "ERR unconfirmed the change may have been saved, so check the card"
  })
}

// This runs many times, each with a different fault inside `simulate`: a crash, a power loss, a
// full disk or a failed sync, at each write and sync in turn.
test "whatever fails, a confirmed closing is kept, and one that's called not saved isn't" {
  with_server(() => {
    add_card(open_a, :signed)
    before = send("sue", "CARD A").lines().map(line => Text(line))
    reply = simulate(() => send("ida", "CLOSE A"))
    cut_power()

    after = send("sue", "CARD A").lines().map(line => Text(line))
    is_closed = after.last()?.starts_with("closed ida ") == true
    expect after[1..before.size] == before[1..]
    expect send("sue", "BLOCKED")
      == if is_closed { "OK 0" } else { "OK 1\nA awaiting-second-inspector:2" }
    if reply == "OK" { expect is_closed }
    if reply.starts_with("ERR not-saved ") { expect not is_closed }
  })
}

// ## Each command, with a fault at each write

// A card's whole life, which has every command.
const life: List<Request> = [
  Request { by: "sue", card: "AD-1", act: :open(Plan { level: 2, stamps: [true] }) },
  Request { by: "bob", card: "AD-1", act: :work(:hold, 1) },
  Request { by: "bob", card: "AD-1", act: :work(:release, 1) },
  Request { by: "ann", card: "AD-1", act: :work(:hold, 1) },
  Request { by: "ann", card: "AD-1", act: :work(:done, 1) },
  Request { by: "lee", card: "AD-1", act: :work(:sign, 1) },
  Request { by: "ida", card: "AD-1", act: :work(:reject, 1), last_word: "Bolt loose" },
  Request { by: "bob", card: "AD-1", act: :work(:hold, 1) },
  Request { by: "bob", card: "AD-1", act: :work(:done, 1) },
  Request { by: "lee", card: "AD-1", act: :work(:sign, 1) },
  Request { by: "ida", card: "AD-1", act: :work(:close, 1) },
  Request {
    by: "sue",
    card: "AD-1a",
    act: :open(Plan { level: 3, stamps: [false], corrects: "AD-1" }),
  },
  Request {
    by: "sue",
    card: "AD-1b",
    act: :open(Plan { level: 1, stamps: [true], corrects: "AD-1" }),
  },
  Request { by: "sue", card: "AD-1b", act: :withdraw },
]

fn run_in_both(edit expected: Model, request: Request) {
  expect expected.run(request) == ["OK"] and send(request.by, request.line()) == "OK"
}

fn is_as_listed_in(expected: Model) -> Bool {
  ["AD-1", "AD-1a", "AD-1b"].all(id => {
    expected.listings(id).all(((query, reply)) => model.without_times(send("sue", query)) == reply)
  })
}

// Tries each kind of fault at each write and sync of the first such command in the card's life.
fn try_with_faults(command: Str) {
  turn = life.find_where(request => request.line().starts_with("{command} "))
    else panic("the card's life has no {command}")
  cuts_power_at_once = each(true, false)
  with_server(() => {
    var expected = Model(crew)
    for request in life[..turn] { run_in_both(edit expected, request) }

    request = life[turn]
    reply = simulate(() => send(request.by, request.line()))
    if cuts_power_at_once { cut_power() } else { reconnect_everyone() }

    // The change is there in full or not at all, and the reply didn't mislead.
    was_lost = is_as_listed_in(expected)
    if reply == "OK" { expect not was_lost }
    if reply.starts_with("ERR not-saved ") { expect was_lost }
    expect reply is "OK" | "" or reply.words().get(1) is some("not-saved" | "unconfirmed")
    if was_lost { run_in_both(edit expected, request) } else { _ = expected.run(request) }
    expect is_as_listed_in(expected)

    // What's been shown is kept, and so is the work that builds on it.
    for later in life[turn + 1..] { run_in_both(edit expected, later) }
    cut_power()
    expect is_as_listed_in(expected)
  })
}

test "whatever fails, OPEN is saved in full or not at all" { try_with_faults("OPEN") }
test "whatever fails, CLAIM is saved in full or not at all" { try_with_faults("CLAIM") }
test "whatever fails, RELEASE is saved in full or not at all" { try_with_faults("RELEASE") }
test "whatever fails, DONE is saved in full or not at all" { try_with_faults("DONE") }
test "whatever fails, SIGN is saved in full or not at all" { try_with_faults("SIGN") }
test "whatever fails, REJECT is saved in full or not at all" { try_with_faults("REJECT") }
test "whatever fails, CLOSE is saved in full or not at all" { try_with_faults("CLOSE") }
test "whatever fails, CORRECT is saved in full or not at all" { try_with_faults("CORRECT") }
test "whatever fails, WITHDRAW is saved in full or not at all" { try_with_faults("WITHDRAW") }
