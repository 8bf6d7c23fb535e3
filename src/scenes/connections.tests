// How a connection's lines become requests, and the order in which those are taken.
import tasks
import server/scenarios { send_sigterm, set_disk_fault, start, wait, write_bytes }
import ./server {
  add_card, open_a, reconnect_everyone, send, send_last, with_card_to_close, with_server,
}

with scenarios

// ## Lines that are cut off, or aren't requests

type Interruption = hangs_up | goes_silent | server_stops

// Sends the start of a line, and checks that it gets no reply, then or when the connection ends.
fn send_cut_off(connection: Str, part: Str, interruption: Interruption) {
  expect write_bytes(connection, part, 1s).bytes().is_empty()
  match interruption {
    :hangs_up => {}  // Reconnecting does that.
    :goes_silent => expect send_nothing_until_closed(connection) == ""
    :server_stops => {
      send_sigterm()
      expect send_nothing_until_closed(connection) == ""
      start([])
    }
  }

  reconnect_everyone()
  wait(1s)
}

fn send_nothing_until_closed(connection: Str) -> Text {
  reply = write_bytes(connection, "", 40s)
  expect reply.is_closed()
  reply.bytes().utf8_lossy()
}

test "a request that's cut off before its line end does nothing" {
  interruption = each(Interruption.all)
  with_server(() => {
    add_card("OPEN A 1 Title{" | Step".repeat(12)}")
    blocked = send("sue", "BLOCKED")

    // Each of these would be a valid request, if a line end came next.
    for part in ["CLAIM A 1", "CLAIM A 12", "CLAIM A 12\r", "OPEN B 1 Title | Step"] {
      send_cut_off("sue", part, interruption)
      expect send("sue", "BLOCKED") == blocked
    }
  })
}

test "a request that comes in two pieces runs as a whole" {
  with_server(() => {
    add_card("OPEN A 1 Title{" | Step".repeat(12)}")
    expect write_bytes("ann", "CLAIM A 2\nCLAIM A 1", 1s).bytes() == "OK\n"
    wait(10s)
    expect send("ann", "2\r") == "OK"
    expect send("bob", "STEPS A").lines().filter(line => line.contains("held"))
      == ["2 held ann Step", "12 held ann Step"]
  })
}

test "no part of a line that's too long is run" {
  with_server(() => {
    add_card(open_a)
    line = "CLAIM A 1{" ".repeat(128 << 10)}CLAIM A 2"
    expect send_last("ann", line) == "ERR too-long the line is too long"
    expect send("sue", "BLOCKED") == "OK 1\nA unclaimed:1 unclaimed:2"
  })
}

test "a line that isn't a command closes the connection, and the lines after it aren't run" {
  with_server(() => {
    expect send_last("sue", "HELLO\n{open_a}") == "ERR unknown-command there is no such command"
    reconnect_everyone()
    expect send("sue", open_a) == "OK"
  })
}

test "an empty line isn't a command either" {
  with_card_to_close(() => {
    expect send_last("ann", "\nCLAIM B 1") == "ERR unknown-command there is no such command"
    expect send("sue", "STEPS B") == "OK 1\n1 free - *Lubricate"
  })
}

// ## Taking turns

test "commands that wait for a slow disk are taken in the order that they arrived" {
  with_server(() => {
    add_card(open_a)
    set_disk_fault(:slow(1s))
    requests = [
      ("ann", "CLAIM A 1"),
      ("sue", "RELEASE A 1 ann"),
      ("bob", "CLAIM A 1"),
      ("lee", "CLAIM A 1"),
    ]
    replies = tasks.map_index(requests.size, turn => {
      wait(100ms * turn)
      send(requests[turn].0, requests[turn].1)
    })

    expect replies == ["OK", "OK", "OK", "ERR held bob holds the step"]
  })
}

test "a reply doesn't wait for the next request's turn at the disk" {
  with_server(() => {
    add_card(open_a)
    set_disk_fault(:slow(1s))
    expect send("ann", "CLAIM A 1\nDONE A 1") == "OK"
    expect write_bytes("ann", "", 10s).bytes() == "OK\n"
  })
}
