// These tests run the real main on a simulated network, disk and clock.
import server/scenarios { checkpoint, power_loss, send_sigterm, set_disk_fault, start, write_bytes }

with scenarios

fn with_server(scenario: fn()) {
  scenarios.run(main, settings: ["--listen", "127.0.0.1:8090"], scenario)
}

// Sends a request on the named connection, which stays open. Returns the reply, which is empty if
// there wasn't one.
fn send(connection: Str, request: Str) -> Text {
  write_bytes(connection, "{request}\n", 10s).bytes().utf8_lossy().trim_end()
}

const open_spar = "OPEN AD-1 2 Wing spar | Remove panel | *Inspect spar"

test "a card's id is used once, even after a power failure" {
  with_server(() => {
    expect send("before", open_spar) == "OK"
    power_loss()
    start([])
    expect send("after", open_spar) == "ERR card-exists a card already has that id"
  })
}

test "a change that can't be saved isn't confirmed" {
  with_server(() => {
    set_disk_fault(:full)
    expect send("sue", open_spar) == "ERR not-saved nothing was changed, so try again later"
    set_disk_fault(:ok)
    expect send("sue", open_spar) == "OK"
  })
}

test "a line that isn't a command closes the connection, and the lines after it aren't run" {
  with_server(() => {
    reply = write_bytes("stranger", "HELLO\n{open_spar}\n", 1s)
    expect reply.bytes() == "ERR unknown-command there is no such command\n"
    expect reply.is_closed()
    expect send("sue", open_spar) == "OK"
  })
}

test "a shutdown doesn't wait for an idle tablet" {
  with_server(() => {
    expect send("sue", open_spar) == "OK"
    since = checkpoint()
    send_sigterm()
    expect since.exit_codes() == [0]
    expect checkpoint().at - since.at < 1000
  })
}
