// Starting and stopping the server.
import tasks
import server/scenarios { checkpoint, send_sigterm, set_disk_fault, wait }
import ./server { add_card, open_a, send, with_server }

with scenarios

test "a shutdown doesn't wait for an idle tablet" {
  with_server(() => {
    add_card(open_a)
    since = checkpoint()
    send_sigterm()
    expect since.exit_codes() == [0]
    expect checkpoint().at - since.at < 1000
  })
}

test "a shutdown waits for a change that has begun" {
  with_server(() => {
    set_disk_fault(:slow(1s))
    (reply, _) = tasks.all(
      () => send("sue", open_a),
      () => {
        wait(100ms)
        send_sigterm()
      },
    )
    expect reply == "OK"
  })
}
