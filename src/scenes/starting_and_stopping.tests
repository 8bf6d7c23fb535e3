// Starting and stopping the server.
import tasks
import server/scenarios { checkpoint, run_command, send_sigterm, set_disk_fault, wait }
import ./server { add_card, open_a, send, send_all, with_card_to_close, with_server }

with scenarios

test "a second server won't start on cards that are in use, or that should be there and aren't" {
  flags = "--listen 127.0.0.1:8091 --roster roster"
  with_card_to_close(() => {
    expect run_command("{flags} --data data").exit_code == 3
    expect run_command("DATA_THERE=1 {flags} --data missing").exit_code == 2
    send_all("ida", ["CLOSE A"])
  })
}

test "a shutdown doesn't wait for an idle tablet" {
  with_server(() => {
    add_card(open_a)
    since = checkpoint()
    send_sigterm()
    expect since.exit_codes() == [0]
    expect checkpoint().at - since.at < 1000
  })
}

test "a shutdown waits for a change that has begun" {
  with_server(() => {
    set_disk_fault(:slow(1s))
    (reply, _) = tasks.all(
      () => send("sue", open_a),
      () => {
        wait(100ms)
        send_sigterm()
      },
    )
    expect reply == "OK"
  })
}
