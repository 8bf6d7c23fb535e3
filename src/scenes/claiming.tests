// Claiming and releasing a step.
import tasks
import server/scenarios
import ./server {
  add_card, crew, cut_power, load_roster, open_a, reconnect_everyone, roster_of, send, send_all,
  with_server,
}

with scenarios

test "a release has to name the step's holder, who needn't still be on the roster" {
  with_server(() => {
    add_card(open_a)
    send_all("ann", ["CLAIM A 1"])
    expect send("bob", "RELEASE A 1 ann") == "ERR held ann holds the step"
    expect send("ann", "RELEASE A 1 bob") == "ERR held ann holds the step"
    expect send("ann", "RELEASE A 1 Ann").starts_with("ERR malformed ")
    send_all("ann", ["RELEASE A 1 ann", "CLAIM A 1"])

    load_roster(roster_of([("sue", 10)]))
    send_all("sue", ["RELEASE A 1 ann"])
  })
}

test "when everyone claims a step at once, one gets it and the rest are told who" {
  with_server(() => {
    add_card(open_a)
    replies = simulate(only: [], () => tasks.map(crew, ((name, _)) => send(name, "CLAIM A 1")))
    (winner, _) = crew[replies.find("OK") else panic("nobody got the step")]
    expect replies.count(reply => reply == "ERR held {winner} holds the step") == crew.size - 1
  })
}

test "a claim outlasts its connection and a power failure" {
  with_server(() => {
    add_card(open_a)
    expect send("ann", "CLAIM A 1") == "OK"
    reconnect_everyone()
    cut_power()
    expect send("bob", "CLAIM A 1") == "ERR held ann holds the step"
    expect send("ann", "DONE A 1") == "OK"
  })
}
