// Closing a card, and keeping somebody who could.
import tasks
import server/scenarios
import ./server {
  add_card, crew, crew_without, load_roster, open_a, roster_of, send, send_behind_slow_change,
  with_server,
}

with scenarios

test "a card that nobody could close closes once an inspector's authority is raised" {
  with_server(() => {
    add_card("OPEN B 4 Engine | *Borescope", :signed)
    expect send("sue", "BLOCKED") == "OK 1\nB nobody-can-close:4"

    load_roster(roster_of([("ida", 4), ("sue", 10)]))
    expect send("sue", "BLOCKED") == "OK 1\nB awaiting-second-inspector:4"
    expect send("ida", "CLOSE B") == "OK"
  })
}

test "when two inspectors close a card at once, one signature is kept" {
  with_server(() => {
    add_card(open_a, :signed)
    inspectors = ["ida", "tom"]
    replies = simulate(only: [], () => tasks.map(inspectors, name => send(name, "CLOSE A")))
    winner = inspectors[replies.find("OK") else panic("nobody closed the card")]
    expect replies.has("ERR closed {winner} has closed the card")
    expect send("sue", "CARD A").contains("\nclosed {winner} ")
  })
}

const last_closer = "ERR last-closer only you could still close the card, so add ANYWAY to go ahead"

test "when the last two who could close a card sign at once, one is stopped" {
  with_server(() => {
    add_card(open_a, :done)
    requests = [("ida", "SIGN A 1"), ("tom", "SIGN A 2")]
    replies = simulate(only: [], () => tasks.map(requests, ((name, line)) => send(name, line)))
    expect replies.sorted() == [last_closer, "OK"]
  })
}

test "who else could close a card goes by the roster at the command's turn" {
  (both_closers, ida_alone) = (roster_of(crew), roster_of(crew_without(["tom"])))
  (on_arrival, at_turn, expected) = each(
    (both_closers, ida_alone, last_closer),
    (ida_alone, both_closers, "OK"),
    (ida_alone, roster_of(crew_without(["ida", "tom"])), "OK"),
    (roster_of([("ida", 1), ("sue", 10)]), ida_alone, last_closer),
    (ida_alone, "{both_closers}typo\n", last_closer),
  )
  with_server(() => {
    add_card(open_a)
    load_roster(on_arrival)
    reply = send_behind_slow_change("ida", "CLAIM A 1", () => load_roster(at_turn))
    expect reply == expected
  })
}
