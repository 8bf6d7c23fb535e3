// Sending work back with REJECT.
import server/scenarios { wait }
import ./server {
  add_card, bad_roster, code_for, codes_at_once, crew, crew_without, cut_power, do_step,
  load_roster, open_a, record_has, roster_of, send, send_all, with_server,
}

with scenarios

test "a rejected step goes back to the floor, and is listed until it's signed again" {
  with_server(() => {
    add_card(open_a, :done)
    send_all("lee", ["REJECT A 1 Bolt loose"])
    expect code_for("lee", "REJECT A 1 Bolt loose") == "not-done"
    expect code_for("lee", "SIGN A 1") == "not-done"
    expect code_for("ann", "DONE A 1") == "not-claimed"

    send_all("bob", ["CLAIM A 1", "RELEASE A 1"])
    expect send("bob", "STEPS A") == "OK 1\n1 rejected lee *Inspect | Bolt loose"
    expect send("sue", "BLOCKED") == "OK 1\nA rejected:1:lee"
    expect send("ann", "REWORK") == "OK 1\nA rejected:1:lee"

    send_all("bob", ["CLAIM A 1"])
    expect send("bob", "STEPS A") == "OK 1\n1 held bob *Inspect | Bolt loose"
    expect send("ann", "REWORK") == "OK 1\nA held:1:bob"

    send_all("bob", ["DONE A 1"])
    send_all("lee", ["SIGN A 1"])
    expect send("ann", "REWORK") == "OK 0"
    send_all("ida", ["CLOSE A"])
  })
}

test "the second inspector sends back a step with no star, and closes once it has a stamp" {
  with_server(() => {
    add_card(open_a, :done)
    load_roster(roster_of(crew_without(["tom"])))
    send_all("ida", ["REJECT A 2 Panel gap"])
    expect send("sue", "BLOCKED") == "OK 1\nA unsigned:1 rejected:2:ida"
    expect send("ann", "REWORK") == "OK 1\nA rejected:2:ida"

    send_all("lee", ["SIGN A 1"])
    do_step("bob", "A", 2)
    expect send("bob", "STEPS A") == "OK 1\n2 done bob *Refit | Panel gap"
    expect send("ann", "REWORK") == "OK 1\nA unsigned:2"
    expect code_for("ida", "CLOSE A") == "incomplete"
    expect code_for("ida", "SIGN A 2") == "last-closer"

    send_all("lee", ["SIGN A 2"])
    send_all("ida", ["CLOSE A"])
    expect record_has(["step 2 Refit"])
  })
}

test "a void stamp stays on record with its time, even after a power failure" {
  with_server(() => {
    add_card(open_a, :signed)
    [.., done, signed, _, _, _] =
      send("sue", "CARD A").lines().map(line => Text(line)) else panic("the record is too short")

    wait(1m)
    expect code_for("kim", "REJECT A 1 No lockwire") == "low-authority"
    send_all("ida", ["REJECT A 1 No lockwire"])
    do_step("bob", "A", 1)
    send_all("kim", ["SIGN A 1"])

    cut_power()
    expect record_has([
      "step 1 *Inspect",
      "workers 1 ann bob",
      "was-done 1 ann",
      "was-signed 1 lee",
      "rejected 1 ida No lockwire",
      "done 1 bob",
      "signed 1 kim",
    ])
    expect send("sue", "CARD A").contains("\nwas-{done}\nwas-{signed}\n")
    send_all("ida", ["CLOSE A"])
    expect code_for("ida", "REJECT A 1 Too late") == "closed"
  })
}

test "an inspector whose stamp is void isn't counted as one who could close the card" {
  with_server(() => {
    add_card(open_a, :done)
    send_all("tom", ["SIGN A 1", "REJECT A 1 Stamped the wrong step"])
    do_step("ann", "A", 1)
    expect code_for("ida", "SIGN A 1") == "last-closer"
    send_all("lee", ["SIGN A 1"])
    expect code_for("tom", "CLOSE A") == "same-inspector"

    load_roster(roster_of(crew_without(["ida"])))
    expect send("sue", "BLOCKED") == "OK 1\nA nobody-can-close:2"
  })
}

test "an inspector who redoes a step can reject it again, but can no longer sign it" {
  with_server(() => {
    add_card(open_a, :done)
    send_all("lee", ["SIGN A 1", "REJECT A 1 Loose"])
    do_step("lee", "A", 1)
    send_all("lee", ["REJECT A 1 Still loose"])
    do_step("bob", "A", 1)
    expect code_for("lee", "SIGN A 1") == "own-work"
    expect send("bob", "STEPS A") == "OK 1\n1 done bob *Inspect | Still loose"
    expect record_has([
      "workers 1 ann lee bob",
      "was-done 1 ann",
      "was-signed 1 lee",
      "rejected 1 lee Loose",
      "was-done 1 lee",
      "rejected 1 lee Still loose",
      "done 1 bob",
    ])
  })
}

test "a rejection takes an inspector, a step and a reason, but not a good roster" {
  with_server(() => {
    add_card(open_a, :done)
    for name in ["ann", "sue"] { expect code_for(name, "REJECT A 1 Loose") == "not-inspector" }
    for ending in ["", " a|b", " {"x".repeat(251)}"] {
      expect code_for("lee", "REJECT A 1{ending}") == "malformed"
    }

    expect code_for("lee", "REJECT A 3 Loose") == "no-step"

    load_roster("{roster_of(crew)}typo\n")
    send_all("lee", ["REJECT A 1 Loose"])
    do_step("bob", "A", 1)
    expect send("lee", "SIGN A 1") == bad_roster
  })
}

test "when a closing and a rejection come at once, just one of them is accepted" {
  with_server(() => {
    add_card(open_a, :signed)
    codes = codes_at_once([("ida", "CLOSE A"), ("kim", "REJECT A 2 Panel gap")])
    expect codes == ["OK", "closed"] or codes == ["incomplete", "OK"]
  })
}
