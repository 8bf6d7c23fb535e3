// Taking a card away with WITHDRAW.
import tasks
import server/scenarios { set_disk_fault, wait }
import ../model
import ./server {
  add_card, code_for, codes_at_once, cut_power, do_step, not_supervisor, open_a, open_b, record_has,
  send, send_all, sign_in, with_server,
}

with scenarios

const only_b = "OK 1\nB unclaimed:1"

test "any supervisor may withdraw a card, and it's then as if it had never been opened" {
  with_server(() => {
    add_card(open_a)
    add_card(open_b)
    send_all("tom", ["WITHDRAW A"])
    expect send("sue", "BLOCKED") == only_b and send("sue", "BLOCKED A") == only_b
    expect code_for("tom", "WITHDRAW A") == "no-card"
    for request in ["STEPS A", "CARD A", "CLAIM A 1"] {
      expect code_for("ann", request) == "no-card"
    }
  })
}

test "a withdrawn card's id can be used for the right card" {
  with_server(() => {
    add_card(open_a)
    add_card(open_b)
    send_all("sue", ["WITHDRAW A"])
    send_all("tom", ["OPEN A 1 Rib | *Measure"])
    expect model.without_times(send("ann", "CARD A"))
      == "OK 4\ntitle Rib\nlevel 1\nopened tom\nstep 1 *Measure"
    do_step("ann", "A", 1)
    send_all("lee", ["SIGN A 1"])
    send_all("ida", ["CLOSE A"])
  })
}

test "a withdrawal takes a supervisor, and exactly one card's id" {
  with_server(() => {
    add_card(open_a)
    add_card(open_b)
    for name in ["ann", "ida"] { expect send(name, "WITHDRAW A") == not_supervisor }
    expect code_for("sue", "WITHDRAW a") == "no-card"
    for request in ["WITHDRAW", "WITHDRAW A B"] { expect code_for("sue", request) == "malformed" }
    expect send("sue", "BLOCKED") == "OK 2\nA unclaimed:1 unclaimed:2\nB unclaimed:1"
  })
}

test "a closed card can't be withdrawn, but its correction can" {
  correct = "CORRECT B B2 1 Wrong grease | *Redo"
  with_server(() => {
    add_card(open_b, :closed)
    record = send("sue", "CARD B")
    expect code_for("sue", "WITHDRAW B") == "closed"
    send_all("sue", [correct, "WITHDRAW B2"])
    expect send("sue", "CARD B") == record

    send_all("sue", [correct])
    expect send("sue", "CARD B").lines()[1..] == record.lines()[1..] + ["corrected-by B2"]
  })
}

test "a withdrawn card stays so after a power failure" {
  with_server(() => {
    add_card(open_a)
    add_card(open_b)
    send_all("sue", ["WITHDRAW A"])
    cut_power()
    expect code_for("sue", "CARD A") == "no-card" and send("sue", "BLOCKED") == only_b
  })
}

test "when two supervisors withdraw a card at once, the second finds no card" {
  with_server(() => {
    add_card(open_a)
    add_card(open_b)
    expect codes_at_once([("sue", "WITHDRAW A"), ("tom", "WITHDRAW A")]).sorted()
      == ["OK", "no-card"]
  })
}

test "when a withdrawal and a claim come at once, just one of them is accepted" {
  with_server(() => {
    add_card(open_a)
    add_card(open_b)
    codes = codes_at_once([("sue", "WITHDRAW A"), ("ann", "CLAIM A 1")])
    expect codes == ["OK", "no-card"] or codes == ["held", "OK"]
  })
}

test "work that's recorded while a withdrawal waits its turn is kept" {
  with_server(() => {
    add_card(open_a)
    add_card(open_b)
    set_disk_fault(:slow(1s))
    requests = [("tom", "CLAIM A 1"), ("tom-again", "DONE A 1"), ("sue", "WITHDRAW A")]
    sign_in("tom-again", "tom")
    codes = tasks.map_index(requests.size, turn => {
      wait(100ms * turn)
      code_for(requests[turn].0, requests[turn].1)
    })

    expect codes == ["OK", "OK", "has-work"] and record_has(["done 1 tom"])
  })
}
