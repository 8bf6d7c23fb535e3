// Which refusal is given when several apply. The model accepts any of them, so it can't tell.
import server/scenarios
import ./server {
  add_card, code_for, crew, do_step, load_roster, roster_of, send_all, with_card_to_close,
}

with scenarios

test "a closing is refused for who sent it, before it's refused for what's left to do" {
  with_card_to_close(() => {
    add_card("OPEN C 2 Rib | *Measure | *Refit")
    do_step("tom", "C", 1)
    send_all("lee", ["SIGN C 1"])
    do_step("ann", "C", 2)
    send_all("tom", ["SIGN C 2", "REJECT C 2 Loose"])

    expect code_for("ann", "CLOSE C") == "not-inspector"
    expect code_for("lee", "CLOSE C") == "low-authority"
    expect code_for("tom", "CLOSE C") == "own-work"
    expect code_for("ida", "CLOSE C") == "incomplete"
  })
}

test "each command has its own order for refusals about the card and about the sender" {
  with_card_to_close(() => {
    send_all("ida", ["CLOSE A"])
    expect code_for("ann", "WITHDRAW Z") == "no-card"
    expect code_for("ann", "WITHDRAW A") == "not-supervisor"
    expect code_for("ann", "OPEN A 1 T | S") == "not-supervisor"
    expect code_for("ann", "SIGN A 9") == "closed"
    expect code_for("sue", "CORRECT Z B 1 T | S") == "card-exists"
  })
}

test "bad-roster comes after malformed, and before any refusal by the rules" {
  with_card_to_close(() => {
    load_roster("{roster_of(crew)}typo\n")
    expect code_for("ann", "SIGN Z 1") == "bad-roster"
    expect code_for("ann", "WITHDRAW Z") == "bad-roster"
    expect code_for("ann", "SIGN A x") == "malformed"
  })
}
