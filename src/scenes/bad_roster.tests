// Which rosters are bad, and what the server does until they're mended.
import server/scenarios { checkpoint, reload_config, run_command, wait }
import ./server {
  add_card, bad_roster, bad_token, crew, crew_without, do_step, expect_no_token_in_log, load_roster,
  open_a, open_b, roster_of, send, send_all, send_behind_slow_change, send_last, sign_in, token_of,
  with_card_to_close, with_server,
}

with scenarios

// ## Bad lines

test "a roster that's unclear about who is who is never used" {
  bad_line = each(
    "Ida 2 a-token-of-16-bytes\n",
    "ida 3 a-token-of-16-bytes\n",
    "eve 20 a-token-of-16-bytes\n",
  )
  with_server(() => {
    load_roster(roster_of(crew) + bad_line)
    expect send_last("eve", "LOGIN a-token-of-16-bytes") == bad_token
    expect send("sue", open_a) == "OK"
    at_startup = run_command("--listen 127.0.0.1:8091 --roster roster --data other")
    expect at_startup.exit_code == 2
    expect at_startup.stderr.contains(bad_line.cut(' ').0)  // It says whose line to mend.
  })
}

test "a line with an unknown role is bad, even if its name is on a good line too" {
  (role, comes_first) = (each(20, 99), each(true, false))
  (good, line) = (roster_of(crew), "ida {role} {token_of("ida-too")}\n")
  with_card_to_close(() => {
    since = checkpoint()
    load_roster(if comes_first { line + good } else { good + line })
    expect send_last("second", "LOGIN {token_of("ida-too")}") == bad_token
    expect send("ida", "CLOSE A") == bad_roster
    expect since.was_logged(`"ida" has an unknown role`)
    expect_no_token_in_log(since)
    expect run_command("--listen 127.0.0.1:8091 --roster roster --data other").exit_code == 2
  })
}

// ## While the roster is bad

test "an inspector who was removed can't close a card, even if the same edit has a typo" {
  with_server(() => {
    add_card(open_a, :signed)
    load_roster(roster_of(crew_without(["ida"])).replace("bob 0", "bob O"))
    expect send("ida", "CLOSE A") == bad_roster
    record = send("ida", "CARD A")
    expect record.starts_with("OK ") and not record.contains("\nclosed ")

    load_roster(roster_of(crew_without(["ida"])))
    expect send_last("ida", "CLOSE A") == bad_token
  })
}

test "a supervisor who was removed can't withdraw a card, even if the same edit has a typo" {
  without_tom = roster_of(crew_without(["tom"]))
  with_card_to_close(() => {
    load_roster("{without_tom}typo\n")
    for name in ["tom", "sue"] { expect send(name, "WITHDRAW B") == bad_roster }
    expect send("ann", "STEPS B") == "OK 1\n1 free - *Lubricate"
    send_all("ida", ["REJECT A 1 Crack missed"])

    load_roster(without_tom)
    expect send_last("tom", "WITHDRAW B") == bad_token
    send_all("sue", ["WITHDRAW B"])
  })
}

test "the log reports a bad roster when it's found, and again at each SIGHUP" {
  with_card_to_close(() => {
    since = checkpoint()
    scenarios.write_file("roster", "{roster_of(crew)}typo\n")
    wait(30s)
    expect since.log_lines().count(line => line.contains("reload: failed")) == 1
    reload_config([])
    expect since.log_lines().count(line => line.contains("reload: failed")) == 2
  })
}

test "while the roster is missing, mechanics sign in and work, and nothing is signed" {
  with_server(() => {
    add_card(open_a)
    do_step("ann", "A", 1)
    scenarios.remove_file("roster")
    wait(10s)
    expect send("lee", "SIGN A 1") == bad_roster and send("lee", "SIGN A 1 ANYWAY") == bad_roster
    sign_in("new-tablet", "bob")
    do_step("new-tablet", "A", 2)

    load_roster(roster_of(crew))
    send_all("lee", ["SIGN A 1"])
  })
}

type Damage =
  | mistyped_role
  | unknown_role
  | mistyped_name
  | two_roles
  | swapped_columns
  | cut_off
  | emptied
  | removed
  | unreadable

fn damage_roster(damage: Damage) {
  with_line = roster_of(crew) + match damage {
    :mistyped_role => "eve O {token_of("eve")}\n"
    :unknown_role => "eve 20 {token_of("eve")}\n"
    :mistyped_name => "Eve 0 {token_of("eve")}\n"
    :two_roles => "ann 1 {token_of("eve")}\n"
    :swapped_columns => "1732cadbf4b849d137a352c5a80b7886 0 christina.lindqvist\n"
    :cut_off => "eve 0 the-sec"
    :emptied => return scenarios.write_file("roster", "")
    :removed => return scenarios.remove_file("roster")
    :unreadable => return deny_access(["roster"])
  }

  scenarios.write_file("roster", with_line)
}

fn deny_access(paths: [Text]) {
  scenarios.main_host().edit_disk(disk => { disk.denied = paths })
}

// Leaves the server just the time that a good edit takes to apply.
fn await_reload(sends_sighup: Bool) {
  if sends_sighup { reload_config([]) } else { wait(4.1s) }
}

test "whatever is wrong with the roster, only SIGN, CLOSE and WITHDRAW stop, until it's mended" {
  set_time_limit(120s)
  (damage, sends_sighup) = (each(Damage.all), each(true, false))
  uptime = each(0s, 5s)  // The server's first look at the file is a special case.
  with_server(() => {
    add_card(open_a, :signed)
    add_card(open_b, :done)
    add_card("OPEN C 1 Engine | *Borescope", :closed)
    add_card("OPEN W 1 Title | Step")
    records = (send("sue", "CARD A"), send("sue", "CARD B"))

    wait(uptime)
    damage_roster(damage)
    await_reload(sends_sighup)
    for pause in [0s, 5m] {
      wait(pause)
      expect send("lee", "SIGN B 1") == bad_roster and send("ida", "CLOSE A") == bad_roster
      expect send("sue", "WITHDRAW W") == bad_roster
    }

    expect (send("sue", "CARD A"), send("sue", "CARD B")) == records
    sign_in("new-tablet", "bob")
    send_all("sue", ["OPEN D 1 Title | *Step", "CORRECT C E 1 Title | Step"])
    send_all("new-tablet", ["CLAIM D 1", "RELEASE D 1", "CLAIM D 1", "DONE D 1"])
    expect send("ann", "STEPS D") == "OK 1\n1 done bob *Step"
    expect send("sue", "BLOCKED").starts_with("OK 5\nA awaiting-second-inspector:2\n")

    deny_access([])
    scenarios.write_file("roster", roster_of(crew))
    await_reload(sends_sighup)
    send_all("lee", ["SIGN B 1"])
    send_all("ida", ["CLOSE A"])
    send_all("sue", ["WITHDRAW W"])
  })
}

test "a signature or withdrawal is refused if the roster is bad when it arrives, or at its turn" {
  (good, bad) = (roster_of(crew), "{roster_of(crew)}typo\n")
  (on_arrival, at_turn) = each((good, bad), (bad, roster_of(crew_without(["ida"]))))
  (name, request) = each(("ida", "SIGN B 1"), ("ida", "CLOSE A"), ("sue-again", "WITHDRAW W"))
  with_server(() => {
    add_card(open_a, :signed)
    add_card(open_b, :done)
    add_card("OPEN W 1 Title | Step")
    sign_in("sue-again", "sue")

    load_roster(on_arrival)
    reply = send_behind_slow_change(name, request, () => load_roster(at_turn))
    expect reply == bad_roster
  })
}
