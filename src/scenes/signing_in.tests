// Who may sign in, and with what authority.
import server/scenarios
import ./server {
  add_card, bad_token, crew, load_roster, not_supervisor, open_a, roster_of, send, send_all,
  send_last, sign_in, token_of, with_card_to_close, with_server,
}

with scenarios

const short_token = "ERR bad-token a token has at least 16 bytes"

test "nothing runs without a token from the roster" {
  with_server(() => {
    expect send_last("stranger", open_a).starts_with("ERR login-first ")
    expect send_last("guesser", "LOGIN sue\n{open_a}") == short_token
    expect send_last("long-guesser", "LOGIN {token_of("eve")}\n{open_a}") == bad_token
    expect send_last("flooder", "LOGIN {"x".repeat(2_000)}") == "ERR too-long the line is too long"
    expect send("ann", open_a) == not_supervisor
    expect send("sue", open_a) == "OK"
  })
}

test "a stranger who tries every PIN doesn't get an inspector's stamp" {
  with_server(() => {
    load_roster("{roster_of(crew)}eve 9 0077\n")
    for pin in 0..100 {
      guesser = "guesser-{pin}"
      expect send(guesser, "LOGIN {pin.zero_pad(4)}").starts_with("ERR bad-token ")
      scenarios.close(guesser)
    }
  })
}

test "a token of 16 bytes signs in, and one of 15 doesn't" {
  (short, long) = ("k".repeat(15), "k".repeat(16))
  with_server(() => {
    load_roster("kim 9 {short}\nkim 9 {long}\n")
    expect send_last("short", "LOGIN {short}") == short_token
    expect send("long", "LOGIN {long}") == "OK kim"
  })
}

test "each role has just the authority that README.md gives it" {
  role = each(0..=19)
  level = [0, 1, 2, 3, 4, 5, 6, 7, 8, 9, 0, 1, 2, 3, 4, 5, 6, 7, 8, 9][role]
  not_inspector = "ERR not-inspector only an inspector may sign"
  with_server(() => {
    load_roster(roster_of(crew + [("eve", role)]))
    sign_in("eve", "eve")
    expect send("eve", "BLOCKED") == if role >= 10 { "OK 0" } else { not_supervisor }
    expect send("eve", open_a) == if role >= 10 { "OK" } else { not_supervisor }

    add_card("OPEN S 9 Engine | *Borescope", :done)
    expect send("eve", "SIGN S 1 ANYWAY") == if level > 0 { "OK" } else { not_inspector }

    // Eve tries the card that's one level too high, and the highest that isn't.
    for needed in max(level, 1)..=min(level + 1, 9) {
      id = "C-{needed}"
      add_card("OPEN {id} {needed} Engine | *Borescope", :signed)
      reply = send("eve", "CLOSE {id}")
      if level == 0 {
        expect reply == not_inspector
      } else if level < needed {
        expect reply == "ERR low-authority the card requires level {needed}"
      } else {
        expect reply == "OK"
        expect send("sue", "CARD {id}").lines().last() is some(line)
          and line.starts_with("closed eve ")
          and line.ends_with("Z {level}")
      }
    }
  })
}

test "a name may have several tokens with the same role" {
  with_card_to_close(() => {
    load_roster("{roster_of(crew)}ida 2 {token_of("ida-too")}\n")
    sign_in("first", "ida")
    expect send("second", "LOGIN {token_of("ida-too")}") == "OK ida"
    send_all("second", ["CLOSE A"])
  })
}
