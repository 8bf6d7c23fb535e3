// The helpers that scenes share. A scene runs the real main on a simulated network, disk and clock.
import tasks
import server/scenarios { power_loss, reload_config, set_disk_fault, start, wait, write_bytes }
import ../main
import ../model

// ## People and the roster

// Ann and Bob are mechanics, and Sue and Tom are supervisors. Lee and Kim inspect at level 1, and
// Ida and Tom at level 2.
pub const crew: List<(Text, Int)> = [
  ("ann", 0),
  ("bob", 0),
  ("lee", 1),
  ("kim", 1),
  ("ida", 2),
  ("sue", 10),
  ("tom", 12),
]

pub fn crew_without(names: [Text]) -> List<(Text, Int)> {
  crew.filter(((name, _)) => not names.has(name))
}

// Every test token has these words, so a search for them also finds one that's been cut short.
pub const secret = "secret-token"

pub fn token_of(name: Str) -> Text { "the-{secret}-of-{name}" }

pub fn roster_of(people: [(Text, Int)]) -> Text {
  people.map(((name, role)) => "{name} {role} {token_of(name)}\n").join("")
}

// Writes the roster, and sends SIGHUP.
pub fn load_roster(text: Str) { reload_config([("roster", text.bytes)]) }

pub fn expect_no_token_in_log(since: scenarios.Checkpoint) {
  expect since.places_reached(secret).is_empty() and not since.output().contains(secret)
}

// ## Starting the server

// Starts the server, with a tablet signed in for each person. Each connection has their name.
pub fn with_server(people: [(Text, Int)] = crew, scene: fn()) {
  scenarios.run(
    main.main,
    settings: ["--listen", "127.0.0.1:8090", "--roster", "roster"],
    files: [("roster", roster_of(people).bytes)],
    () => {
      for (name, _) in people { sign_in(name, name) }
      scene()
    },
  )
}

// The same, with a card A that Ida or Tom could close, and an untouched card B. The server has had
// time to settle on its roster.
pub fn with_card_to_close(scene: fn()) {
  with_server(() => {
    add_card("OPEN A 2 Spar | *Inspect", :signed)
    add_card(open_b)
    wait(5s)
    scene()
  })
}

pub fn sign_in(connection: Str, name: Str) {
  expect send(connection, "LOGIN {token_of(name)}") == "OK {name}"
}

// Gives everyone in the roster file a new connection.
pub fn reconnect_everyone() {
  roster = scenarios.read_file("roster") else panic("there's no roster")
  names = roster.lines().map(line => Text(line.cut(' ').0))
  for name in names { scenarios.close(name) }
  for name in names { sign_in(name, name) }
}

pub fn cut_power() {
  power_loss()
  start([])
  reconnect_everyone()
}

// ## Requests and replies

pub const bad_roster =
  "ERR bad-roster nothing can be signed, closed or withdrawn until the roster is mended"

pub const bad_token = "ERR bad-token that token isn't on the roster"
pub const not_supervisor = "ERR not-supervisor only a supervisor may do that"

// Sends a request on the named connection, which stays open. Returns the reply, which is empty if
// there wasn't one.
pub fn send(connection: Str, request: Str) -> Text {
  write_bytes(connection, "{request}\n", 10s).bytes().utf8_lossy().trim_end()
}

// Returns the server's last words, and expects it to close the connection.
pub fn send_last(connection: Str, request: Str) -> Text {
  reply = write_bytes(connection, "{request}\n", 10s)
  expect reply.is_closed()
  reply.bytes().utf8_lossy().trim_end()
}

// Sends requests that all have to succeed.
pub fn send_all(connection: Str, requests: [Str]) {
  for request in requests { expect send(connection, request) == "OK" }
}

// Returns the refusal's code, or else the whole reply.
pub fn code_for(connection: Str, request: Str) -> Text {
  reply = send(connection, request)
  if reply.words().list() is ["ERR", code, ..] { code } else { reply }
}

// Sends each request on its connection at the same time. The test runs again for each order.
pub fn codes_at_once(requests: [(Str, Str)]) -> List<Text> {
  simulate(only: [], () => tasks.map(requests, ((name, line)) => code_for(name, line)))
}

// Sends a request while the desk is busy with another, and calls `meanwhile` as it waits its turn.
pub fn send_behind_slow_change(connection: Str, request: Str, meanwhile: concurrent fn()) -> Text {
  set_disk_fault(:slow(1s))
  (reply, _, _) = tasks.all(
    () => {
      wait(100ms)
      send(connection, request)
    },
    () => send_all("sue", ["OPEN Z 1 Title | Step"]),
    () => {
      wait(200ms)
      meanwhile()
    },
  )
  reply
}

// ## Cards

pub const open_a = "OPEN A 2 Spar | *Inspect | Refit"
pub const open_b = "OPEN B 1 Flap | *Lubricate"

// How far a card has got. Each stage includes those before it.
pub type Stage =
  | opened  // Sue has opened it.
  | done    // Ann has done every step.
  | signed  // Lee has signed each step that has a star.
  | closed  // Ida has closed it.

// Sends an OPEN request, and takes its card as far as that stage.
pub fn add_card(request: Str, stage: Stage = :opened) {
  id = request.words().get(1) else panic("the request has no card id")
  steps = request.split('|').list()[1..]
  send_all("sue", [request])
  if stage is :opened { return }

  for number in 1..=steps.size { do_step("ann", id, number) }
  if stage is :done { return }

  for index, step in steps {
    if step.trim().starts_with("*") { send_all("lee", ["SIGN {id} {index + 1}"]) }
  }

  if stage is :closed { send_all("ida", ["CLOSE {id}"]) }
}

pub fn do_step(connection: Str, id: Str, number: Int) {
  send_all(connection, ["CLAIM {id} {number}", "DONE {id} {number}"])
}

// Returns true if these lines come together in card A's record, apart from their times.
pub fn record_has(lines: [Str]) -> Bool {
  model.without_times(send("sue", "CARD A")).contains("\n{lines.join("\n")}\n")
}
