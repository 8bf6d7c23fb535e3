// What the scripts share: starting the built server, and talking to it as a tablet does.
import exec
import net
import tasks
import server/listener

pub type Tablet { socket: net.Conn, connection: listener.Connection }

pub fn token_of(name: Str) -> Text { "the-secret-token-of-{name}" }

pub fn start_server(
  port: net.Port,
  data: Str = "data",
  variables: List<exec.EnvVar> = [],
) -> exec.Child {
  program = Env.get("PROGRAM") else panic("PROGRAM isn't set")
  command = exec.any_program(program, [
    "--listen",
    "127.0.0.1:{port}",
    "--roster",
    "roster",
    "--data",
    data,
  ])
  :started(server) = exec.start(command, exec.Start {
    output: :pipe,
    error: :inherit,
    settings: variables,
  }) else panic("the server didn't start")

  if Exec.stream(server, :output)?.next() is none { panic("the server didn't listen") }
  server
}

pub fn sign_in(port: net.Port, name: Str) -> Tablet {
  socket = net.connect("127.0.0.1", port)
  connection = listener.wrap_outgoing(socket.id(), 60s)
  var tablet = Tablet { socket, connection }
  tablet.demand("LOGIN {token_of(name)}", "OK {name}")
  tablet
}

fn Tablet.read(edit self) -> Text { @connection.read_line(1 << 20).utf8_lossy() }

pub fn Tablet.ask(edit self, request: Str) -> Text {
  @connection.send("{request}\n")
  @read()
}

pub fn Tablet.demand(edit self, request: Str, expected: Str = "OK") {
  reply = @ask(request)
  if reply != expected {
    panic("{request.first_bytes(40)} got {reply}, and not {expected}")
  }
}

pub fn Tablet.demand_refusal(edit self, request: Str, code: Str) {
  reply = @ask(request)
  if not reply.starts_with("ERR {code} ") {
    panic("{request.first_bytes(40)} got {reply}, and not {code}")
  }
}

// Returns the last line of a listing, which has to have `size` lines.
pub fn Tablet.demand_listing(edit self, request: Str, size: Int) -> Text {
  @demand(request, "OK {size}")
  var last = ""
  for _ in 0..size { last = @read() }
  last
}

// Repeats a request until it gets that refusal, for up to ten seconds.
pub fn Tablet.await_refusal(edit self, request: Str, code: Str) {
  for _ in 0..100 {
    if @ask(request).starts_with("ERR {code} ") { return }
    _ = tasks.sleep(100ms)
  }

  panic("{request} never got {code}")
}
