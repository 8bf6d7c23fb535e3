// Fills the built server's memory, to see what still works. A simulated server has no such limit.
import exec
import io
import net
import settings
import ./tablets { sign_in, start_server, token_of }

const crew: List<(Text, Int)> = [("ann", 0), ("lee", 1), ("ida", 2), ("sue", 10), ("tom", 12)]
const step_count = 500

fn longest_text() -> Text { "x".repeat(250) }

fn largest_plan() -> Text {
  "2 {longest_text()}{" | {longest_text()}".repeat(step_count)}"
}

fn start_with_100_mb(port: net.Port, data: Str) -> exec.Child {
  start_server(port, data, [exec.EnvVar { name: "STET_MEMORY", value: "100M" }])
}

// Leaves the card with nothing missing but its second inspector.
fn finish_card(port: net.Port, id: Str, plan: Str, steps: Int, rejections: Int) {
  var sue = sign_in(port, "sue"), ann = sign_in(port, "ann"), lee = sign_in(port, "lee")
  sue.demand("OPEN {id} {plan}")
  for count in 0..rejections + steps {
    step = 1 + max(count - rejections, 0)
    ann.demand("CLAIM {id} {step}")
    ann.demand("DONE {id} {step}")
    if count < rejections { lee.demand("REJECT {id} {step} {longest_text()}") }
  }

  lee.demand("SIGN {id} 1")
}

// Opens cards until there's no room for another with that plan, and returns how many it tried.
fn open_until_full(port: net.Port, prefix: Str, plan: Str) -> Int {
  var sue = sign_in(port, "sue"), count = 0
  loop {
    count += 1
    reply = sue.ask("OPEN {prefix}-{count} {plan}")
    if reply.starts_with("ERR not-saved ") { return count }
    if reply != "OK" { panic("card {count} got {reply}") }
  }
}

// The smallest cards take up what room the largest leave.
fn fill_memory(port: net.Port, prefix: Str) -> Int {
  open_until_full(port, prefix, largest_plan())
    + open_until_full(port, "{prefix}-small", "1 Title | Step")
}

fn hold_back(port: net.Port, id: Str, reason: Str) {
  var tom = sign_in(port, "tom"), ida = sign_in(port, "ida")
  tom.demand("REJECT {id} 1 {reason}")
  ida.demand("CLOSE {id}", "ERR incomplete step 1 isn't done, or still needs its stamp")
}

fn check_rework(port: net.Port, count: Int, expected_last: Str) {
  var ann = sign_in(port, "ann")
  last = ann.demand_listing("REWORK", count)
  if last != expected_last { panic("REWORK ends with {last}") }
}

fn reject_when_full(port: net.Port) {
  first_run = start_with_100_mb(port, "rejections")
  finish_card(port, "A", "2 Spar | *Inspect", steps: 1, rejections: 0)
  finish_card(port, "LARGEST", largest_plan(), steps: step_count, rejections: 999)
  if fill_memory(port, "F") < 300 { panic("memory was full too soon") }
  hold_back(port, "A", "Crack missed")
  _ = exec.stop(first_run, :kill, 10s)

  second_run = start_with_100_mb(port, "rejections")
  check_rework(port, 1, "A rejected:1:tom")

  // A restart frees a little memory. Changing a card takes several times its size, for a moment.
  _ = fill_memory(port, "G")
  hold_back(port, "LARGEST", longest_text())
  check_rework(port, 2, "LARGEST rejected:1:tom")
  _ = exec.stop(second_run, :kill, 10s)
}

fn refuse_by_the_rules_first(port: net.Port) {
  server = start_with_100_mb(port, "refusals")
  var sue = sign_in(port, "sue"), ann = sign_in(port, "ann"), ida = sign_in(port, "ida")
  finish_card(port, "A", "2 Spar | *Inspect", steps: 1, rejections: 0)
  sue.demand("OPEN B 1 Flap | *Lubricate")
  ida.demand("CLOSE A")

  plan = largest_plan()
  _ = open_until_full(port, "F", plan)
  sue.demand_refusal("CORRECT A A2 {plan}", "not-saved")
  sue.demand_refusal("OPEN B {plan}", "card-exists")
  ann.demand_refusal("OPEN C {plan}", "not-supervisor")
  ann.demand("CLAIM B 1")
  _ = exec.stop(server, :kill, 10s)
}

fn main() {
  port = settings.port("PORT") else panic("PORT isn't set")
  io.save("roster", crew.map(((name, role)) => "{name} {role} {token_of(name)}\n").join(""))

  reject_when_full(port)
  refuse_by_the_rules_first(port)
}
