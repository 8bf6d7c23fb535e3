// A hangar for tests, which handles a request as talk.stet does, but with no network or disk.
import ./commands
import ./protocol
import ./queries
import ./staff { Person }
import ./state { State }

pub const ann: Person = Person("ann", 0)
pub const bob: Person = Person("bob", 0)
pub const lee: Person = Person("lee", 1)
pub const ida: Person = Person("ida", 2)
pub const joe: Person = Person("joe", 3)
pub const sue: Person = Person("sue", 10)

// Its clock moves on by a minute at each command.
pub type Hangar {
  pub state: State = state.new(),
  pub people: List<Person> = [ann, bob, lee, ida, joe, sue],
  now: Moment = Moment.epoch(),
}

pub fn Hangar.new() -> Hangar { Hangar {} }

// Returns a hangar with the card AD-1, which has level 2, and whose second step needs a stamp.
pub fn with_spar_card() -> Hangar {
  var hangar = Hangar()
  hangar.run(sue, ["OPEN AD-1 2 Wing spar | Remove panel | *Inspect spar"])
  hangar
}

// Returns a hangar in which Ann has done both steps of AD-1, and Lee has signed the second.
pub fn with_finished_card() -> Hangar {
  var hangar = with_spar_card()
  hangar.run(ann, ["CLAIM AD-1 1", "DONE AD-1 1", "CLAIM AD-1 2", "DONE AD-1 2"])
  hangar.run(lee, ["SIGN AD-1 2"])
  hangar
}

pub fn Hangar.send(edit self, person: Person, line: Str) -> Text {
  reply = @respond(person, line) catch refusal { "ERR {refusal.explain()}" }
  reply.trim_end()
}

pub fn Hangar.send_as(edit self, name: Str, line: Str) -> Text {
  @send(@people.first_where(person => person.name == name) else panic("who is {name}?"), line)
}

// Sends requests that all have to succeed.
pub fn Hangar.run(edit self, person: Person, lines: [Str]) {
  for line in lines { expect @send(person, line) == "OK" }
}

fn Hangar.respond(edit self, person: Person, line: Str) -> Text {
  match protocol.parse(line) {
    :query(query) => queries.run(@state, query, person, @people)
    :command(command) => {
      @now += 1m
      commands.run(
        edit @state,
        command,
        person,
        Map.of(@people, listed => (Text(listed.name), listed)),
        @now,
      )
      "OK"
    }
  }
}
