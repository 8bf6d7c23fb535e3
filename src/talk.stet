// Handles one tablet's connection. A command gets its reply only once it's safely on disk.
import net
import tasks
import server/listener
import ./desk { Sender }
import ./live_roster { LiveRoster }
import ./protocol
import ./queries
import ./refusal { Refusal }
import ./state { database }
import ./tokens { Token }

pub const options: listener.Options = listener.Options {
  idle_timeout: 30m,  // A tablet is silent while its mechanic works.
  request_read_timeout: 30s,
  shutdown_timeout: 4s,
  limits: tasks.Limits { cpu: :per_slice(10s), memory: 16 << 20 },
}

const bad_token = "ERR bad-token that token isn't on the roster\n"
const busy = "ERR busy try again later\n"

pub fn handle_connection(edit connection: listener.Connection) {
  // A request is a whole line, and is made for whoever the token was just found to belong to.
  claim before respond(line, sender) {
    last listener.Connection.read_line returned received
      and received == line
      and last identify returned some(owner)
      and owner == sender
  }

  connection.mark_idle()
  first_line = connection.read_line(tokens.max_login_size)
  token = tokens.parse_login(first_line) catch problem {
    return connection.send(match problem {
      :not_login => "ERR login-first the first line must be LOGIN and a token\n"
      :short_token => "ERR bad-token a token has at least {tokens.min_token_size} bytes\n"
    })
  }

  name = (identify(edit connection, token) else return).person.name
  connection.send("OK {name}\n")

  loop {
    connection.mark_idle()  // A shutdown doesn't wait for a connection that is between requests.
    line = connection.read_line(protocol.max_line_size)

    // The roster may have changed since the last request.
    sender = identify(edit connection, token) else return
    if sender.person.name != name { return connection.send(bad_token) }

    reply = respond(line, sender) catch refusal {
      // The client may be speaking another protocol, so its later lines mustn't run as commands.
      if refusal is :unknown_command { return connection.send(refused(refusal)) }
      refused(refusal)
    }

    connection.send(reply)
    connection.flush()  // The next request may have arrived already, and have to wait for the disk.
  }
}

// Returns the token's owner, or else tells the tablet why it can't.
fn identify(edit connection: listener.Connection, token: Token) -> Sender? {
  // The person is as the latest roster has them.
  claim if succeeds and result is some(sender) {
    last LiveRoster.current returned latest
      and sender.was_roster_bad == latest.is_bad
      and any Token.verify(checked, _, listed) returned :valid(name) {
        checked == token
          and identical(listed, latest.last_good.tokens)
          and latest.last_good.people.get(name) == sender.person
      }
  }

  roster = LiveRoster.current()
  match token.verify(connection.socket, roster.last_good.tokens) {
    :valid(name) => {
      person = roster.last_good.people.get(name) else panic("every token has an owner")
      return Sender { person, was_roster_bad: roster.is_bad }
    }
    :invalid => connection.send(bad_token)
    :try_later => connection.send(busy)
  }

  none
}

fn respond(line: [u8], sender: Sender) -> Text {
  // The desk is given the line's command, once, in the sender's name.
  claim before desk.submit(command, submitter) {
    submitter == sender and protocol.parse(line) returns :command(parsed) and parsed == command
  }

  claim desk.submit.calls.size == if protocol.parse(line) returns :command(_) { 1 } else { 0 }
  claim if succeeds and desk.submit called { (result == "OK\n") == (desk.submit returned :saved) }

  match protocol.parse(line) {
    :query(query) => {
      people = LiveRoster.current().last_good.people.values()
      queries.run(database.state(), query, sender.person, people)
    }
    :command(command) => match desk.submit(command, sender) {
      :saved => "OK\n"
      :refused(refusal) => refused(refusal)
      :not_saved => "ERR not-saved nothing was changed, so try again later\n"
      :unconfirmed => "ERR unconfirmed the change may have been saved, so check the card\n"
    }
  }
}

fn refused(refusal: Refusal) -> Text { "ERR {refusal.explain()}\n" }

pub fn send_goodbye(socket: net.Conn, reason: listener.EndReason) {
  match reason {
    :full => _ = Net.write(socket, busy)
    :too_long => _ = Net.write(socket, "ERR too-long the line is too long\n")
    :draining | :idle | :stopped(_) | :closed | :aborted => {}
  }
}
