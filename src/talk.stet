// Handles one tablet's connection. A command gets its reply only once it's safely on disk.
import error
import net
import tasks
import server/listener
import server/rules
import ./protocol
import ./refusal { Refusal }
import ./state { database }

pub const options: listener.Options = listener.Options {
  idle_timeout: 30m,  // A tablet is silent while its mechanic works.
  request_read_timeout: 30s,
  shutdown_timeout: 4s,
  limits: tasks.Limits { cpu: :per_slice(10s), memory: 16 << 20 },
}

pub fn handle_connection(edit connection: listener.Connection) {
  loop {
    connection.mark_idle()  // A shutdown doesn't wait for a connection that is between requests.
    line = connection.read_line(protocol.max_line_size)
    reply = respond(line) catch e {
      match e {
        // The client may be speaking another protocol, so its later lines mustn't run as commands.
        Refusal(:unknown_command) => return connection.send(refused(:unknown_command))
        Refusal(refusal) => refused(refusal)
        error.Error(failure) => {
          Log.line("can't save a change: {failure}")
          unsaved(failure)
        }
      }
    }

    connection.send(reply)
  }
}

fn respond(line: [u8]) -> Text {
  :open(id, plan) = protocol.parse(line)
  database.change(rules.no_caller(), (state, _) => state.open_card(id, plan))
  "OK\n"
}

fn refused(refusal: Refusal) -> Text { "ERR {refusal.explain()}\n" }

fn unsaved(failure: error.Error) -> Text {
  if failure.had_no_effect() {
    return "ERR not-saved nothing was changed, so try again later\n"
  }

  "ERR unconfirmed the change may have been saved, so check the card\n"
}

pub fn send_goodbye(socket: net.Conn, reason: listener.EndReason) {
  match reason {
    :full => _ = Net.write(socket, "ERR busy the server is full, so try again later\n")
    :too_long => _ = Net.write(socket, "ERR too-long the line is too long\n")
    :draining | :idle | :stopped(_) | :closed | :aborted => {}
  }
}
