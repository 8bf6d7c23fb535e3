// signoff --listen HOST:PORT --roster FILE [--data DIR]
//
// A server where hangar tablets claim and sign the steps of task cards. README.md has the protocol.
import cli
import net
import system
import tasks
import server/listener
import server/mailbox
import server/saved_state
import ./commands
import ./desk { Desk }
import ./live_roster { LiveRoster }
import ./reload
import ./roster
import ./roster_file
import ./state { database }
import ./talk

// Every change takes the one path whose claims say who it's made for.
claim never uses desk.submit except [talk.respond]
claim never uses mailbox.call except [desk.submit]
claim never uses saved_state.Database.change except [desk.save]
claim never uses state.State.edit_card except [commands.run]
claim never uses state.State.open_card except [commands.run]
claim never uses state.State.withdraw_card except [commands.run]

// Only a reload of the file ends a spell of bad-roster.
claim never uses LiveRoster.replace except [reload.follow]

data Options is cli.Cli {
  listen: net.Address,  // where tablets connect
  roster: cli.File,     // who may sign in, and with what authority
  data: cli.File?,      // the folder that holds the cards (data by default)
}

fn serve_tablets(address: net.Address, roster_path: Path, roster_text: Str) {
  has_listened = listener.serve(
    address.host,
    address.port,
    talk.options,
    port => Console.line("listening on {address.line_with_port(port)}"),
    connection => talk.handle_connection(edit connection),
    talk.send_goodbye,
    background: () => reload.follow(roster_path, roster_text),
  )
  if not has_listened { tasks.quit(1) }
}

// The exit code is 2 for a bad setting, 3 if the data is in use, 4 if it's damaged, and 1 for any
// other failure.
fn main() {
  system.private_file_modes()  // so that this machine's other users can't read what it saves
  options = cli.read<Options>("signoff")
  data: Path = options.data?.path() else "data"
  roster_path = options.roster.path()
  roster_text = roster_file.read_text(roster_path)
  with LiveRoster = live_roster.Latest(roster.parse(roster_text)),
      saved_state.Store = database.open_in(data),
      Desk = mailbox.new() {
    database.upkeep().run(() => {
      tasks.cancel_when(() => serve_tablets(options.listen, roster_path, roster_text), desk.serve)
    })
  }
}
