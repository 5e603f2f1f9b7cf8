// makegood --listen HOST:PORT --zone NAME [--data DIR]
//
// Delivers commercials to broadcast breaks, and finds another break for each one that's missed.
// STAFF_TOKENS and PLAYBACK_TOKENS say who may connect. README.md describes the protocol.
import cli
import net
import system
import tasks
import tzdata
import server/config
import server/listener
import server/rules
import server/saved_state
import ./access { Tokens }
import ./commands
import ./state { database }
import ./talk

// There's no other way to run a command, or to write, than the one that checks the caller's role.
claim never uses commands.run except [talk.respond]
claim never uses saved_state.Database.change except [talk.respond, set_zone]

data Options is cli.Cli {
  listen: net.Address,  // where clients connect
  zone: Text,           // the channel's time zone, such as America/New_York
  data: cli.File?,      // the folder that holds the queue (data by default)
}

// Saves the zone, so that a restart with another can't shift every contract's hours.
fn set_zone(name: Str) {
  if tzdata.load(name) is none {
    fail config.exit_error(2, "there's no time zone named {name}")
  }

  if database.state().zone_name == name { return }
  database.change(rules.no_caller(), (state, _) => {
    if state.contracts.size() > 0 {
      fail config.exit_error(2, "the saved contracts are in the time zone {state.zone_name}")
    }

    state.zone_name = name
  })
}

fn serve(address: net.Address, tokens: Tokens) {
  has_listened = listener.serve(
    address.host,
    address.port,
    talk.options,
    port => Console.line("listening on {address.line_with_port(port)}"),
    connection => talk.handle_connection(edit connection, tokens),
    talk.send_goodbye,
  )
  if not has_listened { tasks.quit(1) }
}

fn main() {
  system.private_file_modes()
  options = cli.read<Options>("makegood")
  tokens = access.read_tokens()
  folder: Path = options.data?.path() else "data"
  with saved_state.Store = database.open_in(folder) {
    set_zone(options.zone)
    database.upkeep().run(() => serve(options.listen, tokens))
  }
}
