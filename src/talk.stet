// Handles one connection. A command gets its reply only once its change is on disk.
import error
import net
import server/listener
import server/rules
import ./commands
import ./protocol
import ./queries
import ./refusal { Refusal }
import ./state { database }

const max_line_size = 1_024

pub const options: listener.Options = listener.Options {
  idle_timeout: 2h,  // A live program can run that long without a break.
  request_read_timeout: 30s,
  shutdown_timeout: 4s,
}

pub fn handle_connection(edit connection: listener.Connection) {
  loop {
    connection.mark_idle()
    line = connection.read_line(max_line_size)
    reply = respond(line) catch e {
      match e {
        // What follows may be some other protocol, so it mustn't be run.
        Refusal(:unknown) => return connection.send("{Refusal.unknown.reply()}\n")
        Refusal(refusal) => refusal.reply()
        error.Error(failure) => {
          Log.line("couldn't save a change: {failure}")
          Refusal.unconfirmed.reply()
        }
      }
    }

    connection.send("{reply}\n")
  }
}

fn respond(line: [u8]) -> Text {
  match protocol.parse(line) {
    :query(query) => queries.run(database.state(), query, Clock.now())
    :command(command) => database.change(
      rules.no_caller(),
      (state, tx) => commands.run(edit state, command, "staff", tx.now),
    )
  }
}

pub fn send_goodbye(socket: net.Conn, reason: listener.EndReason) {
  refusal: Refusal = match reason {
    :full => :busy
    :too_long => :too_long
    :draining | :idle | :stopped(_) | :closed | :aborted => return
  }

  _ = Net.write(socket, "{refusal.reply()}\n")
}
