// Handles one connection. A command gets its reply only once its change is on disk.
import error
import net
import server/listener
import server/rules
import server/saved_state
import ./access { Caller, Tokens }
import ./commands
import ./protocol
import ./queries
import ./refusal { Refusal }
import ./state { State, database }

const max_line_size = 1_024
const signed_in_idle_timeout = 2h  // A live program can run that long without a break.

pub const options: listener.Options = listener.Options {
  idle_timeout: 30s,
  request_read_timeout: 30s,
  shutdown_timeout: 4s,
}

pub fn handle_connection(edit connection: listener.Connection, tokens: Tokens) {
  connection.mark_idle()
  greeting = connection.read_line(max_line_size)
  caller = access.sign_in(connection.socket, greeting, tokens) catch refusal {
    return connection.send("{refusal.reply()}\n")
  }

  connection.send("OK\n")
  connection.idle_timeout = signed_in_idle_timeout
  loop {
    connection.mark_idle()
    line = connection.read_line(max_line_size)
    reply = respond(caller, line) catch e {
      match e {
        // What follows may be some other protocol, so it mustn't be run.
        Refusal(:unknown) => return connection.send("{Refusal.unknown.reply()}\n")
        Refusal(refusal) => refusal.reply()
        error.Error(failure) => {
          Log.line("couldn't save a change: {failure}")
          Refusal.unconfirmed.reply()
        }
      }
    }

    connection.send("{reply}\n")
  }
}

fn respond(caller: Caller, line: [u8]) -> Text {
  // A command runs only if the caller's role allows it, and is confirmed only once it's saved.
  claim before commands.run(_, command, name, _) {
    caller.may_ask(:command(command)) and name == caller.name
  }

  claim if succeeds and protocol.parse(line) returns request and request is :command(_) {
    any saved_state.Database<State>.change<Text>(_, _, _) returned reply { reply == result }
  }

  request = protocol.parse(line)
  if not caller.may_ask(request) { fail Refusal.forbidden }
  match request {
    :query(query) => queries.run(database.state(), query, Clock.now())
    :command(command) => database.change(
      rules.no_caller(),
      (state, tx) => commands.run(edit state, command, caller.name, tx.now),
    )
  }
}

pub fn send_goodbye(socket: net.Conn, reason: listener.EndReason) {
  refusal: Refusal = match reason {
    :full => :busy
    :too_long => :too_long
    :draining | :idle | :stopped(_) | :closed | :aborted => return
  }

  _ = Net.write(socket, "{refusal.reply()}\n")
}
