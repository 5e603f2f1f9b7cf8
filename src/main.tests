// These tests run the real main on a simulated network, disk and clock.
import server/scenarios { checkpoint, power_loss, send_sigterm, start, write_bytes }

with scenarios

const trucks = "QUEUE trucks ford cars 30 1 2000-01-01 2999-12-31 00:00-24:00 0s"

// Starts the server, and signs in on the connections "staff" and "playback".
fn with_server(scenario: fn()) {
  settings = [
    "--listen=127.0.0.1:8090",
    "--zone=Europe/Paris",
    "STAFF_TOKENS=ann:a-long-staff-token",
    "PLAYBACK_TOKENS=deck:a-long-playback-token",
  ]
  scenarios.run(main, settings: settings, () => {
    sign_in("staff", :staff)
    sign_in("playback", :playback)
    scenario()
  })
}

fn sign_in(connection: Str, role: access.Role) {
  expect send(connection, "AUTH {role.name} a-long-{role.name}-token") == "OK"
}

// Sends a line on the named connection, and returns the reply, which is empty if there's none.
fn send(connection: Str, line: Str) -> Text {
  write_bytes(connection, "{line}\n", 10s).bytes().utf8_lossy().trim_end()
}

test "a confirmed contract survives a power failure" {
  with_server(() => {
    expect send("staff", trucks) == "OK"
    power_loss()
    start([])
    sign_in("after", :staff)
    expect send("after", trucks.replace("ford", "fiat")).starts_with("ERR exists")
  })
}

test "a line that isn't a command closes the connection" {
  with_server(() => {
    reply = write_bytes("staff", "HELLO\n{trucks}\n", 1s)
    expect reply.bytes() == "ERR unknown there's no such command\n"
    expect reply.is_closed()
  })
}

test "a line that's too long closes the connection" {
  with_server(() => {
    reply = write_bytes("staff", "QUEUE {"x".repeat(1_024)}\n", 1s)
    expect reply.bytes().starts_with("ERR too_long")
    expect reply.is_closed()
  })
}

test "a shutdown doesn't wait for an idle client" {
  with_server(() => {
    expect send("staff", trucks) == "OK"
    since = checkpoint()
    send_sigterm()
    expect since.exit_codes() == [0]
    expect checkpoint().at - since.at < 1000
  })
}

test "nothing runs for a client that doesn't sign in" {
  with_server(() => {
    greeting = each(trucks, "AUTH staff guess", "AUTH staff a-long-playback-token", "AUTH staff")
    reply = write_bytes("stranger", "{greeting}\n{trucks}\n", 1s)
    expect reply.bytes().starts_with("ERR sign_in")
    expect reply.is_closed()
    expect send("staff", "CONTRACT trucks").starts_with("ERR missing")
  })
}

test "staff and playback can't do each other's jobs" {
  with_server(() => {
    for line in [trucks, "CANCEL trucks", "REVIEW a trucks/1 0"] {
      expect send("playback", line).starts_with("ERR forbidden")
    }

    for line in ["BREAK a 2900-01-01T00:00:00Z 60", "REPORT a trucks/1 0"] {
      expect send("staff", line).starts_with("ERR forbidden")
    }
  })
}
