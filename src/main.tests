// These tests run the real main on a simulated network and clock, so a wait takes no time and a
// race can be repeated.
import tasks
import server/scenarios { checkpoint, close, send_sigterm, wait, write_bytes }

with scenarios

fn with_server(scenario: fn()) {
  scenarios.run(main, settings: ["--listen", "127.0.0.1:8090"], scenario)
}

// Sends text on the named connection, which stays open, and returns what arrives within 100 ms.
fn send(connection: Str, text: Str) -> Text {
  write_bytes(connection, text, 100ms).bytes().utf8_lossy()
}

fn receive(connection: Str) -> Text { send(connection, "") }

// Like `send`, but the server has to close the connection too.
fn send_last(connection: Str, text: Str) -> Text {
  reply = write_bytes(connection, text, 100ms)
  expect reply.is_closed()
  reply.bytes().utf8_lossy()
}

test "each command is answered, however the lines are split or ended" {
  with_server(() => {
    expect send("a", "ping\nping\r\npi") == "pong\npong\n"
    expect send("a", "ng\n") == "pong\n"
  })
}

test "a line that isn't a command ends the connection, after the earlier responses" {
  with_server(() => {
    expect send_last("a", "ping\nhello\nping\n") == "pong\nbye bad_command\n"
  })
}

test "a client may be silent for a long time, but not in the middle of a line" {
  with_server(() => {
    expect send("quiet", "ping\n") == "pong\n"
    expect send("stalled", "ping\npi") == "pong\n"
    wait(1h, jumps: 10)
    expect send("quiet", "ping\n") == "pong\n"
    expect send_last("stalled", "") == "bye stalled\n"
  })
}

test "a shutdown says goodbye, and doesn't wait for an idle client" {
  with_server(() => {
    expect send("a", "ping\n") == "pong\n"
    since = checkpoint()
    send_sigterm()
    expect since.exit_codes() == [0]
    elapsed_ms = checkpoint().at - since.at
    expect elapsed_ms < 1000
    expect send_last("a", "") == "bye shutting_down\n"
  })
}
