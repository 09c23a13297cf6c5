// These tests call the bus directly, with no connections.
import ./command

// Runs a line as a connection would.
fn Bus.run_line(edit self, id: ClientId, line: Str, now: MonotonicTime) {
  var tx = Tx.for_test()
  request = command.parse(line) catch e { panic("the test has a bad line") }
  @run(edit tx, id, request, now) catch why { @refuse(edit tx, id, why) }
}

// Empties a client's outbox.
fn Bus.take_lines(edit self, id: ClientId, now: MonotonicTime) -> List<Text> {
  var lines = List<Text>()
  loop {
    events = @take_output(id, now).events
    if events.is_empty() { return lines }
    for each in events { lines.push("{each.head()} {each.body()}".trim_end()) }
  }
}

// Runs each line, and then returns all that the client has been sent.
fn Bus.talk(edit self, id: ClientId, lines: [Str]) -> Text {
  for line in lines { @run_line(id, line, Clock.monotonic()) }
  @take_lines(id, Clock.monotonic()).join(", ")
}

test "the quota on patterns counts those of groups, and giving some up makes room" {
  var state = Bus { quotas: Quotas { patterns: 3 } }
  a = state.connect()
  b = state.connect()
  expect state.talk(a, ["sub x", "join g y z", "sub x", "join g y z"]) == "ok, ok, ok, ok"
  expect state.talk(a, ["sub w", "join h w"]) == "error over_quota, error over_quota"
  expect state.talk(b, ["pub w -", "join g y z"]) == "sent 0, ok"
  expect state.talk(a, ["leave g", "sub v", "sub w"]) == "ok, ok, ok"
}

test "the quota on questions counts only those that are open" {
  var state = Bus { quotas: Quotas { open_questions: 1 } }
  asker = state.connect()
  expect state.talk(state.connect(), ["sub q"]) == "ok"
  expect state.talk(asker, ["ask 10 q -", "ask 10 q -"]) == "asked 1 1, error over_quota"
  _ = tasks.sleep(10ms)
  expect state.talk(asker, []) == "closed 1 0"
  expect state.talk(asker, ["ask 10 q -"]) == "asked 2 1"
}

test "a client that one message makes too slow still gets all of its copies, and its response" {
  var state = Bus { quotas: Quotas { outbox_size: 200 } }
  a = state.connect()
  expect state.talk(a, ["sub x", "join g x"]) == "ok, ok"
  body = "b".repeat(200)
  expect state.talk(a, ["pub x - {body}", "ping"])
    == "msg - x - {body}, msg g x - {body}, sent 2, bye too_slow"
}
