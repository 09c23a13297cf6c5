// These tests call the bus directly, with no connections.
import ./command
import ./model

// Runs a line as a connection would.
fn Bus.run_line(edit self, id: ClientId, line: Str, now: MonotonicTime, has_room: Bool = true) {
  var tx = Tx.for_test()
  request = command.parse(line) catch e { panic("the test has a bad line") }
  @run(edit tx, id, request, now, has_room) catch why { @refuse(edit tx, id, why) }
}

// Empties a client's outbox.
fn Bus.take_lines(edit self, id: ClientId, now: MonotonicTime) -> List<Text> {
  var lines = List<Text>()
  loop {
    events = @take_output(id, now).events
    if events.is_empty() { return lines }
    for each in events { lines.push("{each.head()} {each.body()}".trim_end()) }
  }
}

// Runs each line, and then returns all that the client has been sent.
fn Bus.talk(edit self, id: ClientId, lines: [Str], has_room: Bool = true) -> Text {
  for line in lines { @run_line(id, line, Clock.monotonic(), has_room) }
  @take_lines(id, Clock.monotonic()).join(", ")
}

test "the quota on patterns counts those of groups, and giving some up makes room" {
  var state = Bus { quotas: Quotas { patterns: 3 } }
  a = state.connect()
  b = state.connect()
  expect state.talk(a, ["sub x", "join g y z", "sub x", "join g y z"]) == "ok, ok, ok, ok"
  expect state.talk(a, ["sub w", "join h w"]) == "error over_quota, error over_quota"
  expect state.talk(b, ["pub w -", "join g y z"]) == "sent 0, ok"
  expect state.talk(a, ["leave g", "sub v", "sub w"]) == "ok, ok, ok"
}

test "the quota on questions counts only those that are open" {
  var state = Bus { quotas: Quotas { open_questions: 1 } }
  asker = state.connect()
  expect state.talk(state.connect(), ["sub q"]) == "ok"
  expect state.talk(asker, ["ask 10 q -", "ask 10 q -"]) == "asked 1 1, error over_quota"
  _ = tasks.sleep(10ms)
  expect state.talk(asker, []) == "closed 1 0"
  expect state.talk(asker, ["ask 10 q -"]) == "asked 2 1"
}

test "a question is unheard even if its asker is at its quota, or the bus is full" {
  var state = Bus { quotas: Quotas { open_questions: 1 } }
  asker = state.connect()
  expect state.talk(state.connect(), ["sub q"]) == "ok"
  expect state.talk(asker, ["ask 10 q -", "ask 10 other -"]) == "asked 1 1, unheard"
  expect state.talk(asker, ["ask 10 q -", "ask 10 other -"], has_room: false)
    == "error out_of_memory, unheard"
}

test "a client that one message makes too slow still gets all of its copies, and its response" {
  var state = Bus { quotas: Quotas { outbox_size: 200 } }
  a = state.connect()
  expect state.talk(a, ["sub x", "join g x"]) == "ok, ok"
  body = "b".repeat(200)
  expect state.talk(a, ["pub x - {body}", "ping"])
    == "msg - x - {body}, msg g x - {body}, sent 2, bye too_slow"
}

test "the laggard that holds the most is cut off first, and one that keeps up never is" {
  var state = Bus {}, tx = Tx.for_test()
  (far, near, healthy) = (state.connect(), state.connect(), state.connect())
  for (id, topic, count) in [(far, "far", 4), (near, "near", 2), (healthy, "healthy", 9)] {
    expect state.talk(id, ["sub {topic}"]) == "ok"
    body = "b".repeat(100_000 * count)
    for _ in 0..count {
      expect state.talk(state.connect(), ["pub {topic} - {body}"]) == "sent 1"
    }

    expect state.take_output(id, Clock.monotonic()).events.size == 1
  }

  state.fall_behind(near)
  state.fall_behind(far)
  expect state.remedies()
    == [(far, :drop_backlog), (near, :drop_backlog), (far, :hang_up), (near, :hang_up)]

  state.apply(edit tx, far, :drop_backlog)
  expect state.talk(far, ["ping"]) == "bye too_slow"

  // This one catches up just in time.
  expect state.talk(near, []).starts_with("msg - near")
  state.apply(edit tx, near, :drop_backlog)
  expect state.talk(near, ["ping", "pub far -"]) == "pong, sent 0"
  expect state.remedies().is_empty()
}

// A model of the whole bus, written from the rules in NOTES.md. There are few of each thing, so
// that random steps often meet.

type Who = ann | bo | cy
type Team = g | h
type MessageKey = unkeyed | k1 | k2

table Wanted | text: Str {
  exact      | "a.x"
  star       | "a.*"
  everything | ">"
}

table Topic | text: Str {
  ax        | "a.x"
  ay        | "a.y"
  b         | "b"
}

type Action =
  | sub(Wanted)
  | unsub(Wanted)
  | join(Team, Wanted)
  | leave(Team)
  | ack(Team)
  | publish(Topic, MessageKey)
  | ask(Topic, MessageKey, is_long: Bool)
  | reply(to_latest: Bool)
  | reconnect

data Worker { who: Who, team: Team, wanted: Wanted, burden: Int = 0 }
data Asked { number: Int, asker: Who, deadline: Int, heard: List<Who>, replied: List<Who> = [] }

// A line that a client was sent.
type Heard = (Who, Text)

type Model {
  listeners: List<(Who, Wanted)> = [],
  workers: List<Worker> = [],
  holders: Map<(Team, MessageKey), Who> = Map(),
  open: List<Asked> = [],
  last_number: Int = 0,
  now: Int = 0,
  due: List<Heard> = [],  // what the current step should have sent, besides its response
}

fn key_field(key: MessageKey) -> Str {
  if key is :unkeyed { "-" } else { key.name }
}

fn Model.remove_workers(edit self, leaves: fn(Worker) -> Bool) {
  for gone in @workers.filter(leaves) { @holders.retain((place, _) => place.0 != gone.team) }
  @workers.retain(worker => not leaves(worker))
}

// Returns who should have had a copy. The rules may leave a group a choice of members, so this
// looks in `seen` for the one that was chosen, and tests that it was allowed.
fn Model.deliver(edit self, verb: Str, topic: Topic, key: MessageKey, seen: [Heard]) -> List<Who> {
  tail = "{topic.text} {key_field(key)} body"
  var heard = Who.all.filter(who => {
    @listeners.any(each => each.0 == who and model.matches(each.1.text, topic.text))
  })

  for who in heard { @due.push((who, "{verb} - {tail}")) }

  for team in Team.all {
    members =
      @workers.filter(each => each.team == team and model.matches(each.wanted.text, topic.text))
    if members.is_empty() { continue }
    line = "{verb} {team.name} {tail}"
    chosen =
      members.first_where(each => seen.has((each.who, line))) else panic("{team} got no copy")
    if key is :unkeyed {
      expect members.all(other => chosen.burden <= other.burden)
    } else {
      expect @holders.get_or_insert((team, key), chosen.who) == chosen.who
    }

    for edit worker in @workers {
      if worker == chosen { worker.burden += 1 }
    }

    @due.push((chosen.who, line))
    heard.push(chosen.who)
  }

  heard
}

fn Model.number_to_answer(self, to_latest: Bool) -> Int {
  if to_latest { @last_number } else { @open.first()?.number else 1 }
}

fn Model.line_for(self, action: Action) -> Text? {
  match action {
    :sub(wanted) => "sub {wanted.text}"
    :unsub(wanted) => "unsub {wanted.text}"
    :join(team, wanted) => "join {team.name} {wanted.text}"
    :leave(team) => "leave {team.name}"
    :ack(team) => "ack {team.name}"
    :publish(topic, key) => "pub {topic.text} {key_field(key)} body"
    :ask(topic, key, is_long) =>
      "ask {if is_long { 20 } else { 2 }} {topic.text} {key_field(key)} body"
    :reply(to_latest) => "reply {@number_to_answer(to_latest)} body"
    :reconnect => none
  }
}

// Takes a step, and returns the response to it.
fn Model.act(edit self, who: Who, action: Action, seen: [Heard]) -> Text? {
  match action {
    :sub(wanted) => _ = @listeners.push_unique((who, wanted))
    :unsub(wanted) => {
      if not @listeners.has((who, wanted)) { return "error not_subscribed" }
      @listeners.retain(each => each != (who, wanted))
    }
    :join(team, wanted) => {
      members = @workers.filter(each => each.team == team)
      if members.any(each => each.wanted != wanted) { return "error patterns_differ" }
      if members.any(each => each.who == who) { return "ok" }
      @workers.push(Worker { who, team, wanted })
      @holders.retain((place, _) => place.0 != team)
    }
    :leave(team) => {
      if not @workers.any(each => each.who == who and each.team == team) {
        return "error not_a_member"
      }

      @remove_workers(each => each.who == who and each.team == team)
    }
    :ack(team) => {
      edit worker = @workers.first_where(each => each.who == who and each.team == team)
        else return "error not_a_member"
      if worker.burden == 0 { return "error nothing_to_ack" }
      worker.burden -= 1
    }
    :publish(topic, key) => return "sent {@deliver("msg", topic, key, seen).size}"
    :ask(topic, key, is_long) => {
      number = @last_number + 1
      heard = @deliver("question {number}", topic, key, seen)
      if heard.is_empty() { return "unheard" }
      @last_number = number
      @open.push(Asked { number, asker: who, deadline: @now + if is_long { 20 } else { 2 }, heard })
      return "asked {number} {heard.size}"
    }
    :reply(to_latest) => {
      number = @number_to_answer(to_latest)
      edit asked = @open.first_where(each => each.number == number and @now < each.deadline)
        else return "error question_closed"
      copies = asked.heard.count(each => each == who)
      if copies == 0 { return "error not_asked" }
      if asked.replied.count(each => each == who) == copies { return "error already_replied" }
      asked.replied.push(who)
      @due.push((asked.asker, "answer {number} body"))
    }
    :reconnect => {
      @listeners.retain(each => each.0 != who)
      @remove_workers(each => each.who == who)
      @open.retain(each => each.asker != who)
      for edit asked in @open { asked.heard.retain(each => each != who) }
      return none
    }
  }

  "ok"
}

fn Model.close_questions(edit self) {
  for asked in @open.filter(each => each.deadline <= @now) {
    @due.push((asked.asker, "closed {asked.number} {asked.replied.size}"))
  }

  @open.retain(each => each.deadline > @now)
}

fn in_order(lines: [Heard]) -> List<Text> { lines.map(((who, line)) => "{who}: {line}").sorted() }

test "the bus agrees with the model, and is empty once everyone has gone" (
  runs: [List<(Who, Action)>; 8],
) {
  var state = Bus {}, tx = Tx.for_test(), plain = Model {}
  var ids = Map.of(Who.all, who => (who, state.connect()))
  start = Clock.monotonic()

  // A generated list is often short, so several are joined.
  for (who, action) in runs.flat_map(steps => steps) {
    plain.now += 1
    now = start + Duration.from_ms(plain.now)
    if plain.line_for(action) is some(line) {
      state.run_line(ids[who], line, now)
    } else {
      state.disconnect(edit tx, ids[who])
      ids[who] = state.connect()
    }

    seen = Who.all.flat_map(each => state.take_lines(ids[each], now).map(line => (each, line)))
    if plain.act(who, action, seen) is some(response) { plain.due.push((who, response)) }
    plain.close_questions()
    expect in_order(seen) == in_order(replace(edit plain.due, []))
  }

  for _, id in ids { state.disconnect(edit tx, id) }
  expect state.clients.is_empty() and state.groups.is_empty() and state.questions.is_empty()
  expect state.lone_interests.is_empty() and state.group_interests.is_empty()
}
