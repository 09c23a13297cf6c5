// These tests call the bus directly, with no connections.
import ./command
import ./group { Group }
import ./model
import ./subject { Pattern }

// Runs a line as a connection would.
fn Bus.run_line(edit self, id: ClientId, line: Str, now: MonotonicTime, has_room: Bool = true) {
  var tx = Tx.for_test()
  request = command.parse(line) catch e { panic("the test has a bad line") }
  for name in @groups_to_clear(request).0 {
    @clear(name, now)
    @do_chores(now)
  }

  @end_overdue_groups(now)
  @run(edit tx, id, request, now, has_room) catch why { @refuse(edit tx, id, why) }
  @do_chores(now)
}

fn Bus.end_overdue_groups(edit self, now: MonotonicTime) {
  while @next_group_end() is some(due) and due <= now { @end_next_group() }
}

fn Bus.do_chores(edit self, now: MonotonicTime) {
  var tx = Tx.for_test(), next = @next_chore()
  while next is some(chore) { next = @do_chore(edit tx, chore, now) }
}

fn line_of(sent: Event) -> Text { "{sent.head()} {sent.body()}".trim_end() }

// Empties a client's outbox.
fn Bus.take_lines(edit self, id: ClientId, now: MonotonicTime) -> List<Text> {
  var lines = List<Text>(), tx = Tx.for_test()
  while not @close_questions(edit tx, id, now, max_step_cost) {}
  loop {
    events = @take_output(id).events
    @do_chores(now)
    if events.is_empty() { return lines }
    for each in events { lines.push(line_of(each)) }
  }
}

// Runs each line, and then returns all that the client has been sent.
fn Bus.talk(edit self, id: ClientId, lines: [Str], has_room: Bool = true) -> Text {
  for line in lines { @run_line(id, line, Clock.monotonic(), has_room) }
  @take_lines(id, Clock.monotonic()).join(", ")
}

test "the quota on patterns counts those of groups, and giving some up makes room" {
  var state = Bus { quotas: Quotas { patterns: 3 } }
  a = state.connect()
  b = state.connect()
  expect state.talk(a, ["sub x", "join g y z", "sub x", "join g y z"]) == "ok, ok, ok, ok"
  expect state.talk(a, ["sub w", "join h w"]) == "error over_quota, error over_quota"
  expect state.talk(b, ["pub w -", "join g y z"]) == "sent 0, ok"
  expect state.talk(a, ["leave g", "sub v", "sub w"]) == "ok, ok, ok"
}

test "the quota on questions counts only those that are open" {
  var state = Bus { quotas: Quotas { open_questions: 1 } }
  asker = state.connect()
  expect state.talk(state.connect(), ["sub q"]) == "ok"
  expect state.talk(asker, ["ask 10 q -", "ask 10 q -"]) == "asked 1 1, error over_quota"
  _ = tasks.sleep(10ms)
  expect state.talk(asker, []) == "closed 1 0"
  expect state.talk(asker, ["ask 10 q -"]) == "asked 2 1"
}

test "a question is unheard even if its asker is at its quota, or the bus is full" {
  var state = Bus { quotas: Quotas { open_questions: 1 } }
  asker = state.connect()
  expect state.talk(state.connect(), ["sub q"]) == "ok"
  expect state.talk(asker, ["ask 10 q -", "ask 10 other -"]) == "asked 1 1, unheard"
  expect state.talk(asker, ["ask 10 q -", "ask 10 other -"], has_room: false)
    == "error out_of_memory, unheard"
}

test "so is one that only groups with no members match, and nobody is cut off for it" {
  var state = Bus {}
  (paused, asker, worker) = (state.connect(), state.connect(), state.connect())
  expect state.talk(paused, ["work 0 v other"]) == "ok"
  expect state.talk(worker, [
    "work 0 w jobs", "keep 60000 w", "work 0 k kept", "keep 60000 k", "leave k",
  ]) == "ok, ok, ok, ok, ok"
  expect state.needs(asker, command.parse("ask 3000 kept - x")) == Needs {}
  expect state.talk(asker, ["ask 3000 kept - x"], has_room: false) == "unheard"

  for n in 1..=10_000 {
    expect state.talk(asker, ["ask 600000 other - x"]) == "asked {n} 1"
  }

  expect state.talk(asker, ["ask 3000 jobs - x"]) == "error over_quota"
  expect state.talk(worker, ["leave w"]) == "ok"
  expect state.talk(asker, ["ask 3000 jobs - x"]) == "unheard"
}

test "subscriptions are refused first, then questions, and messages never" {
  var state = Bus { share: 1 << 20 }, tx = Tx.for_test()
  (worker, hoarder, asker) = (state.connect(), state.connect(), state.connect())
  full = "error out_of_memory"
  expect state.talk(worker, ["sub q", "join g q"]) == "ok, ok"
  for n in 0..2000 { _ = state.talk(hoarder, ["sub {n}"]) }
  expect state.talk(worker, ["sub new", "join new q"]) == "{full}, {full}"

  for n in 1..=1000 { expect state.talk(asker, ["ask 10 q -"]) == "asked {n} 2" }
  expect state.talk(asker, ["ask 10 q -"; 5]).ends_with(full)
  expect state.talk(asker, ["ask 10 nobody -", "pub q -"]) == "unheard, sent 2"
  _ = state.talk(worker, [])
  expect state.talk(worker, ["reply 1", "sub q", "join g q", "join g other"])
    == "ok, ok, ok, error patterns_differ"

  state.disconnect(edit tx, hoarder, Clock.monotonic())
  expect state.talk(asker, ["sub new", "ask 10 q -"]).starts_with("answer 1, ok, asked")
}

test "a client that one message makes too slow still gets all of its copies, and its response" {
  var state = Bus { quotas: Quotas { outbox_size: 200 } }
  a = state.connect()
  expect state.talk(a, ["sub x", "join g x"]) == "ok, ok"
  body = "b".repeat(200)
  expect state.talk(a, ["pub x - {body}", "ping"])
    == "msg - x - {body}, msg g x - {body}, sent 2, bye too_slow"
}

test "an asker that stops sending keeps just the questions that are due within a minute" {
  var state = Bus {}, tx = Tx.for_test()
  (worker, asker) = (state.connect(), state.connect())
  start = Clock.monotonic()
  state.run_line(worker, "sub q", start)
  for line in ["ask 70001 q -", "ask 70000 q -"] { state.run_line(asker, line, start) }
  state.end_input(edit tx, asker, start + 10s)
  expect state.talk(worker, ["reply 1", "reply 2"]).ends_with("error question_closed, ok")
  expect state.take_lines(asker, start + 70s).join(", ")
    == "asked 1 1, asked 2 1, answer 2, closed 2 1"
}

test "an asker that has stopped sending can still be too slow, which ends its questions" {
  var state = Bus { quotas: Quotas { outbox_size: 300 } }, tx = Tx.for_test()
  (worker, asker) = (state.connect(), state.connect())
  expect state.talk(worker, ["sub q"]) == "ok"
  expect state.talk(asker, ["ask 1000 q -", "ask 1000 q -"]) == "asked 1 1, asked 2 1"
  state.end_input(edit tx, asker, Clock.monotonic())
  body = "b".repeat(300)
  expect state.talk(worker, ["reply 1 {body}", "reply 2"]).ends_with("ok, error question_closed")
  expect state.talk(asker, []) == "answer 1 {body}, bye too_slow"
}

test "the laggard that holds the most is cut off first, and one that keeps up never is" {
  var state = Bus {}, tx = Tx.for_test()
  (far, near, healthy) = (state.connect(), state.connect(), state.connect())
  for (id, topic, count) in [(far, "far", 4), (near, "near", 2), (healthy, "healthy", 9)] {
    expect state.talk(id, ["sub {topic}"]) == "ok"
    body = "b".repeat(100_000 * count)
    for _ in 0..count {
      expect state.talk(state.connect(), ["pub {topic} - {body}"]) == "sent 1"
    }

    expect state.take_output(id).events.size == 1
  }

  state.fall_behind(near)
  state.fall_behind(far)
  expect state.remedies()
    == [(far, :drop_backlog), (near, :drop_backlog), (far, :hang_up), (near, :hang_up)]

  state.apply(edit tx, far, :drop_backlog, Clock.monotonic())
  expect state.talk(far, ["ping"]) == "bye too_slow"

  // This one catches up just in time.
  expect state.talk(near, []).starts_with("msg - near")
  state.apply(edit tx, near, :drop_backlog, Clock.monotonic())
  expect state.talk(near, ["ping", "pub far -"]) == "pong, sent 0"
  expect state.remedies().is_empty()
}

test "a question's copies are dropped from all of its groups when its asker goes" {
  var state = Bus {}, tx = Tx.for_test()
  (worker, asker) = (state.connect(), state.connect())
  for n in 0..300 { expect state.talk(worker, ["work 0 g{n} q"]) == "ok" }
  expect state.talk(asker, ["ask 10 q -", "pub q -", "ask 10 q k"])
    == "asked 1 300, sent 300, asked 2 300"
  state.disconnect(edit tx, asker, Clock.monotonic())
  state.do_chores(Clock.monotonic())
  for n in 0..300 { expect state.talk(worker, ["status g{n}"]) == "group 1 0 1" }
}

test "questions end a few at a time, earliest first, and the spared ones stay" {
  var state = Bus {}, tx = Tx.for_test()
  (worker, asker) = (state.connect(), state.connect())
  now = Clock.monotonic()
  for n in 0..4 { expect state.talk(worker, ["work 0 g{n} q"]) == "ok" }
  for ms in [50, 10, 40, 20, 30, 60, 70] { state.run_line(asker, "ask {ms} q -", now) }
  _ = state.talk(asker, [])

  expect not state.close_questions(edit tx, asker, now + 30ms, max_cost: 11)
  state.do_chores(now)
  expect state.talk(asker, ["status g3"]) == "closed 2 0, closed 4 0, group 1 0 5"
  expect not state.forget_questions(asker, now + 40ms, max_cost: 8)
  state.do_chores(now)
  expect state.talk(asker, ["status g0"]) == "group 1 0 3"
  expect state.forget_questions(asker, now + 40ms, max_cost: 8)
  expect state.take_lines(asker, now + 1s).join(", ") == "closed 5 0, closed 3 0"
  expect state.talk(worker, ["status g0"]) == "group 1 0 0"
}

test "no copy is handed out from the deadline on, even if the question has yet to be closed" {
  var state = Bus {}
  (worker, asker) = (state.connect(), state.connect())
  start = Clock.monotonic()
  state.run_line(worker, "work 0 g q", start)
  for line in ["ask 10 q -", "ask 11 q -"] { state.run_line(asker, line, start) }
  state.run_line(worker, "work 1 g q", start + 10ms)
  expect state.talk(worker, ["status g"]) == "ok, question 2 g q -, ok, group 1 1 0"
}

fn Bus.key_held_by(self, id: ClientId, group_name: Name) -> Name {
  keys = List.filled_by(50, n => Name.of("k{n + 10}") else panic("it's a name"))
  keys.first_where(key => @subscriptions.groups.at(group_name).holder_of(key) == id)
    else panic("it holds no key")
}

test "past a group's limit, its largest backlog is dropped, whichever copy came last" {
  var state = Bus { quotas: Quotas { group_size: 3 * 69 } }
  (a, b, shop) = (state.connect(), state.connect(), state.connect())
  for id in [a, b] { expect state.talk(id, ["work 0 g q"]) == "ok" }
  (for_a, for_b) = ("pub q {state.key_held_by(a, "g")}", "pub q {state.key_held_by(b, "g")}")
  expect state.talk(shop, [for_b, for_a, for_a, "status g"]).ends_with("sent 1, group 2 0 3")
  expect state.talk(shop, ["pub q -", "status g"]) == "sent 1, group 1 0 2"
  expect state.talk(a, []) == "bye too_slow" and state.talk(b, []) == ""
}

test "every member is too slow for the copies with no key, and none inherits from another" {
  var state = Bus { quotas: Quotas { group_size: 150 } }
  (a, b, c, shop) = (state.connect(), state.connect(), state.connect(), state.connect())
  expect state.talk(a, ["work 0 g q", "work 0 h r"]) == "ok, ok"
  expect state.talk(b, ["work 0 g q", "join h r"]) == "ok, ok"
  expect state.talk(c, ["join h r"]) == "ok"
  key = "k{each(0..20)}"
  expect state.talk(shop, ["pub r {key}"]) == "sent 1"
  at_once = state.talk(b, [])

  expect state.talk(shop, ["pub q -"; 4]) == "sent 1, sent 1, sent 1, sent 0"
  for id in [a, b] { expect state.talk(id, []) == "bye too_slow" }
  expect at_once + state.talk(c, []) == "msg h r {key}"
}

test "a member isn't too slow for taking all that a group can hold" {
  var state = Bus {}, tx = Tx.for_test()
  (worker, shop) = (state.connect(), state.connect())
  expect state.talk(worker, ["work 0 g q"]) == "ok"
  request = command.parse("pub q - {"x".repeat((1 << 20) - 66)}")
  for _ in 0..32 {
    state.run(edit tx, shop, request, Clock.monotonic(), has_room: true)
  }

  state.run_line(worker, "work 32 g q", Clock.monotonic())
  expect state.talk(shop, ["status g"]).ends_with("group 1 32 0")
}

test "a group can be taken over until the moment that its time is up" {
  var state = Bus {}
  (first, next) = (state.connect(), state.connect())
  start = Clock.monotonic()
  for line in ["join g q", "keep 10 g", "leave g", "pub q -"] { state.run_line(first, line, start) }
  (delay, brought) = each((9999us, "msg g q -, ok"), (10ms, "ok"))
  state.run_line(next, "join g q", start + delay)
  expect state.talk(next, []) == brought
}

test "a group can be kept and taken over however full the bus is, but only within the quota" {
  var state = Bus { share: 1 << 20, quotas: Quotas { patterns: 2000 } }
  (first, next, hoarder) = (state.connect(), state.connect(), state.connect())
  expect state.talk(hoarder, ["sub 0"]) == "ok" and state.talk(first, ["join g q"]) == "ok"
  expect state.talk(first, ["keep 10 g", "leave g"], has_room: false) == "ok, ok"
  for n in 1..2000 { _ = state.talk(hoarder, ["sub {n}"]) }
  expect state.talk(first, ["sub 0", "sub 1", "sub 2", "pub q -"]).ends_with("memory, sent 1")

  var strict = Bus { ..state, quotas: Quotas { patterns: 0 } }
  expect strict.talk(next, ["join g q", "status g"]) == "error over_quota, group 0 0 1"
  expect state.needs(next, command.parse("join g q")) == Needs {}
  expect state.talk(next, ["join g q"], has_room: false) == "msg g q -, ok"
}

test "all that a group with no members holds is one backlog, and the group ends with it" {
  var state = Bus { quotas: Quotas { group_size: 3 * 69 } }
  (a, b, shop) = (state.connect(), state.connect(), state.connect())
  for id in [a, b] {
    expect state.talk(id, ["work 0 g q", "keep 10 g"]) == "ok, ok"
  }

  expect state.talk(shop, ["pub q {state.key_held_by(a, "g")}", "pub q - xyz"]) == "sent 1, sent 1"
  for id in [a, b] { expect state.talk(id, ["leave g"]) == "ok" }
  expect state.talk(shop, ["pub q key", "status g"]) == "sent 1, group 0 0 3"
  expect state.largest_backlog() is some((_, size)) and size == 3 * 69
  expect state.talk(shop, ["pub q -", "status g", "pub q -"]) == "sent 1, group 0 0 0, sent 0"
  for id in [a, b] { expect state.talk(id, ["ping"]) == "pong" }
}

test "a group outlives members that were too slow, with the backlogs that weren't dropped" {
  var state = Bus { quotas: Quotas { group_size: 3 * 69 } }
  (worker, shop) = (state.connect(), state.connect())
  expect state.talk(worker, ["work 0 g q", "keep 10 g"]) == "ok, ok"
  expect state.talk(shop, ["pub q -", "pub q key", "pub q -", "pub q -", "status g"])
    .ends_with("sent 1, group 0 0 1")
  expect state.talk(worker, []) == "bye too_slow"
  expect state.talk(shop, ["join g q"]) == "msg g q key, ok"
}

test "groups with no members give way largest first, but only ahead of smaller backlogs" {
  var state = Bus {}
  (worker, reader, shop) = (state.connect(), state.connect(), state.connect())
  for (name, size) in [("a", 200), ("b", 500), ("c", 0), ("d", 400), ("e", 300)] {
    _ = state.talk(worker, ["join {name} {name}", "keep 10 {name}", "leave {name}"])
    if size > 0 {
      expect state.talk(shop, ["pub {name} - {"x".repeat(size)}"]) == "sent 1"
    }
  }

  expect state.largest_vacant_groups().join(" ") == "b d e a"
  expect state.talk(worker, ["work 0 e e"]) == "ok"
  expect state.largest_vacant_groups().join(" ") == "b d"
  expect state.talk(reader, ["sub r"]) == "ok"
  expect state.talk(shop, ["pub r - {"x".repeat(450)}"]) == "sent 1"
  state.fall_behind(reader)
  expect state.largest_vacant_groups().join(" ") == "b"
}

test "of very many groups with no members, it's the largest that are listed" {
  var state = Bus {}
  worker = state.connect()
  for n in 0..5000 {
    _ = state.talk(worker, ["join g{n + 1000} {n}", "keep 10 g{n + 1000}", "leave g{n + 1000}"])
    _ = state.talk(worker, ["pub {n} - {"x".repeat(if n % 5 == 0 { 0 } else { 10 })}"])
  }

  listed = state.largest_vacant_groups()
  expect listed.size == 4096
  expect listed[..4000].all(name => not name.ends_with("0") and not name.ends_with("5"))
}

test "the commands that are still run during a shutdown find no group that's kept" {
  var state = Bus {}, tx = Tx.for_test()
  (worker, busy) = (state.connect(), state.connect())
  expect state.talk(worker, ["work 0 g q", "keep 10 g", "work 0 h q", "keep 10 h", "leave h"])
    == "ok, ok, ok, ok, ok"
  expect state.talk(busy, ["pub q -"]) == "sent 2"
  state.dismiss(edit tx, worker, :shutting_down, Clock.monotonic())
  expect state.talk(busy, ["pub q -", "join g q", "keep 10 g", "leave g", "pub q -"])
    == "sent 0, ok, ok, ok, sent 0"
}

// The commands that a fleet's workers send together. Each starts as a member or not, as they need.
table Errand | line: Str    | is_member: Bool {
  join       | "join w q"   | false
  work       | "work 2 w q" | false
  pause      | "work 0 w q" | false
  resume     | "work 3 w q" | true
  leave      | "leave w"    | true
}

test "workers that come and go together each get just their own keys' copies, in order" (
  errands: List<Errand>,
) {
  var state = Bus {}, tx = Tx.for_test()
  now = Clock.monotonic()
  (stayer, shop) = (state.connect(), state.connect())
  fleet = errands.first_items(100).map(errand => (state.connect(), errand))
  for id in [stayer] + fleet.filter(each => each.1.is_member).map(each => each.0) {
    expect state.talk(id, ["work 0 w q"]) == "ok"
  }

  keys = List.filled_by(200, n => as_name("k{n % 60}"))
  for n, key in keys { expect state.talk(shop, ["pub q {key} {n}"]) == "sent 1" }
  moves = fleet.filter_map(((id, errand)) => {
    state.move_for(id, command.parse(errand.line), has_room: true)
  })

  state.regroup("w", moves, now)
  state.do_chores(now)

  for (id, errand) in fleet {
    expect state.finish(edit tx, id, command.parse(errand.line))
    state.do_chores(now)
    team = state.subscriptions.groups.at("w")
    own = List.filled_by(200, n => n).filter(n => team.holder_of(keys[n]) == id)
    room = match errand {
      :join => 200
      :work => 2
      :resume => 3
      :pause | :leave => 0
    }

    expect team.has(id) == (errand is not :leave)
    expect state.take_lines(id, now)
      == own.first_items(room).map(n => "msg w q {keys[n]} {n}") + ["ok"]
  }

  expect state.talk(stayer, []) == ""
}

test "an arrival that's refused, or whose group has ended, is left for `run`" {
  var state = Bus { quotas: Quotas { patterns: 1 } }, tx = Tx.for_test()
  (first, busy, late) = (state.connect(), state.connect(), state.connect())
  expect state.talk(first, ["work 0 w q", "pub q k"]) == "ok, sent 1"
  expect state.talk(busy, ["sub x"]) == "ok"
  request = command.parse("join w q")
  for id in [busy, late] {
    move = state.move_for(id, request, has_room: true) else panic("it's an arrival")
    if id == late {
      expect state.talk(first, ["status w", "leave w"]) == "group 1 0 1, ok"
    }

    state.regroup("w", [move], Clock.monotonic())
    state.do_chores(Clock.monotonic())
    expect not state.finish(edit tx, id, request) and state.talk(id, []) == ""
  }
}

test "an arrival that's made in steps has to leave room for questions, counting those that are open" {
  var state = Bus { share: memory.question_room + 10_000 }
  (first, asker, late) = (state.connect(), state.connect(), state.connect())
  (count, is_admitted) = each((0, true), (30, false))
  expect state.talk(first, ["work 0 w q", "sub all"]) == "ok, ok"
  for n in 1..=count { expect state.talk(asker, ["ask 10 all -"]) == "asked {n} 1" }
  move = state.move_for(late, command.parse("work 0 w q"), has_room: true) else panic("it's new")
  state.regroup("w", [move], Clock.monotonic())
  expect state.subscriptions.is_member(late, "w") == is_admitted
}

test "a client that's going only counts as a member where it has no room and over 256 copies wait" {
  var state = Bus {}
  (goes, heir, shop) = (state.connect(), state.connect(), state.connect())
  expect state.talk(goes, ["sub q", "join open q", "work 0 short q", "work 0 long jobs"])
      .count("ok")
    == 4
  expect state.talk(heir, ["work 0 long jobs"]) == "ok"
  expect state.cost_to_shed(goes) is none
  for n in 0..300 { expect state.talk(shop, ["pub jobs {n}"]) == "sent 1" }

  expect state.talk(goes, ["work 0 medium other"]) == "ok"
    and state.talk(shop, ["pub other -"]) == "sent 1"
  expect state.cost_to_shed(goes) is not none
  state.stop_copies(goes)
  expect state.talk(shop, ["pub q -", "status long"]) == "sent 0, group 2 0 300"
  expect state.shed(goes, 10, Clock.monotonic()) and state.costly_groups(goes).join(" ") == "long"
  expect state.talk(shop, ["status medium", "status long"]) == "group 0 0 0, group 2 0 300"
}

test "a question is only heard by a group of workers that have gone if over 256 copies wait there" {
  var state = Bus {}
  (goes, shop) = (state.connect(), state.connect())
  (count, response) = each((256, "unheard"), (257, "asked 1 1"))
  expect state.talk(goes, ["work 0 w jobs"]) == "ok"
  for _ in 0..count { expect state.talk(shop, ["pub jobs -"]) == "sent 1" }
  state.stop_copies(goes)
  expect state.talk(shop, ["ask 10 jobs -"]) == response and state.talk(goes, []) == ""
}

test "a worker that's going doesn't inherit the copies of one that's cut off" {
  var state = Bus {}, tx = Tx.for_test()
  (slow, goes, stays, shop) = (state.connect(), state.connect(), state.connect(), state.connect())
  expect state.talk(slow, ["work 0 w jobs"]) == "ok"
  for id in [goes, stays] { expect state.talk(id, ["join w jobs"]) == "ok" }
  for n in 0..50 { expect state.talk(shop, ["pub jobs {n}"]) == "sent 1" }
  early = state.talk(goes, []).count("msg")
  state.stop_copies(goes)
  state.dismiss(edit tx, slow, :too_slow, Clock.monotonic())
  state.do_chores(Clock.monotonic())
  expect state.talk(goes, []) == "" and state.talk(stays, []).count("msg") == 50 - early
}

// A model of the whole bus, written from the rules in NOTES.md. There are few of each thing, so
// that random steps often meet.

type Who = ann | bo | cy
type Team = g | h
type MessageKey = unkeyed | k1 | k2

// A `long` question comes within a minute of its deadline after a few steps.
table Patience | ms: Int {
  short        | 2
  medium       | 20
  long         | 60_005
}

table Pace | limit: Int {
  paused   | 0
  single   | 1
  double   | 2
}

table Grace | ms: Int {
  no_time   | 0
  brief     | 3
  ample     | 40
}

type Word = a | b
type Slot = a | b | star

// A pattern or a subject of one to three words.
data Wanted { first: Slot?, second: Slot?, last: Slot, has_tail: Bool }
data Topic { first: Word?, second: Word?, last: Word }

fn Wanted.text(self) -> Text {
  var words = [@first, @second, @last].filter_map(slot => slot).map(slot => "{slot.name}")
  if @has_tail { words[words.size - 1] = ">" }
  words.join(".").replace("star", "*")
}

fn Topic.text(self) -> Text {
  [@first, @second, @last].filter_map(word => word).map(word => word.name).join(".")
}

// Some of these refer to what's already there, since a random pattern would seldom hit it.
type Action =
  | sub(Wanted)
  | unsub(Wanted)
  | unsub_oldest
  | join(Team, Wanted, Wanted?, Wanted?)
  | join_the_others(Team)
  | work(Team, Pace)
  | work_on(Team, Pace, Wanted)
  | status(Team)
  | keep(Team, Grace)
  | leave(Team)
  | ack(Team)
  | publish(Topic, MessageKey)
  | ask(Topic, MessageKey, Patience)
  | reply(to_latest: Bool)
  | trouble(Trouble)

type Trouble = reconnect | stop_sending | stop_reading | start_reading | be_cut_off | fill_memory

const small_quotas = Quotas { group_size: 330, outbox_size: 400, patterns: 4, open_questions: 2 }
const small_subscription_room = 6000

data Worker {
  who: Who,
  team: Team,
  wanted: Set<Text>,
  limit: Int?,
  burden: Int = 0,
  last_turn: Int = 0,
}

// A group that has no members.
data Vacancy { team: Team, wanted: Set<Text>, ends: Int }

// A copy that a group hasn't handed out.
data Job { team: Team, key: MessageKey, number: Int?, line: Text }

data Asked {
  number: Int,
  asker: Who,
  deadline: Int,
  heard: List<Who>,
  size: Int,
  replied: List<Who> = [],
}

// A line that a client was sent.
type Heard = (Who, Text)

data Connection { backlog: List<Text> = [], is_reading: Bool = true, has_left: Bool = false }

type Model {
  ids: Map<Who, ClientId>,
  connections: Map<Who, Connection> = Map.of(Who.all, who => (who, Connection {})),
  listeners: List<(Who, Text)> = [],
  workers: List<Worker> = [],
  keep_times: Map<Team, Int> = Map(),
  vacancies: List<Vacancy> = [],
  holders: Map<(Team, MessageKey), Who> = Map(),
  jobs: List<Job> = [],  // earliest first
  turns: Int = 0,
  open: List<Asked> = [],
  last_number: Int = 0,
  now: Int = 0,
  full_until: Int = 0,
  due: List<Heard> = [],  // what the current step should have queued
}

fn key_field(key: MessageKey) -> Str {
  if key is :unkeyed { "-" } else { key.name }
}

// No two are the same, so a line that's repeated or out of order shows.
fn Model.body(self) -> Text { "body-{@now}" }

fn Model.has_room(self) -> Bool { @now >= @full_until }

fn Model.remove_workers(edit self, leaves: fn(Worker) -> Bool) {
  for gone in @workers.filter(leaves) {
    @holders.retain((place, _) => place.0 != gone.team)
    @workers.retain(worker => worker != gone)
    if not @workers.any(each => each.team == gone.team) {
      ends = @now + (@keep_times.get(gone.team) else 0)
      @vacancies.push(Vacancy { team: gone.team, wanted: gone.wanted, ends })
    }
  }

  @end_overdue_groups()
}

fn Model.end_overdue_groups(edit self) {
  for each in @vacancies.filter(each => each.ends <= @now) { @end_group(each.team) }
}

fn Model.end_group(edit self, team: Team) {
  @vacancies.retain(each => each.team != team)
  @keep_times.swap_remove(team)
  @jobs.retain(job => job.team != team)
}

fn Model.is_vacant(self, team: Team) -> Bool { @vacancies.any(each => each.team == team) }

// This is none if there's no such group.
fn Model.patterns_of(self, team: Team) -> Set<Text>? {
  @workers.first_where(each => each.team == team)?.wanted
    else @vacancies.first_where(each => each.team == team)?.wanted
}

fn Model.remove(edit self, who: Who) {
  @stop_sending(who)
  @open.retain(each => each.asker != who)
  @drop_orphans()
}

fn Model.is_finished(self, who: Who) -> Bool {
  @connections[who].has_left and not @open.any(each => each.asker == who)
}

fn Model.stop_sending(edit self, who: Who) {
  now = @now
  @connections[who].has_left = true
  @listeners.retain(each => each.0 != who)
  @remove_workers(each => each.who == who)
  @open.retain(each => each.asker != who or each.deadline - now <= 60_000)
  for edit asked in @open { asked.heard.retain(each => each != who) }
  @drop_orphans()
}

fn Model.listeners_to(self, topic: Topic) -> List<Who> {
  Who.all.filter(
    who => @listeners.any(each => each.0 == who and model.matches(each.1, topic.text()))
  )
}

fn Model.teams_on(self, topic: Topic) -> List<Team> {
  Team.all.filter(team => {
    @patterns_of(team) is some(wanted) and wanted.any(each => model.matches(each, topic.text()))
  })
}

// Returns how many copies there are, of a message or of the question with this number.
fn Model.deliver(edit self, number: Int?, topic: Topic, key: MessageKey) -> Int {
  verb: Text = if number is some(asked) { "question {asked}" } else { "msg" }
  tail = "{topic.text()} {key_field(key)} {@body()}"
  listeners = @listeners_to(topic)
  teams = @teams_on(topic)
  for who in listeners { @due.push((who, "{verb} - {tail}")) }
  for team in teams {
    @jobs.push(Job { team, key, number, line: "{verb} {team.name} {tail}" })
  }

  @hand_out()
  listeners.size + teams.size
}

// The rules don't say which member holds a key, only that it depends on who the members are. So
// this asks a new group of those members.
fn Model.holder_of(self, job: Job) -> Who? {
  if job.key is :unkeyed or @is_vacant(job.team) { return none }
  ids = @workers.filter(each => each.team == job.team).map(each => @ids[each.who])
  var same = Group.new(Set(), ids[0], none)
  for id in ids { same.join(id, none) }
  Who.all.first_where(who => @ids[who] == same.holder_of(as_name(job.key.name)))
}

// The members that may take a job when they have room.
fn Model.workers_for(self, job: Job) -> List<Worker> {
  holder = @holder_of(job)
  @workers.filter(each => each.team == job.team and (holder is none or holder == each.who))
}

fn Model.taker_of(self, job: Job) -> Worker? {
  @workers_for(job)
    .filter(each => each.burden < (each.limit else Int.max_value()))
    .min_by(each => (each.burden, each.last_turn, @ids[each.who]))
}

// Hands out the earliest job that can go, until none can.
fn Model.hand_out(edit self) {
  while @jobs.find_where(job => @taker_of(job) is not none) is some(at) {
    job = @jobs.remove(at)
    chosen = @taker_of(job) else panic("it can go")
    if job.number is some(number) {
      edit asked = @open.first_where(each => each.number == number) else panic("it's open")
      if asked.deadline <= @now { continue }
      asked.heard.push(chosen.who)
    }

    if job.key is not :unkeyed {
      expect @holders.get_or_insert((job.team, job.key), chosen.who) == chosen.who
    }

    @turns += 1
    edit worker = @workers.first_where(each => each == chosen) else panic("it's a member")
    worker.burden += 1
    worker.last_turn = @turns
    @due.push((chosen.who, job.line))
  }
}

// A job is lost with its question.
fn Model.drop_orphans(edit self) {
  @jobs.retain(job => job.number is none or @open.any(each => job.number == each.number))
}

fn Model.backlog_with(self, job: Job) -> List<Job> {
  @jobs.filter(each => each.team == job.team and @holder_of(each) == @holder_of(job))
}

fn total_weight(jobs: [Job]) -> Int { jobs.sum(job => weight(job.line)) }

// Drops backlogs until no group is over its limit, and returns who was too slow.
fn Model.trim(edit self) -> List<Who> {
  var slow = List<Who>()
  for team in Team.all {
    loop {
      held = @jobs.filter(job => job.team == team)
      if total_weight(held) <= small_quotas.group_size { break }
      first = held.min_by(job => -total_weight(@backlog_with(job))) else panic("it holds some")
      slow += @workers_for(first).map(each => each.who)
      dropped = @backlog_with(first)
      @jobs.retain(job => not dropped.has(job))
      if @is_vacant(team) { @end_group(team) }
    }
  }

  slow
}

fn Model.number_to_answer(self, to_latest: Bool) -> Int {
  if to_latest { @last_number } else { @open.first()?.number else 1 }
}

// The patterns that an action names.
fn Model.patterns_in(self, who: Who, action: Action) -> List<Text> {
  match action {
    :sub(wanted) | :unsub(wanted) | :work_on(_, _, wanted) => [wanted.text()]
    :unsub_oldest => [@listeners.first_where(each => each.0 == who)?.1 else ">"]
    :join(_, first, second, third) => {
      [first.text()] + [second, third].filter_map(each => each?.text())
    }
    :join_the_others(team) | :work(team, _) => {
      wanted = @patterns_of(team) else return [">"]
      wanted.keys().reversed()
    }
    else => []
  }
}

fn Model.line_for(self, who: Who, action: Action) -> Text? {
  patterns = @patterns_in(who, action).join(" ")
  match action {
    :sub(_) => "sub {patterns}"
    :unsub(_) | :unsub_oldest => "unsub {patterns}"
    :join(team, _, _, _) | :join_the_others(team) => "join {team.name} {patterns}"
    :work(team, pace) | :work_on(team, pace, _) => "work {pace.limit} {team.name} {patterns}"
    :status(team) => "status {team.name}"
    :keep(team, grace) => "keep {grace.ms} {team.name}"
    :leave(team) => "leave {team.name}"
    :ack(team) => "ack {team.name}"
    :publish(topic, key) => "pub {topic.text()} {key_field(key)} {@body()}"
    :ask(topic, key, patience) => "ask {patience.ms} {topic.text()} {key_field(key)} {@body()}"
    :reply(to_latest) => "reply {@number_to_answer(to_latest)} {@body()}"
    :trouble(_) => none
  }
}

fn Model.is_over_quota(self, who: Who, more_patterns: Int) -> Bool {
  in_groups = @workers.filter(each => each.who == who).sum(each => each.wanted.size)
  @listeners.count(each => each.0 == who) + in_groups + more_patterns > small_quotas.patterns
}

fn as_pattern(text: Str) -> Pattern { Pattern.of(text) else panic("it's a pattern") }

fn as_name(text: Str) -> Name { Name.of(text) else panic("it's a name") }

// What clients share is counted once. A group with no members has a place for one.
fn Model.size_with(self, listeners: [(Who, Text)], workers: [Worker]) -> Int {
  patterns = Set.of(listeners.map(each => as_pattern(each.1))).keys()
  groups = Team.all.filter_map(team => {
    wanted = try (workers.first_where(each => each.team == team)?.wanted else @patterns_of(team))
    memory.for_group(try Name.of(team.name), Set.of(wanted.map(each => as_pattern(each))))
  })

  listeners.sum(each => memory.for_place(each.1))
    + workers.sum(each => memory.for_place(each.team.name))
    + @vacancies.sum(each => memory.for_place(each.team.name))
    + patterns.sum(each => memory.for_pattern(each))
    + groups.sum()
}

fn Model.questions_size(self) -> Int { @open.sum(each => each.size) }

fn Model.can_hold(self, listeners: [(Who, Text)], workers: [Worker]) -> Bool {
  @has_room() and @size_with(listeners, workers) + @questions_size() <= small_subscription_room
}

// Carries out a command, and returns the response to it.
fn Model.respond(edit self, who: Who, action: Action) -> Text {
  if action is :ask(topic, _, _)
      and @listeners_to(topic).is_empty()
      and not @workers.any(each => @teams_on(topic).has(each.team)) {
    return "unheard"
  }

  has_body = action is :publish(_, _) | :ask(_, _, _) | :reply(_)
  if has_body and not @has_room() { return "error out_of_memory" }

  patterns = @patterns_in(who, action)
  match action {
    :sub(_) => {
      if @listeners.has((who, patterns[0])) { return "ok" }
      if @is_over_quota(who, 1) { return "error over_quota" }
      listeners = @listeners + [(who, patterns[0])]
      if not @can_hold(listeners, @workers) { return "error out_of_memory" }
      @listeners = listeners
    }
    :unsub(_) | :unsub_oldest => {
      at = @listeners.find((who, patterns[0])) else return "error not_subscribed"
      @listeners.remove(at)
    }
    :join(team, _, _, _) | :join_the_others(team) | :work(team, _) | :work_on(team, _, _) => {
      limit: Int? = if action is :work(_, pace) | :work_on(_, pace, _) { pace.limit } else { none }
      wanted = Set.of(patterns)
      if @patterns_of(team) is some(theirs) and theirs != wanted { return "error patterns_differ" }
      if edit @workers.first_where(each => each.who == who and each.team == team) is some(worker) {
        worker.limit = limit else worker.limit
        return "ok"
      }

      if @is_over_quota(who, wanted.size) { return "error over_quota" }
      workers = @workers + [Worker { who, team, wanted, limit }]
      if not (@is_vacant(team) or @can_hold(@listeners, workers)) { return "error out_of_memory" }
      @workers = workers
      @vacancies.retain(each => each.team != team)
      @holders.retain((place, _) => place.0 != team)
    }
    :keep(team, grace) => {
      if not @workers.any(each => each.who == who and each.team == team) {
        return "error not_a_member"
      }

      @keep_times[team] = grace.ms
    }
    :leave(team) => {
      if not @workers.any(each => each.who == who and each.team == team) {
        return "error not_a_member"
      }

      @remove_workers(each => each.who == who and each.team == team)
    }
    :ack(team) => {
      edit worker = @workers.first_where(each => each.who == who and each.team == team)
        else return "error not_a_member"
      if worker.burden == 0 { return "error nothing_to_ack" }
      worker.burden -= 1
    }
    :status(team) => {
      members = @workers.filter(each => each.team == team)
      held = @jobs.count(job => job.team == team)
      return "group {members.size} {members.sum(each => each.burden)} {held}"
    }
    :publish(topic, key) => return "sent {@deliver(none, topic, key)}"
    :ask(topic, key, patience) => {
      if @open.count(each => each.asker == who) >= small_quotas.open_questions {
        return "error over_quota"
      }

      @last_number += 1
      number = @last_number
      deadline = @now + patience.ms
      @open.push(Asked { number, asker: who, deadline, heard: @listeners_to(topic), size: 0 })
      count = @deliver(number, topic, key)
      held = @jobs.filter(job => job.number == number).map(job => as_name(job.team.name))
      edit asked = @open[@open.size - 1]
      hearers = Set.of(asked.heard).size
      asked.size = if held.is_empty() {
        memory.for_question(hearers)
      } else {
        memory.for_waiting_question(hearers, held)
      }

      return "asked {number} {count}"
    }
    :reply(to_latest) => {
      number = @number_to_answer(to_latest)
      body = @body()
      edit asked = @open.first_where(each => each.number == number and @now < each.deadline)
        else return "error question_closed"
      copies = asked.heard.count(each => each == who)
      if copies == 0 { return "error not_asked" }
      if asked.replied.count(each => each == who) == copies { return "error already_replied" }
      asked.replied.push(who)
      @due.push((asked.asker, "answer {number} {body}"))
    }
    :trouble(_) => panic("that isn't a command")
  }

  "ok"
}

// What a line counts for in a backlog: a fixed amount, and the names and body that clients gave.
fn weight(line: Str) -> Int {
  given = match line.words().list() {
    ["msg", group, topic, key, body] | ["question", _, group, topic, key, body] => {
      [group, topic, key, body].filter(field => field != "-").sum(field => field.size)
    }
    ["answer", _, body] => body.size
    else => 0
  }

  64 + given
}

fn in_order(lines: [Heard]) -> List<Text> { lines.map(((who, line)) => "{who}: {line}").sorted() }

fn Model.command(edit self, who: Who, action: Action) {
  if @connections[who].has_left { return }
  response = @respond(who, action)
  @hand_out()
  @due.push((who, response))
}

fn lines_for(lines: [Heard], who: Who) -> List<Text> {
  lines.filter(line => line.0 == who).map(line => line.1)
}

fn Model.has_filled_outbox(self, who: Who) -> Bool {
  lines = lines_for(@due, who)
  not lines.is_empty()
    and (@connections[who].backlog + lines).sum(line => weight(line)) > small_quotas.outbox_size
}

// Leaves out the copies that aren't this group's, since the rules don't order those with its own.
fn as_seen_by(team: Team, lines: [Text]) -> List<Text> {
  lines.filter(line => match line.words().list() {
    ["msg", via, ..] | ["question", _, via, ..] => via == team.name
    else => true
  })
}

// Ends a step, and tests that `seen`, which is what the bus queued in it, is what was due.
fn Model.end_step(edit self, seen: [Heard]) {
  loop {
    @hand_out()
    dropped = @trim()
    slow =
      Who.all.filter(who => not @is_finished(who) and (dropped.has(who) or @has_filled_outbox(who)))
    if slow.is_empty() { break }
    for who in slow {
      @due.push((who, "bye too_slow"))
      @remove(who)
    }
  }

  for who in Who.all {
    for team in Team.all {
      expect as_seen_by(team, lines_for(seen, who)) == as_seen_by(team, lines_for(@due, who))
    }
  }

  expect in_order(seen) == in_order(replace(edit @due, []))
  for (each, line) in seen { @connections[each].backlog.push(line) }
}

// Returns all that a client should get when it reads.
fn Model.read(edit self, who: Who) -> List<Text> {
  closing = @open.filter(each => each.asker == who and each.deadline <= @now)
  @open.retain(each => not closing.has(each))
  @drop_orphans()
  replace(edit @connections[who].backlog, []) + closing
    .sorted_by(each => each.deadline)
    .map(each => "closed {each.number} {each.replied.size}")
}

// What's in a client's outbox, without taking it.
fn Bus.waiting_lines(self, id: ClientId) -> List<Text> {
  var outbox = copy @clients.at(id).outbox, lines = List<Text>()
  while not outbox.is_empty() { lines += outbox.take_batch().map(each => line_of(each)) }
  lines
}

test "the bus agrees with the model, and is empty once everyone has gone" (
  runs: [List<(Who, Action)>; 16],
) {
  set_time_limit(120s)
  var state = Bus { quotas: small_quotas, share: small_subscription_room + memory.question_room }
  var tx = Tx.for_test(), plain = Model { ids: Map.of(Who.all, who => (who, state.connect())) }
  start = Clock.monotonic()

  // A generated list is often short, so several are joined.
  for (who, action) in runs.flat_map(steps => steps) {
    plain.now += 1
    now = start + Duration.from_ms(plain.now)
    state.end_overdue_groups(now)
    plain.end_overdue_groups()
    if plain.line_for(who, action) is some(line) {
      state.run_line(plain.ids[who], line, now, plain.has_room())
      plain.command(who, action)
    }

    if action is :trouble(trouble) {
      match trouble {
        :stop_reading => plain.connections[who].is_reading = false
        :start_reading => plain.connections[who].is_reading = true
        :fill_memory => plain.full_until = plain.now + 4
        :stop_sending => {
          state.end_input(edit tx, plain.ids[who], now)
          plain.stop_sending(who)
        }
        :be_cut_off => {
          state.fall_behind(plain.ids[who])
          state.apply(edit tx, plain.ids[who], :drop_backlog, now)
          plain.remove(who)
          plain.connections[who].backlog = ["bye too_slow"]
        }
        :reconnect => {
          state.disconnect(edit tx, plain.ids[who], now)
          plain.ids[who] = state.connect()
          plain.remove(who)
          plain.connections[who] = Connection {}
        }
      }
    }

    state.do_chores(now)
    plain.end_step(Who.all.flat_map(each => {
      already = plain.connections[each].backlog.size
      state.waiting_lines(plain.ids[each])[already..].map(added => (each, added))
    }))

    for each in Who.all.filter(each => plain.connections[each].is_reading) {
      expect state.take_lines(plain.ids[each], now) == plain.read(each)
      expect state.take_output(plain.ids[each]).is_last == plain.is_finished(each)
      if plain.is_finished(each) {
        state.disconnect(edit tx, plain.ids[each], now)
        plain.ids[each] = state.connect()
        plain.connections[each] = Connection {}
      }
    }

    expect state.subscriptions.size == plain.size_with(plain.listeners, plain.workers)
    expect state.subscriptions.held_size == total_weight(plain.jobs)
    expect state.questions_size == plain.questions_size()
  }

  end = start + Duration.from_ms(plain.now)
  for _, id in plain.ids { state.disconnect(edit tx, id, end) }
  state.end_overdue_groups(end + Duration.from_ms(Grace.ample.ms))
  expect state.clients.is_empty() and state.subscriptions.is_empty()
  expect state.questions.is_empty() and state.laggards.is_empty()
}

// After a command its client may begin to go, or the last that began may be taken off.
type Departure = begin | finish

// One bus takes each client off as soon as it goes, and the other only notes that until later. The
// order of different groups' copies may differ.
test "no command can tell that a client which is going has yet to be taken off" (
  runs: [List<(Who, Action, Departure?)>; 8],
) {
  var (prompt, tardy) = (Bus {}, Bus {})
  var tx = Tx.for_test(), going = List<ClientId>(), plain = Model { ids: Map() }
  now = Clock.monotonic()
  for who in Who.all { plain.ids[who] = max(prompt.connect(), tardy.connect()) }
  for (who, action, departure) in runs.flat_map(steps => steps).first_items(200) {
    plain.now += 1
    id = plain.ids[who]
    if plain.line_for(who, action) is some(line) {
      prompt.run_line(id, line, now)
      tardy.run_line(id, line, now)
    }

    if departure is some(:begin) {
      // Copies that wait for an earlier one are only passed on once their group is used.
      for team in Team.all {
        prompt.run_line(id, "status {team.name}", now)
        tardy.run_line(id, "status {team.name}", now)
      }

      prompt.end_input(edit tx, id, now)
      tardy.stop_copies(id)
      _ = tardy.forget_questions(id, now + max_linger)
      going.push(id)
      plain.ids[who] = max(prompt.connect(), tardy.connect())
    } else if departure is some(:finish) and going.pop() is some(last) {
      tardy.end_input(edit tx, last, now)
    }

    prompt.do_chores(now)
    tardy.do_chores(now)
  }

  for id in going {
    tardy.end_input(edit tx, id, now)
    tardy.do_chores(now)
  }

  for id in 1..=prompt.last_client {
    (wanted, seen) = (prompt.take_lines(id, now), tardy.take_lines(id, now))
    expect seen.sorted() == wanted.sorted()
  }

  expect not tardy.subscriptions.is_anyone_going()
}
