import ./command

fn job(serial: Int, key: Str = "-") -> Held {
  :publish(sent) = command.parse("pub jobs {key}") else panic("it's a message")
  Held { serial, size: 70, question: none, sent }
}

fn group_of(size: Int, limit: Limit? = none) -> Group {
  var group = Group.new(Set(), 1, limit)
  for id in 2..=size { group.join(id, limit) }
  group
}

test "members that keep up take turns" {
  var group = group_of(3)
  for turn in 0..9 {
    chosen = group.assign(job(turn)) else panic("they have no limit")
    expect chosen == turn % 3 + 1
    expect group.acknowledge(chosen)
  }
}

test "a new member gets all the work until it's as burdened as the rest" {
  var group = group_of(1)
  for _ in 0..3 { expect group.assign(job(0)) == 1 }
  group.join(2, none)
  for wanted in [2, 2, 2, 1, 2] { expect group.assign(job(0)) == wanted }
}

test "keys are spread evenly, and a new member takes about its share" {
  four = group_of(4)
  five = group_of(5)
  keys = List.filled_by(2000, n => Name.of("customer-{n}") else panic("it's a name"))
  for id in 1..=4 {
    expect 430 < keys.count(key => four.holder_of(key) == id) < 570
  }

  expect 340 < keys.count(key => four.holder_of(key) != five.holder_of(key)) < 460
}

// Returns each member and the serial that it's handed, in order.
fn Group.hand_out_all(edit self) -> List<(Int, Int)> {
  var handed = List<Handover>()
  while not @is_settled() { handed += @hand_out(_ => true) }
  handed.map(each => (each.client, each.held.serial))
}

test "a member with no room is passed over, however light its burden" {
  var group = group_of(1, limit: 1)
  group.join(2, 3)
  expect List.filled_by(6, n => group.assign(job(n)) else 0) == [1, 2, 2, 2, 0, 0]
  expect group.is_settled() and group.acknowledge(2)
  expect group.hand_out_all() == [(2, 4)]
}

test "waiting copies follow their keys as members come and go, and go out earliest first" {
  var group = group_of(3, limit: 0)
  jobs = List.filled_by(2000, n => job(n, "key-{n % 300}"))
  for each in jobs { expect group.assign(each) is none }
  group.leave(1)
  for id in [4, 5] { group.join(id, 0) }
  group.leave(3)
  expect group.hand_out_all().is_empty()

  for id in [2, 4, 5] { group.join(id, 2000) }
  due = jobs.map(each => (group.owner_for(each.sent.key) else 0, each.serial))
  expect group.hand_out_all() == due
}

test "a group with no members holds every copy, and its next member gets them earliest first" {
  var group = group_of(3, limit: 0)
  jobs = List.filled_by(2000, n => job(n, if n % 3 == 0 { "-" } else { "key-{n % 300}" }))
  for each in jobs[..1000] { expect group.assign(each) is none }
  group.keep_for(5s)
  for id in [1, 2] { group.leave(id) }  // Their copies have yet to be passed on.
  now = Clock.monotonic()
  expect group.vacate(now) == now + 5s
  expect group.is_settled() and group.hand_out(_ => true).is_empty()

  for each in jobs[1000..] { expect group.assign(each) is none }
  expect group.status() == GroupStatus { waiting: 2000 }
  next = each(1, 3, 4)
  group.join(next, none)
  expect group.ends_at is none and group.keep_time == 5s
  expect group.hand_out_all() == jobs.map(each => (next, each.serial))
}
