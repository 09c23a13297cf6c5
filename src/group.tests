fn group_of(size: Int) -> Group {
  var group = Group.new(Set(), 1)
  for id in 2..=size { group.join(id) }
  group
}

test "members that keep up take turns" {
  var group = group_of(3)
  for turn in 0..9 {
    chosen = group.assign(none)
    expect chosen == turn % 3 + 1
    expect group.acknowledge(chosen)
  }
}

test "a new member gets all the work until it's as burdened as the rest" {
  var group = group_of(1)
  for _ in 0..3 { expect group.assign(none) == 1 }
  group.join(2)
  for wanted in [2, 2, 2, 1, 2] { expect group.assign(none) == wanted }
}

test "keys are spread evenly, and a new member takes about its share" {
  four = group_of(4)
  five = group_of(5)
  keys = List.filled_by(2000, n => Name.of("customer-{n}") else panic("it's a name"))
  for id in 1..=4 {
    expect 430 < keys.count(key => four.holder_of(key) == id) < 570
  }

  expect 340 < keys.count(key => four.holder_of(key) != five.holder_of(key)) < 460
}
