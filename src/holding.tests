import ./command

// Each copy is given as its owner and its key. Their serials count from 0.
fn holding_of(copies: [(Owner, Str)]) -> Holding {
  var held = Holding()
  for serial, (owner, key) in copies {
    :publish(sent) = command.parse("pub a {key}") else panic("it's a message")
    held.add(owner, Held { serial, size: 10, question: none, sent })
  }

  held
}

fn Holding.take_all(edit self, owner: Owner) -> List<Int> {
  var serials = List<Int>()
  while @take_first(owner) is some(first) { serials.push(first.serial) }
  serials
}

test "copies that follow their key take their places among the new holder's" {
  var held = holding_of([(1, "a"), (2, "b"), (1, "c"), (none, "-"), (1, "a"), (2, "b")])
  held.refile((holder, key) => if key == "a" { 2 } else { holder })
  expect held.count() == 6 and held.size() == 60
  expect held.take_all(2) == [0, 1, 4, 5] and held.take_all(1) == [2] and held.take_all(none) == [3]
  expect held.backlogs.is_empty()
}

test "the largest backlog is the earliest of those that tie, and a withdrawn copy doesn't count" {
  var held = holding_of([(1, "a"), (2, "b"), (none, "-"), (none, "-"), (2, "b")])
  expect held.largest() is some(first) and first.owner == 2
  held.withdraw([0, 4, 99])
  expect held.largest() is some(second) and second.owner is none
  expect held.count() == 3 and not held.has(1)
}
