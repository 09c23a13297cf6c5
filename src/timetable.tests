fn ending(ms: Int, number: Int) -> Ending {
  name = Name.of("g{number}") else panic("it's a name")
  Ending { due: MonotonicTime.distant_past() + Duration.from_ms(ms), group: Frozen.of(name) }
}

fn is_balanced(tree: Tree) -> Bool {
  top = tree else return true
  (left, right) = (height_of(top.left), height_of(top.right))
  top.height == max(left, right) + 1
    and (left - right).abs() <= 1
    and is_balanced(top.left)
    and is_balanced(top.right)
}

// Each step removes a group's entry, or adds one if it has none. Many are due at the same time.
test "entries come out earliest first, unless they're removed" (runs: [List<(u8, u8)>; 8]) {
  var times = Timetable(), plain = List<Ending>()
  for (ms, number) in runs.flat_map(steps => steps) {
    chosen = ending(ms % 8, number % 64)
    if plain.find_where(each => each.group == chosen.group) is some(at) {
      times.remove(plain.remove(at))
    } else {
      times.remove(chosen)
      times.add(chosen)
      plain.push(chosen)
    }

    expect times.first()?.due == plain.map(each => each.due).min() and is_balanced(times.root)
  }

  for next in plain.sorted_by(each => (each.due, each.group.value[..])) {
    expect times.first() == next
    times.remove(next)
  }

  expect times.first() is none
}

test "the tree stays shallow as entries pass through it" {
  var times = Timetable()
  direction = each(1, -1, 0)
  for n in 0..5000 {
    times.add(ending(5000 + direction * n, n))
    if n >= 1000 {
      times.remove(ending(5000 + direction * (n - 1000), n - 1000))
    }

    expect height_of(times.root) <= 14
  }
}
