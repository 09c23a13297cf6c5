import ./model

// Every text of one to three of these words.
fn dotted(words: [Str]) -> List<Text> {
  ones = words.map(word => "{word}")
  twos = ones.flat_map(start => words.map(word => "{start}.{word}"))
  ones + twos + twos.flat_map(start => words.map(word => "{start}.{word}"))
}

const patterns: List<Pattern> = dotted(["a", "b", "*", ">"]).filter_map(text => Pattern.of(text))
const topics: List<Subject> = dotted(["a", "b", "ab"]).filter_map(text => Subject.of(text))

test "every short pattern matches just the subjects that it should" {
  var all = Interests<Text>()
  for pattern in patterns { all.add(pattern, pattern) }
  for topic in topics {
    wanted = patterns.filter(pattern => model.matches(pattern, topic))
    expect all.matching(topic) == Set.of(wanted.map(pattern => "{pattern}"))
  }
}

data Step { adds: Bool, pattern: u8, subscriber: Bool }

test "adding and removing agrees with a plain list, and leaves nothing behind" (steps: List<Step>) {
  var index = Interests<Bool>(), plain = List<(Pattern, Bool)>()
  for Step { adds, pattern: number, subscriber } in steps {
    pattern = patterns[Int(number) % patterns.size]
    plain.retain(entry => entry != (pattern, subscriber))
    if adds {
      index.add(pattern, subscriber)
      plain.push((pattern, subscriber))
    } else {
      index.remove(pattern, subscriber)
    }
  }

  loop {
    for topic in topics {
      wanted = plain.filter(entry => model.matches(entry.0, topic))
      expect index.matching(topic) == Set.of(wanted.map(entry => entry.1))
    }

    (pattern, subscriber) = plain.pop() else break
    index.remove(pattern, subscriber)
  }

  expect index.is_empty()
}

test "a wildcard works as the last of the most words" {
  start = "a.".repeat(31)
  var wanted = Interests<Int>()
  wanted.add(Pattern.of(start + each("*", ">")) else panic("it's a pattern"), 1)
  expect wanted.matching(Subject.of(start + "z") else panic("it's a subject")) == Set.of([1])
  expect wanted.matching(Subject.of("b" + start + "z") else panic("it's a subject")).is_empty()
}
