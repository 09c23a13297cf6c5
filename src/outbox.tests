import ./message { Body }

type Step = add_small(count: u8) | add_large | take_batch

test "events come out once each, in order, and the size follows them" (steps: List<Step>) {
  large = Frozen.of(Body.of("x".repeat(30_000)) else panic("it's a body"))
  var outbox = Outbox(), plain = List<Event>()
  for at, step in steps + List.filled(steps.size, Step.take_batch) {
    added: List<Event> = match step {
      :add_small(count) => List.filled_by(Int(count), n => Event.closed(at, n))
      :add_large => [:answer(at, large)]
      :take_batch => []
    }

    for each in added { outbox.add(each) }
    plain += added
    if step is :take_batch {
      batch = outbox.take_batch()
      expect batch.size <= plain.size and batch == plain[..batch.size]
      expect batch.is_empty() == plain.is_empty()
      expect batch.first_items(max(batch.size - 1, 0)).sum(each => each.size()) < 2 * batch_size
      plain.remove_range(0, batch.size)
    }

    expect outbox.size == plain.sum(each => each.size()) and outbox.is_empty() == plain.is_empty()
  }

  expect outbox.is_empty()
}
