// The events that one client has yet to be sent, in order.
//
// They're kept in small chunks. A table doubles its memory as it grows, so with a row for each
// event, one message to many slow clients could take more than the bus has to spare.
import shared_state { Table, Visitor }
import ./event { Event }

// A slow client's writer holds a batch as text, in memory that the bus can't measure. So it's
// small.
const batch_size = 16 << 10

// Each change copies the chunk that's being filled.
const max_chunk_events = 16

data Chunk { events: List<Event> = [], size: Size = 0 }

pub type Outbox {
  full: Table<Int, Frozen<Chunk>> = Table(),  // numbered from `first` up to `next`
  first: Size = 0,
  next: Size = 0,
  newest: Chunk = Chunk {},
  pub readonly size: Size = 0,  // the sum of the events' sizes
  full_events: ProofOnly<List<List<Event>>> = proof_only([]),
}
  claim @full_events.size == @next - @first
  claim every at, events in @full_events {
    not events.is_empty()
      and @full.get(@first + at) is some(chunk)
      and identical(chunk.events, events)
  }

// Oldest first.
pub spec fn Outbox.waiting(self) -> [Event] {
  opaque
  @full_events.flat_map(events => events) + @newest.events
}

pub fn Outbox.new() -> Outbox {
  claim result.waiting().is_empty()

  Outbox {}
}

pub fn Outbox.visit_tables(edit self, edit visitor: Visitor) {
  claim identical(@waiting(), (old self).waiting())

  @full.visit(edit visitor)
}

pub fn Outbox.is_empty(self) -> Bool {
  claim result == @waiting().is_empty()

  @first == @next and @newest.events.is_empty()
}

pub fn Outbox.add(edit self, take event: Event) {
  claim identical(@waiting(), (old self).waiting() + [old event])

  size = event.size()
  @size += size
  @newest.size += size
  @newest.events.push(event)
  if @newest.events.size >= max_chunk_events or @newest.size >= batch_size {
    @full_events = proof_only(@full_events + [@newest.events])
    @full.put(@next, Frozen.of(replace(edit @newest, Chunk {})))
    @next += 1
  }
}

// Removes the oldest events, about as many as suit one write.
pub fn Outbox.take_batch(edit self) -> List<Event> {
  claim identical(result + @waiting(), (old self).waiting())
  claim result.is_empty() == (old self).waiting().is_empty()

  var events = List<Event>()
  size_before = @size
  while not @is_empty() and size_before - @size < batch_size { @move_oldest_chunk(edit events) }

  events
}

fn Outbox.move_oldest_chunk(edit self, edit events: List<Event>) {
  claim identical(events + @waiting(), old events + (old self).waiting())
  claim if not (old self).waiting().is_empty() { not events.is_empty() }

  if @first == @next {
    chunk = replace(edit @newest, Chunk {})
    @size -= chunk.size
    return events.append(chunk.events)
  }

  events.extend(@full.at(@first).events)
  @size -= @full.at(@first).size
  @full.remove(@first)
  @first += 1
  @full_events = proof_only(@full_events[1..])
}
