// The events that one client has yet to be sent, in order.
//
// They're kept in small chunks. A queue doubles its memory as it grows, so with a row for each
// event, one message to many slow clients could take more than the bus has to spare.
import shared_state { Queue, Visitor }
import ./event { Event }

// A slow client's writer holds a batch as text, in memory that the bus can't measure. So it's
// small.
const batch_size = 16 << 10

// Each change copies the chunk that's being filled.
const max_chunk_events = 16

data Chunk { events: List<Event> = [], size: Size = 0 }

pub type Outbox {
  full: Queue<Frozen<Chunk>> = Queue(),
  newest: Chunk = Chunk {},
  pub readonly size: Size = 0,  // the sum of the events' sizes
}

pub fn Outbox.new() -> Outbox { Outbox {} }

pub fn Outbox.visit_tables(edit self, edit visitor: Visitor) { @full.visit(edit visitor) }

pub fn Outbox.is_empty(self) -> Bool { @full.is_empty() and @newest.events.is_empty() }

pub fn Outbox.add(edit self, take event: Event) {
  size = event.size()
  @size += size
  @newest.size += size
  @newest.events.push(event)
  if @newest.events.size >= max_chunk_events or @newest.size >= batch_size {
    @full.push_back(Frozen.of(replace(edit @newest, Chunk {})))
  }
}

// Removes the oldest events, about as many as suit one write.
pub fn Outbox.take_batch(edit self) -> List<Event> {
  var batch = Chunk {}
  while batch.size < batch_size and @full.pop_front() is some(chunk) { batch.append(chunk.value) }
  if batch.size < batch_size { batch.append(replace(edit @newest, Chunk {})) }
  @size -= batch.size
  batch.events
}

fn Chunk.append(edit self, later: Chunk) {
  @events.extend(later.events)
  @size += later.size
}
