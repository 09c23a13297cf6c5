// The events that one client has yet to be sent, in order.
import shared_state { Queue, Visitor }
import ./event { Event }

const batch_size = 64 << 10

pub type Outbox {
  events: Queue<Event> = Queue(),
  pub readonly size: Size = 0,  // the sum of the events' sizes
}

pub fn Outbox.new() -> Outbox { Outbox {} }

pub fn Outbox.visit_tables(edit self, edit visitor: Visitor) { @events.visit(edit visitor) }

pub fn Outbox.is_empty(self) -> Bool { @events.is_empty() }

pub fn Outbox.add(edit self, take event: Event) {
  @size += event.size()
  @events.push_back(event)
}

// Removes the oldest events, about as many as suit one write.
pub fn Outbox.take_batch(edit self) -> List<Event> {
  var batch = List<Event>(), size = 0
  while size < batch_size and @events.pop_front() is some(event) {
    size += event.size()
    batch.push(event)
  }

  @size -= size
  batch
}
