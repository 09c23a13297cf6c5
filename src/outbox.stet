// The events that one client has yet to be sent, in order.
import shared_state { Queue, Visitor }
import ./event { Event }

const batch_size = 1000

pub type Outbox { events: Queue<Event> = Queue() }

pub fn Outbox.new() -> Outbox { Outbox {} }

pub fn Outbox.visit_tables(edit self, edit visitor: Visitor) { @events.visit(edit visitor) }

pub fn Outbox.is_empty(self) -> Bool { @events.is_empty() }

pub fn Outbox.add(edit self, take event: Event) { @events.push_back(event) }

// Removes the oldest events, about as many as suit one write.
pub fn Outbox.take_batch(edit self) -> List<Event> {
  var batch = List<Event>()
  while batch.size < batch_size and @events.pop_front() is some(event) { batch.push(event) }
  batch
}
