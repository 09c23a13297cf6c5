// The state that all connections share, and what each command does to it. Nothing here waits or
// touches a socket: whatever a client should be sent goes in its outbox.
import shared_state { KeyQueue, SharedState, Table, Tx, Visitor }
import tasks
import ./command { Command }
import ./event { Event, Farewell, Refusal }
import ./interests { Interests }
import ./message { Message }
import ./outbox { Outbox }
import ./subject { Pattern }

pub shared port Shared = SharedState<Bus>

// Identifies a connection. An id is never used again.
pub type ClientId = Int

type Client {
  outbox: Outbox = Outbox(),
  patterns: KeyQueue<Pattern> = KeyQueue(),
  // Once this is set the client's commands are ignored, and nothing more goes in its outbox.
  is_leaving: Bool = false,
}

pub type Bus {
  clients: Table<ClientId, Client> = Table(),
  listeners: Interests<ClientId> = Interests(),
  last_client: ClientId = 0,
}

fn Client.visit_tables(edit self, edit visitor: Visitor) {
  @outbox.visit_tables(edit visitor)
  @patterns.visit(edit visitor)
}

fn Bus.visit_tables(edit self, edit visitor: Visitor) {
  @clients.visit_with_rows(edit visitor, Client.visit_tables)
  @listeners.visit_tables(edit visitor)
}

pub fn new() -> SharedState<Bus> { shared_state.new(Bus {}, Bus.visit_tables) }

const output_added = tasks.Notify.new()

// What to wait on for `has_output` to become true.
pub fn output_signal(id: ClientId) -> tasks.Notify { output_added.derive(id) }

// Connections

pub fn Bus.connect(edit self) -> ClientId {
  @last_client += 1
  @clients.put(@last_client, Client {})
  @last_client
}

// Takes a client off the bus, but keeps what it has yet to be sent. Only the first call counts.
pub fn Bus.dismiss(edit self, edit tx: Tx, id: ClientId, farewell: Farewell?) {
  edit client = @clients.at_to_edit(id)
  if client.is_leaving { return }
  client.is_leaving = true
  if farewell is some(why) { client.outbox.add(:bye(why)) }
  tx.wake_all(output_signal(id))

  while client.patterns.pop_front() is some(pattern) { @listeners.remove(pattern, id) }
}

// Forgets a client whose connection has ended. It's safe to repeat, since a cleanup may run twice.
pub fn Bus.disconnect(edit self, edit tx: Tx, id: ClientId) {
  if not @clients.has(id) { return }
  @dismiss(edit tx, id, none)
  @clients.remove(id)
}

// Output

// The next events to send to a client. If `is_last` is set, its connection ends after them.
pub data Batch { events: List<Event>, is_last: Bool }

fn Bus.tell(edit self, edit tx: Tx, id: ClientId, take event: Event) {
  edit outbox = @clients.at_to_edit(id).outbox
  if outbox.is_empty() { tx.wake_all(output_signal(id)) }
  outbox.add(event)
}

pub fn Bus.has_output(self, id: ClientId) -> Bool {
  client = @clients.at(id)
  client.is_leaving or not client.outbox.is_empty()
}

pub fn Bus.take_output(edit self, id: ClientId) -> Batch {
  edit client = @clients.at_to_edit(id)
  events = client.outbox.take_batch()
  Batch { events, is_last: client.is_leaving and client.outbox.is_empty() }
}

// Commands

// Carries out a client's command, and puts the response in that client's outbox. If it fails, the
// caller passes the reason to `refuse`.
pub fn Bus.run(edit self, edit tx: Tx, id: ClientId, command: Command) fails Refusal {
  if @clients.at(id).is_leaving { return }
  response: Event = match command {
    :ping => :pong
    :subscribe(pattern) => @subscribe(id, pattern)
    :unsubscribe(pattern) => @unsubscribe(id, pattern)
    :publish(sent) => @publish(edit tx, sent)
  }

  @tell(edit tx, id, response)
}

pub fn Bus.refuse(edit self, edit tx: Tx, id: ClientId, why: Refusal) {
  if not @clients.at(id).is_leaving { @tell(edit tx, id, :error(why)) }
}

fn Bus.subscribe(edit self, id: ClientId, pattern: Pattern) -> Event {
  @clients.at_to_edit(id).patterns.push_back(pattern)
  @listeners.add(pattern, id)
  :ok
}

fn Bus.unsubscribe(edit self, id: ClientId, pattern: Pattern) -> Event {
  edit patterns = @clients.at_to_edit(id).patterns
  if not patterns.has(pattern) { fail Refusal.not_subscribed }
  patterns.remove(pattern)
  @listeners.remove(pattern, id)
  :ok
}

fn Bus.publish(edit self, edit tx: Tx, sent: Frozen<Message>) -> Event {
  listeners = @listeners.matching(sent.subject)
  for listener in listeners { @tell(edit tx, listener, :message(sent)) }
  :sent(listeners.size)
}
