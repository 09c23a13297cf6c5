// The state that all connections share, and what each command does to it. Nothing here waits or
// touches a socket: whatever a client should be sent goes in its outbox.
import shared_state { KeyQueue, PriorityQueue, SharedState, Table, Tx, Visitor }
import tasks
import ./command { Command }
import ./event { Event, Farewell, QuestionId, Refusal }
import ./message { Body, Message }
import ./outbox { Outbox }
import ./question { Question }
import ./subscriptions { Subscriptions }

pub shared port Shared = SharedState<Bus>

// What one client may take up. Tests pass smaller ones.
pub data Quotas {
  outbox_size: Size = 32 << 20,
  patterns: Size = 10_000,  // counting those of its groups
  open_questions: Size = 10_000,
}

// Identifies a connection. An id is never used again.
pub type ClientId = Int

type Client {
  outbox: Outbox = Outbox(),
  batch_size: Size = 0,  // of the events that it's being sent now, which have left its outbox
  deadlines: PriorityQueue<(MonotonicTime, QuestionId)> = PriorityQueue(),  // of its open questions
  // Once this is set the client's commands are ignored, and nothing more goes in its outbox.
  is_leaving: Bool = false,
}

pub type Bus {
  quotas: Quotas = Quotas {},
  clients: Table<ClientId, Client> = Table(),
  subscriptions: Subscriptions = Subscriptions(),
  questions: Table<QuestionId, Question> = Table(),
  last_client: ClientId = 0,
  last_question: QuestionId = 0,
  too_slow: Set<ClientId> = Set(),  // whose outboxes the current command has filled
  // Clients whose sockets have filled, and that haven't caught up since.
  laggards: KeyQueue<ClientId> = KeyQueue(),
}

fn Client.visit_tables(edit self, edit visitor: Visitor) {
  @outbox.visit_tables(edit visitor)
  @deadlines.visit(edit visitor)
}

fn Bus.visit_tables(edit self, edit visitor: Visitor) {
  @clients.visit_with_rows(edit visitor, Client.visit_tables)
  @subscriptions.visit_tables(edit visitor)
  @questions.visit_with_rows(edit visitor, Question.visit_tables)
  @laggards.visit(edit visitor)
}

pub fn new() -> SharedState<Bus> { shared_state.new(Bus {}, Bus.visit_tables) }

const output_added = tasks.Notify.new()

// What to wait on for `has_output` to become true.
pub fn output_signal(id: ClientId) -> tasks.Notify { output_added.derive(id) }

// Connections

pub fn Bus.connect(edit self) -> ClientId {
  @last_client += 1
  @clients.put(@last_client, Client {})
  @last_client
}

// Takes a client off the bus, but keeps what it has yet to be sent. Only the first call counts.
pub fn Bus.dismiss(edit self, edit tx: Tx, id: ClientId, farewell: Farewell?) {
  edit client = @clients.at_to_edit(id)
  if client.is_leaving { return }
  client.is_leaving = true
  if farewell is some(why) { client.outbox.add(:bye(why)) }
  tx.wake_all(output_signal(id))

  while client.deadlines.pop() is some((_, number)) { @questions.remove(number) }
  @subscriptions.remove(id)
}

// Forgets a client whose connection has ended. It's safe to repeat, since a cleanup may run twice.
pub fn Bus.disconnect(edit self, edit tx: Tx, id: ClientId) {
  if not @clients.has(id) { return }
  @dismiss(edit tx, id, none)
  @laggards.remove(id)
  @clients.remove(id)
}

// Output

// The next events to send to a client.
pub data Batch {
  events: List<Event>,
  is_last: Bool,                  // whether its connection ends after these
  next_deadline: MonotonicTime?,  // when to call `take_output` again, even if there's no output
}

fn Bus.tell(edit self, edit tx: Tx, id: ClientId, take event: Event) {
  edit outbox = @clients.at_to_edit(id).outbox
  if outbox.is_empty() { tx.wake_all(output_signal(id)) }
  outbox.add(event)
  if outbox.size > @quotas.outbox_size { @too_slow.add(id) }
}

// Ends a command. Slow clients are only dismissed now, so that each gets every copy that the
// command routed to it, and nothing after its `bye`.
fn Bus.respond(edit self, edit tx: Tx, id: ClientId, take response: Event) {
  @tell(edit tx, id, response)
  for slow in replace(edit @too_slow, Set()) { @dismiss(edit tx, slow, :too_slow) }
}

// Whether it's time to call `take_output`. A laggard has to, since that's how it catches up.
pub fn Bus.has_output(self, id: ClientId) -> Bool {
  client = @clients.at(id)
  client.is_leaving or not client.outbox.is_empty() or @laggards.has(id)
}

pub fn Bus.take_output(edit self, id: ClientId, now: MonotonicTime) -> Batch {
  @close_questions(id, now)
  edit client = @clients.at_to_edit(id)
  size_before = client.outbox.size
  events = client.outbox.take_batch()
  client.batch_size = size_before - client.outbox.size
  if events.is_empty() { @laggards.remove(id) }
  Batch {
    events,
    is_last: client.is_leaving and client.outbox.is_empty(),
    next_deadline: client.deadlines.first()?.0,
  }
}

// Laggards, which give up their memory before anyone else is refused

pub type Remedy =
  | drop_backlog  // The client gets the rest of its batch, and then `bye too_slow`.
  | hang_up       // That frees its batch too, but can only end the connection with a reset.

const hung_up = tasks.Notify.new()

// What's woken when a client's write has to be abandoned.
pub fn hang_up_signal(id: ClientId) -> tasks.Notify { hung_up.derive(id) }

// Call this when a write to the client has to wait.
pub fn Bus.fall_behind(edit self, id: ClientId) { @laggards.push_back(id) }

// The ways to free memory, starting with the client that holds the most.
pub fn Bus.remedies(self) -> List<(ClientId, Remedy)> {
  var ranked = List<(Int, ClientId, Remedy)>()
  for id in @laggards.keys() {
    client = @clients.at(id)
    ranked.push((client.outbox.size + client.batch_size, id, :drop_backlog))
    ranked.push((client.batch_size, id, :hang_up))
  }

  ranked.sorted_by(each => -each.0).map(each => (each.1, each.2))
}

// Does nothing if the client has caught up or gone since the remedy was listed.
pub fn Bus.apply(edit self, edit tx: Tx, id: ClientId, remedy: Remedy) {
  if not @laggards.has(id) { return }
  @dismiss(edit tx, id, none)
  edit outbox = @clients.at_to_edit(id).outbox
  outbox = Outbox()
  outbox.add(:bye(:too_slow))
  if remedy is :hang_up { tx.wake_all(hang_up_signal(id)) }
}

// Commands

// Carries out a client's command, and puts the response in that client's outbox. If it fails, the
// caller passes the reason to `refuse`. `has_room` says whether there's memory for more data.
pub fn Bus.run(
  edit self,
  edit tx: Tx,
  id: ClientId,
  command: Command,
  now: MonotonicTime,
  has_room: Bool,
) fails Refusal {
  if @clients.at(id).is_leaving { return }
  response = @carry_out(edit tx, id, command, now, has_room)
  @respond(edit tx, id, response)
}

pub fn Bus.refuse(edit self, edit tx: Tx, id: ClientId, why: Refusal) {
  if not @clients.at(id).is_leaving { @respond(edit tx, id, :error(why)) }
}

fn Bus.carry_out(
  edit self,
  edit tx: Tx,
  id: ClientId,
  command: Command,
  now: MonotonicTime,
  has_room: Bool,
) -> Event fails Refusal {
  claim if command is :ask(_, sent) {
    (succeeds and result is :unheard) == (old @subscriptions).nobody_wants(sent.subject)
  }

  if @shortage(id, command, has_room) is some(why) {
    // A question that nobody hears takes up nothing.
    if command is :ask(_, sent) and @subscriptions.is_unheard(sent.subject) { return :unheard }
    fail why
  }

  match command {
    :ping => return :pong
    :publish(sent) => return :sent(@publish(edit tx, sent))
    :ask(timeout, sent) => return @ask(edit tx, id, sent, deadline: now + timeout)
    :reply(number, body) => @reply(edit tx, id, number, body, now)
    :subscribe(pattern) => @subscriptions.subscribe(id, pattern, @quotas.patterns)
    :unsubscribe(pattern) => {
      if not @subscriptions.is_subscribed(id, pattern) { fail :not_subscribed }
      @subscriptions.unsubscribe(id, pattern)
    }
    :join(name, patterns) => @subscriptions.join(id, name, patterns, @quotas.patterns)
    :leave(name) => {
      if not @subscriptions.is_member(id, name) { fail :not_a_member }
      @subscriptions.leave(id, name)
    }
    :acknowledge(name) => @subscriptions.acknowledge(id, name)
  }

  :ok
}

// Why there's no room for a command, if there isn't.
fn Bus.shortage(self, id: ClientId, command: Command, has_room: Bool) -> Refusal? {
  if command.adds_data() and not has_room { return :out_of_memory }
  if command is :ask(_, _) and @clients.at(id).deadlines.size() >= @quotas.open_questions {
    return :over_quota
  }

  none
}

// Messages

// Returns the number of copies.
fn Bus.publish(edit self, edit tx: Tx, sent: Frozen<Message>) -> Size {
  recipients = @subscriptions.route(sent.subject, sent.key)
  for each in recipients { @tell(edit tx, each.client, :message(each.group, sent)) }
  recipients.size
}

// Questions

fn Bus.ask(
  edit self,
  edit tx: Tx,
  id: ClientId,
  sent: Frozen<Message>,
  deadline: MonotonicTime,
) -> Event {
  recipients = @subscriptions.route(sent.subject, sent.key)
  if recipients.is_empty() { return :unheard }

  @last_question += 1
  number = @last_question
  @questions.put(number, Question.new(id, deadline, recipients.map(each => each.client)))
  @clients.at_to_edit(id).deadlines.push((deadline, number))
  for each in recipients {
    @tell(edit tx, each.client, :question(number, each.group, sent))
  }

  :asked(number, recipients.size)
}

fn Bus.reply(
  edit self,
  edit tx: Tx,
  id: ClientId,
  number: QuestionId,
  body: Frozen<Body>,
  now: MonotonicTime,
) fails Refusal {
  edit asked = @questions.get_to_edit(number) else fail :question_closed
  asked.accept_reply(id, now)
  @tell(edit tx, asked.asker, :answer(number, body))
}

// Closes a client's questions whose deadlines have come. This may happen late if the client is slow
// to read, but a Question refuses late replies by itself.
fn Bus.close_questions(edit self, id: ClientId, now: MonotonicTime) {
  edit client = @clients.at_to_edit(id)
  while client.deadlines.first() is some((deadline, number)) and deadline <= now {
    client.outbox.add(:closed(number, @questions.at(number).reply_count))
    @questions.remove(number)
    _ = client.deadlines.pop()
  }
}
