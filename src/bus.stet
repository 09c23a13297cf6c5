// The state that all connections share, and what each command does to it. Nothing here waits or
// touches a socket: whatever a client should be sent goes in its outbox.
import shared_state { KeyQueue, PriorityQueue, Queue, SharedState, Table, Tx, Visitor }
import tasks
import ./backlog { Held }
import ./command { Command }
import ./copies { Recipient }
import ./event { Event, Farewell, GroupStatus, QuestionId, Refusal }
import ./group { Handover }
import ./memory
import ./message { Body, Message }
import ./outbox { Outbox }
import ./question { Question, Whereabouts }
import ./subject { Name, Pattern }
import ./subscriptions { Subscriptions }

pub shared port Shared = SharedState<Bus>

// What one client or group may take up. Tests pass smaller ones.
pub data Quotas {
  group_size: Size = 32 << 20,
  outbox_size: Size = (32 << 20) + 1024,  // All that a group holds fits, with a few responses.
  patterns: Size = 10_000,                // counting those of its groups
  open_questions: Size = 10_000,
}

// How long an asker that has shut its sending side is kept for its answers. It may be dead.
pub const max_linger = 60s

// The most copies of ended questions that one change drops, and the most groups that it edits.
const max_withdrawals = 1024
const max_withdrawing_groups = 256

// A cost is a count of the copies, subscriptions or questions that some work has to go through, at
// a few µs each at most. Work that costs no more than this is done at once.
pub const max_light_cost = 256

// Where costlier work can be split, it's done in steps of about this cost.
pub const max_step_cost = 16_000

const max_lag_margin = 1 << 20

// Identifies a connection. An id is never used again.
pub type ClientId = Int

type Deadlines = PriorityQueue<(MonotonicTime, QuestionId)>

type Client {
  outbox: Outbox = Outbox(),
  batch_size: Size = 0,  // of the events that it's being sent now, which have left its outbox
  deadlines: Deadlines = PriorityQueue(),  // of its open questions
  // Once this is set the client's commands are ignored, and it only hears of its open questions.
  is_leaving: Bool = false,
}

// Whether nothing more will go in its outbox.
fn Client.is_finished(self) -> Bool { @is_leaving and @deadlines.is_empty() }

pub type Bus {
  quotas: Quotas = Quotas {},
  share: Size = Size.largest(),  // the memory that subscriptions and open questions may take
  clients: Table<ClientId, Client> = Table(),
  subscriptions: Subscriptions = Subscriptions(),
  questions: Table<QuestionId, Question> = Table(),
  questions_size: Size = 0,  // the sum of their sizes
  // The copies of questions that have ended, and how many of each one's have been withdrawn.
  ended: Queue<(Frozen<Whereabouts>, Size)> = Queue(),
  last_client: ClientId = 0,
  last_question: QuestionId = 0,
  overfull: Queue<Frozen<Name>> = Queue(),  // the groups that the last command filled
  // whose outboxes have filled, or backlogs been dropped
  too_slow: KeyQueue<ClientId> = KeyQueue(),
  owed_ok: ClientId? = none,  // whose response waits for the copies that its command brings
  // Clients whose sockets have filled, and that haven't caught up since.
  laggards: KeyQueue<ClientId> = KeyQueue(),
  pub readonly hand_outs: Int = 0,  // how often a group has handed out waiting copies
  // Clients then leave one by one, and mustn't pass their waiting copies on to those yet to go.
  is_shutting_down: Bool = false,
}
  // A new client inherits nothing, and one that has left is sent no more copies.
  claim every id: ClientId {
    if @clients.has(id) { id <= @last_client }
  }
  claim every id: ClientId {
    if @subscriptions.includes(id) { is_present(@clients, id) }
  }
  // A new question never takes the place of an open one.
  claim every number: QuestionId {
    if @questions.has(number) { number <= @last_question }
  }
  // Subscriptions stay within the share, and leave some of it for questions.
  claim @subscriptions.size <= max(@share - memory.question_room, 0)
  // Whatever adds a subscription leaves that room, besides what the open questions take.
  claim every method {
    if @subscriptions.size > (old @subscriptions).size {
      @subscriptions.size + @questions_size + memory.question_room <= @share
    }
  }
  // Rule 12 of NOTES.md lasts, and no other client is taken to have gone.
  claim every method except [connect] {
    every id: ClientId {
      if may_get_copies(@clients, @subscriptions, id) {
        may_get_copies(old @clients, old @subscriptions, id)
      }
    }
  }
  claim every method except [stop_copies] {
    every id: ClientId {
      if @subscriptions.is_going(id) { (old @subscriptions).is_going(id) }
    }
  }
  // Nothing that's queued is lost or overtaken. The exceptions have claims of their own.
  claim every method except [take_output, disconnect, apply] {
    only_adds_output(old @clients, @clients)
  }

spec fn is_present(clients: Table<ClientId, Client>, id: ClientId) -> Bool {
  clients.get(id) is some(client) and not client.is_leaving
}

spec fn may_get_copies(clients: Table<ClientId, Client>, all: Subscriptions, id: ClientId) -> Bool {
  is_present(clients, id) and not all.is_going(id)
}

// What a client has yet to be sent.
spec fn waiting(clients: Table<ClientId, Client>, id: ClientId) -> [Event] {
  client = clients.get(id) else return []
  client.outbox.waiting()
}

spec fn only_adds_output(before: Table<ClientId, Client>, after: Table<ClientId, Client>) -> Bool {
  every id: ClientId { waiting(before, id).is_prefix_of(waiting(after, id)) }
}

spec fn keeps_output(before: Table<ClientId, Client>, after: Table<ClientId, Client>) -> Bool {
  every id: ClientId { identical(waiting(after, id), waiting(before, id)) }
}

spec fn keeps_other_output(
  before: Table<ClientId, Client>,
  after: Table<ClientId, Client>,
  changed: ClientId,
) -> Bool {
  every id: ClientId {
    id == changed or identical(waiting(after, id), waiting(before, id))
  }
}

// The event has been added to the end of this client's outbox, and that's all.
spec fn is_told(
  before: Table<ClientId, Client>,
  after: Table<ClientId, Client>,
  id: ClientId,
  event: Event,
) -> Bool {
  identical(waiting(after, id), waiting(before, id) + [event])
    and keeps_other_output(before, after, id)
}

fn Client.visit_tables(edit self, edit visitor: Visitor) {
  claim @is_leaving == old @is_leaving and identical(@outbox.waiting(), (old @outbox).waiting())

  @outbox.visit_tables(edit visitor)
  @deadlines.visit(edit visitor)
}

fn visit_clients(edit clients: Table<ClientId, Client>, edit visitor: Visitor) {
  claim every id: ClientId { clients.has(id) == (old clients).has(id) }
  claim every id: ClientId { is_present(clients, id) == is_present(old clients, id) }
  claim every id: ClientId { identical(waiting(clients, id), waiting(old clients, id)) }

  clients.visit_with_rows(edit visitor, Client.visit_tables)
}

fn Bus.visit_tables(edit self, edit visitor: Visitor) {
  visit_clients(edit @clients, edit visitor)
  @subscriptions.visit_tables(edit visitor)
  @questions.visit_with_rows(edit visitor, Question.visit_tables)
  @ended.visit(edit visitor)
  @overfull.visit(edit visitor)
  @too_slow.visit(edit visitor)
  @laggards.visit(edit visitor)
}

pub fn new(share: Size) -> SharedState<Bus> { shared_state.new(Bus { share }, Bus.visit_tables) }

const output_added = tasks.Notify.new()

// What to wait on for `has_output` to become true.
pub fn output_signal(id: ClientId) -> tasks.Notify { output_added.derive(id) }

// Connections

pub fn Bus.connect(edit self) -> ClientId {
  claim is_present(@clients, result) and waiting(@clients, result).is_empty()
  claim not @subscriptions.includes(result)

  @last_client += 1
  @clients.put(@last_client, Client {})
  @last_client
}

// Takes a client off the bus, but keeps what it has yet to be sent. Only the first call counts.
pub fn Bus.dismiss(edit self, edit tx: Tx, id: ClientId, farewell: Farewell?, now: MonotonicTime) {
  claim not is_present(@clients, id) and keeps_other_output(old @clients, @clients, id)

  if farewell is some(:shutting_down) { @is_shutting_down = true }
  edit client = @clients.at_to_edit(id)
  if client.is_finished() { return }
  client.is_leaving = true
  if farewell is some(why) { client.outbox.add(:bye(why)) }
  tx.wake_all(output_signal(id))

  @subscriptions.remove(id, now)
  _ = @forget_questions(id)
}

// Like `dismiss`, for a client that has shut its sending side. It may still be reading, so its
// questions that are due soon stay open.
pub fn Bus.end_input(edit self, edit tx: Tx, id: ClientId, now: MonotonicTime) {
  claim not is_present(@clients, id) and keeps_output(old @clients, @clients)
  claim keeps_questions(old @questions, @questions, now + 60s)

  @subscriptions.remove(id, now)
  @clients.at_to_edit(id).is_leaving = true
  _ = @forget_questions(id, spared_until: now + max_linger)
  tx.wake_all(output_signal(id))
}

// Forgets a client whose connection has ended. It's safe to repeat, since a cleanup may run twice.
pub fn Bus.disconnect(edit self, edit tx: Tx, id: ClientId, now: MonotonicTime) {
  claim not @clients.has(id) and keeps_other_output(old @clients, @clients, id)

  if not @clients.has(id) { return }
  @dismiss(edit tx, id, none, now)
  @too_slow.remove(id)
  @laggards.remove(id)
  @clients.remove(id)
}

// Output

// The next events to send to a client.
pub data Batch {
  events: List<Event>,
  is_last: Bool,  // whether its connection ends after these
}

fn Bus.tell(edit self, edit tx: Tx, id: ClientId, take event: Event) {
  // Rule 12 of NOTES.md. No copy reaches an outbox in any other way.
  proved require not is_copy(event) or may_get_copies(@clients, @subscriptions, id)
  claim is_told(old @clients, @clients, id, old event)

  edit outbox = @clients.at_to_edit(id).outbox
  if outbox.is_empty() { tx.wake_all(output_signal(id)) }
  outbox.add(event)
  if outbox.size > @quotas.outbox_size { @too_slow.push_back(id) }
}

spec fn is_copy(event: Event) -> Bool { event is :message(_, _) | :question(_, _, _) }

// Whether it's time to call `take_output`. A laggard has to, since that's how it catches up.
pub fn Bus.has_output(self, id: ClientId) -> Bool {
  claim result or waiting(@clients, id).is_empty()

  client = @clients.at(id)
  client.is_finished() or not client.outbox.is_empty() or @laggards.has(id)
}

pub fn Bus.is_finished(self, id: ClientId) -> Bool { @clients.at(id).is_finished() }

pub fn Bus.take_output(edit self, id: ClientId) -> Batch {
  claim identical(result.events + waiting(@clients, id), waiting(old @clients, id))
  claim if result.events.is_empty() { waiting(@clients, id).is_empty() }
  claim result.is_last
    == (not is_present(@clients, id)
      and waiting(@clients, id).is_empty()
      and @clients.at(id).deadlines.is_empty())
  claim keeps_other_output(old @clients, @clients, id)

  edit client = @clients.at_to_edit(id)
  size_before = client.outbox.size
  events = client.outbox.take_batch()
  client.batch_size = size_before - client.outbox.size
  if events.is_empty() { @laggards.remove(id) }
  Batch { events, is_last: client.is_finished() and client.outbox.is_empty() }
}

// Chores

// Work that a change has left to do. It's done a little at a time, since there may only be memory
// in one change for a batch of copies, or for one client's removal.
pub type Chore = withdraw | trim | hand_out | dismiss

// After each change, pass this to `do_chore`, and go on until that returns none. Nothing else may
// come in between. So a slow client gets every copy that a command brought it, and its response,
// and nothing after its `bye`.
pub fn Bus.next_chore(self) -> Chore? {
  claim if result is none { @nothing_can_go() }

  if not @ended.is_empty() { return :withdraw }
  if not @overfull.is_empty() { return :trim }
  if not @subscriptions.unsettled.is_empty() { return :hand_out }
  if @too_slow.is_empty() { none } else { :dismiss }
}

spec fn Bus.nothing_can_go(self) -> Bool {
  every name: Name { subscriptions.nothing_can_go_in(@subscriptions.groups, name) }
}

// Returns the chore to do next.
pub fn Bus.do_chore(edit self, edit tx: Tx, chore: Chore, now: MonotonicTime) -> Chore? {
  claim if result is none { @nothing_can_go() }

  match chore {
    :withdraw => @withdraw_ended_questions()
    // One backlog is enough, since the largest is no smaller than the copy that filled the group.
    :trim => if @overfull.pop_front() is some(name) { @drop_largest_backlog(name.value) }
    :hand_out => {
      @hand_outs += 1
      if @subscriptions.unsettled.any_key() is some(name) {
        if @subscriptions.stragglers(name, max_cost: 0).is_empty() {
          @hand_out(edit tx, name, now)
        } else {
          @clear(name, now)
        }
      }

      if @subscriptions.unsettled.is_empty() and @owed_ok.take() is some(id) {
        if @clients.has(id) { @tell(edit tx, id, :ok) }  // A panic may have ended its connection.
      }
    }
    :dismiss => {
      if @too_slow.pop_front() is some(id) { @dismiss(edit tx, id, :too_slow, now) }

      // They all go first, or one might be handed the copies that another has left behind.
      if not @too_slow.is_empty() { return :dismiss }
    }
  }

  @next_chore()
}

fn Bus.withdraw_ended_questions(edit self) {
  var serials = Map<Name, List<Int>>()
  for _ in 0..max_withdrawals {
    if serials.size == max_withdrawing_groups { break }
    (held, done) = @ended.pop_front() else break
    serials.get_or_insert(held.groups[done], []).push(held.serial)
    if done + 1 < held.groups.size { @ended.push_front((held, done + 1)) }
  }

  for name, own in serials { @subscriptions.withdraw(name, own) }
}

// Those who were too slow for it are then dismissed, as a chore.
pub fn Bus.drop_largest_backlog(edit self, name: Name) {
  for id in @subscriptions.drop_largest_backlog(name) { @too_slow.push_back(id) }
}

fn Bus.hand_out(edit self, edit tx: Tx, name: Name, now: MonotonicTime) {
  proved require @subscriptions.spares_going(name)

  // Each copy that adds to a burden is queued for that member, and no question's is late.
  claim @is_shutting_down or any handed: List<Handover> {
    subscriptions.is_handed_out(old @subscriptions, @subscriptions, name, handed)
      and has_handed(old @clients, @clients, Frozen.of(name), handed)
      and is_in_time(old @questions, handed, now)
  }

  if @is_shutting_down { return @subscriptions.drop_all(name) }
  via = Frozen.of(name)
  handed = @subscriptions.hand_out(name, held => is_live(@questions, held, now))
  prove is_in_time(@questions, handed, now)
  for at, each in handed {
    invariant has_handed(old @clients, @clients, via, handed[..at])

    Handover { client, held, .. } = each
    if held.question is some(number) { @questions.at_to_edit(number).add_hearer(client) }
    @tell(edit tx, client, copy_of(held.sent, held.question, via))
  }
}

spec fn has_handed(
  before: Table<ClientId, Client>,
  after: Table<ClientId, Client>,
  via: Frozen<Name>,
  handed: [Handover],
) -> Bool {
  every id: ClientId {
    own = handed.filter(each => each.client == id)
    identical(
      waiting(after, id),
      waiting(before, id) + own.map(each => copy_of(each.held.sent, each.held.question, via)),
    )
  }
}

spec fn is_in_time(
  questions: Table<QuestionId, Question>,
  handed: [Handover],
  now: MonotonicTime,
) -> Bool {
  every each in handed {
    if each.held.question is some(number) {
      questions.get(number) is some(asked) and now < asked.deadline
    }
  }
}

fn is_live(questions: Table<QuestionId, Question>, held: Held, now: MonotonicTime) -> Bool {
  number = held.question else return true
  questions.get(number) is some(asked) and now < asked.deadline
}

// Groups with no members

// Once this time has come, call `end_next_group` before the next command.
pub fn Bus.next_group_end(self) -> MonotonicTime? {
  claim every name: Name {
    if subscriptions.end_of(@subscriptions.groups, name) is some(end) {
      result is some(due) and due <= end
    }
  }

  due = (try @subscriptions.next_ending()).due
  if @is_shutting_down { MonotonicTime.distant_past() } else { due }
}

// There may only be memory in one change to end one group.
pub fn Bus.end_next_group(edit self) {
  // Until a shutdown, no group is touched but one with no members that's due at `next_group_end`.
  claim @is_shutting_down or every name: Name {
    identical(@subscriptions.groups.get(name), (old @subscriptions).groups.get(name))
      or (subscriptions.end_of((old @subscriptions).groups, name) is some(end)
        and end == (old self).next_group_end())
  }

  if @subscriptions.next_ending() is some(next) { @subscriptions.end_group(next.group.value) }
}

// Laggards and groups' backlogs, which give up their memory before anyone else is refused

pub type Remedy =
  | drop_backlog  // The client gets the rest of its batch, and then `bye too_slow`.
  | hang_up       // That frees its batch too, but can only end the connection with a reset.

const hung_up = tasks.Notify.new()

// What's woken when a client's write has to be abandoned.
pub fn hang_up_signal(id: ClientId) -> tasks.Notify { hung_up.derive(id) }

const acknowledged = tasks.Notify.new()

// What's woken when a laggard's `ack` is accepted.
pub fn ack_signal(id: ClientId) -> tasks.Notify { acknowledged.derive(id) }

// Call this when a write to the client has to wait.
pub fn Bus.fall_behind(edit self, id: ClientId) { @laggards.push_back(id) }

pub fn Bus.largest_backlog(self) -> (Name, Size)? { @subscriptions.largest_backlog() }

// Groups with no members that are next in line to give up their memory, in order.
pub fn Bus.largest_vacant_groups(self) -> List<Name> {
  laggards = @laggards.keys().map(id => @clients.at(id).outbox.size + @clients.at(id).batch_size)
  @subscriptions.largest_vacant_groups(laggards.max() else 0)
}

// The ways to free at least this much of laggards' output, starting with the one that has the most.
pub fn Bus.remedies(self, at_least: Size = 0) -> List<(ClientId, Remedy)> {
  var ranked = List<(Int, ClientId, Remedy)>()
  for id in @laggards.keys() {
    client = @clients.at(id)
    ranked.push((client.outbox.size + client.batch_size, id, :drop_backlog))
    ranked.push((client.batch_size, id, :hang_up))
  }

  ranked.retain(each => each.0 >= at_least)
  ranked.sorted_by(each => -each.0).map(each => (each.1, each.2))
}

// Does nothing if the client has caught up or gone since the remedy was listed.
pub fn Bus.apply(edit self, edit tx: Tx, id: ClientId, remedy: Remedy, now: MonotonicTime) {
  // Only a laggard loses anything, and it's taken off the bus and told so.
  claim if (old @laggards).has(id) {
    not is_present(@clients, id) and waiting(@clients, id) == [Event.bye(:too_slow)]
  } else {
    identical(self, old self)
  }

  claim keeps_other_output(old @clients, @clients, id)

  if not @laggards.has(id) { return }
  @dismiss(edit tx, id, none, now)
  edit outbox = @clients.at_to_edit(id).outbox
  outbox = Outbox()
  outbox.add(:bye(:too_slow))
  if remedy is :hang_up { tx.wake_all(hang_up_signal(id)) }
}

// Workers that come or go together
//
// Passing on a group's waiting copies takes about as long for many workers as for one. So where
// that's costly, a `join` or a `leave` is carried out in two steps. `regroup` makes its move along
// with other clients', and then `finish` does the rest.

// It's an arrival if it has patterns.
pub data Move {
  client: ClientId,
  group: Name,
  patterns: Set<Pattern>? = none,
  has_room: Bool = true,
}

// How many waiting copies a command may have to move or hand out.
pub fn Bus.cost_of(self, id: ClientId, command: Command) -> Size {
  (:join(name, _, _) | :leave(name)) = command else return 0
  team = @subscriptions.groups.get(name) else return 0
  :join(_, patterns, limit) = command else return team.cost_to_leave(id)
  if patterns != team.patterns.value or (team.has(id) and limit is none) { return 0 }
  team.cost_to_work(id, limit)
}

// This is none if the command only changes a member's limit.
pub fn Bus.move_for(self, id: ClientId, command: Command, has_room: Bool) -> Move? {
  claim if result is some(move) {
    move.client == id and match command {
      :join(name, patterns, _) =>
        move.group == name and move.patterns == patterns and move.has_room == has_room
      :leave(name) => move.group == name and move.patterns is none
      else => false
    }
  }

  if command is :leave(name) { return Move { client: id, group: name } }
  :join(name, patterns, _) = command else return none
  if @subscriptions.is_member(id, name) { return none }
  Move { client: id, group: name, patterns, has_room }
}

pub fn Bus.cost_to_regroup(self, name: Name) -> Size {
  @subscriptions.groups.get(name)?.held.count() else 0
}

// Arrivals go first, so that the group doesn't end before they're in. They're paused until
// `finish`.
pub fn Bus.regroup(edit self, name: Name, moves: [Move], now: MonotonicTime) {
  require if @next_group_end() is some(due) { now < due }
  require moves.all(each => each.group == name)
  claim makes_only(old @subscriptions, @subscriptions, moves)
  claim subscriptions.carries_burdens(old @subscriptions, @subscriptions)
  claim if @subscriptions.size > (old @subscriptions).size { moves.any(each => each.has_room) }
  claim identical(@clients, old @clients)

  if not @subscriptions.groups.has(name) { return }
  held = @subscriptions.set_aside(name)
  var newcomers = List<ClientId>()
  for each in moves {
    invariant subscriptions.carries_burdens(old @subscriptions, @subscriptions)
    invariant every id: ClientId {
      every group: Name {
        if (old @subscriptions).is_member(id, group) { @subscriptions.is_member(id, group) }
      }
    }

    if @admit(each) { newcomers.push(each.client) }
  }

  @subscriptions.put_back(name, held, newcomers)
  for each in moves {
    invariant subscriptions.carries_burdens(old @subscriptions, @subscriptions)

    if each.patterns is none { @subscriptions.leave(each.client, name, now) }
  }
}

// No subscription has begun or ended, unless one of these moves asked for just that.
spec fn makes_only(before: Subscriptions, after: Subscriptions, moves: [Move]) -> Bool {
  subscriptions.keeps_patterns(before, after) and every id: ClientId {
    every name: Name {
      is_in = after.is_member(id, name)
      is_in == before.is_member(id, name) or any move in moves {
        move.client == id and move.group == name and is_in == (move.patterns is not none)
      }
    }
  }
}

// Returns false for a departure, or if it's refused.
fn Bus.admit(edit self, move: Move) -> Bool {
  claim subscriptions.keeps_patterns(old @subscriptions, @subscriptions)
  claim every id: ClientId {
    every name: Name {
      @subscriptions.is_member(id, name)
        == ((old @subscriptions).is_member(id, name)
          or (result and id == move.client and name == move.group))
    }
  }

  claim subscriptions.carries_burdens(old @subscriptions, @subscriptions)
  claim if result { move.patterns is not none }
  claim if @subscriptions.size > (old @subscriptions).size { move.has_room }

  patterns = move.patterns else return false
  if @clients.get(move.client)?.is_leaving else true { return false }
  room = if move.has_room { @room_for_subscriptions() } else { 0 }
  @subscriptions.join(move.client, move.group, patterns, limit: 0, @quotas.patterns, room) catch _ {
    return false
  }

  true
}

// How many waiting copies `finish` may hand out.
pub fn Bus.cost_to_finish(self, id: ClientId, command: Command) -> Size {
  :join(name, _, limit) = command else return 0
  if @subscriptions.is_member(id, name) {
    @subscriptions.groups.at(name).cost_to_work(id, limit)
  } else {
    0
  }
}

// Sets the member's limit, if the command gives it one, and responds. Returns false if the move
// wasn't made, as when it's refused. Then pass the command to `run`.
pub fn Bus.finish(edit self, edit tx: Tx, id: ClientId, command: Command) -> Bool {
  claim subscriptions.keeps_patterns(old @subscriptions, @subscriptions)
  claim subscriptions.keeps_members(old @subscriptions, @subscriptions)
  claim subscriptions.carries_burdens(old @subscriptions, @subscriptions)
  claim if result and command is :join(name, _, _) { @subscriptions.is_member(id, name) }
  claim if result and command is :leave(name) { not @subscriptions.is_member(id, name) }
  claim result or identical(self, old self)

  if @clients.at(id).is_leaving { return false }
  if command is :join(name, _, limit) {
    if not @subscriptions.is_member(id, name) { return false }
    @subscriptions.set_limit(id, name, limit)
  }

  if command is :leave(name) and @subscriptions.is_member(id, name) { return false }

  @respond(edit tx, id, :ok)
  true
}

// Clients that are going
//
// A client may have too much to give up in one change, and thousands may go together. So call
// `stop_copies` at once, which takes almost no time. Then call `shed` until it returns true, and
// move it out of its `costly_groups`, before `dismiss` or `end_input`.
//
// Meanwhile its lone patterns are ignored, and it's a straggler in each of its groups but the
// costly ones, where it has no room. Before a command uses a group, `clear` takes its stragglers
// off.

// The cost to pass to `shed`, or none if the client can go at once. For one with many patterns,
// even finding the whole cost would be costly.
pub fn Bus.cost_to_shed(self, id: ClientId) -> Size? {
  patterns = @subscriptions.pattern_count(id)
  if patterns > max_light_cost { return patterns }
  costs = @subscriptions.costs_to_leave(id).map(each => each.0)
  if patterns + costs.sum() <= max_light_cost { return none }
  min(patterns + costs.filter(cost => cost <= max_light_cost).sum(), max_step_cost)
}

pub fn Bus.stop_copies(edit self, id: ClientId) {
  claim not may_get_copies(@clients, @subscriptions, id)
  claim every other: ClientId {
    other == id or @subscriptions.is_going(other) == (old @subscriptions).is_going(other)
  }

  if not @clients.at(id).is_leaving { @subscriptions.mark_as_going(id) }
}

pub fn Bus.shed(edit self, id: ClientId, cost: Size, now: MonotonicTime) -> Bool {
  @subscriptions.shed(id, cost, max_light_cost, now)
}

pub fn Bus.costly_groups(self, id: ClientId) -> List<Name> {
  @subscriptions.costs_to_leave(id)
    .filter(each => each.0 > max_light_cost)
    .map(each => each.1)
    .sorted()
}

// The groups whose members a command depends on.
fn Bus.groups_in(self, command: Command) -> Set<Name> {
  match command {
    :publish(sent) | :ask(_, sent) => @subscriptions.groups_for(sent.subject)
    :join(name, _, _) | :keep(_, name) | :leave(name) | :acknowledge(name) | :status(name) => {
      Set.of([name])
    }
    :ping | :subscribe(_) | :unsubscribe(_) | :reply(_, _) => Set()
  }
}

pub fn Bus.meets_stragglers(self, command: Command) -> Bool {
  claim result or spares_going(@subscriptions, command)

  @subscriptions.is_anyone_going()
    and @groups_in(command)
      .any(name => not @subscriptions.stragglers(name, max_light_cost).is_empty())
}

spec fn spares_going(all: Subscriptions, command: Command) -> Bool {
  if command is :publish(sent) | :ask(_, sent) { all.spares_going_on(sent.subject) } else { true }
}

// One step's worth of the groups in which a command meets stragglers, and the cost of clearing
// them.
pub fn Bus.groups_to_clear(self, command: Command) -> (List<Name>, Size) {
  var names = List<Name>(), cost: Size = 0
  for name in @groups_in(command) {
    if cost >= max_step_cost { break }
    count = @subscriptions.stragglers(name, max_light_cost).size
    if count == 0 { continue }
    team = @subscriptions.groups.at(name)
    cost += count + team.patterns.size + min(team.held.count(), max_light_cost)
    names.push(name)
  }

  (names, cost)
}

pub fn Bus.clear(edit self, name: Name, now: MonotonicTime) {
  claim subscriptions.keeps_patterns(old @subscriptions, @subscriptions)
  claim every id: ClientId {
    every each: Name {
      (each == name and @subscriptions.is_going(id))
        or @subscriptions.is_member(id, each) == (old @subscriptions).is_member(id, each)
    }
  }

  for id in @subscriptions.stragglers(name, max_light_cost) { @subscriptions.leave(id, name, now) }
}

// Commands

// A lag that's too small to matter, even if every group has it.
pub fn Bus.lag_margin(self) -> Size {
  min(@share / 8 / max(@subscriptions.groups.size(), 1), max_lag_margin)
}

// How far behind a member is, in bytes: what's waiting in this group, and what it has been handed.
pub fn Bus.lag_of(self, id: ClientId, name: Name) -> Size {
  team = @subscriptions.groups.get(name) else return 0
  team.held.size() + @own_lag(id, team.burden_of(id) else 0)
}

// A large burden shows that acks may be waiting, but takes no memory, so only some of it counts. An
// outbox is about to be emptied unless it's a laggard's.
fn Bus.own_lag(self, id: ClientId, burden: Size) -> Size {
  unsent = if @laggards.has(id) { @clients.at(id).outbox.size } else { 0 }
  min(64 * burden, max_lag_margin) + unsent
}

// The members that have at least this lag, for each group that has some and would get a copy.
pub fn Bus.members_for(self, sent: Frozen<Message>, lag: Size) -> List<List<ClientId>> {
  @subscriptions.groups_for(sent.subject).filter_map(name => {
    team = @subscriptions.groups.at(name)
    held = team.held.size()
    members = team.members_where((id, burden) => held + @own_lag(id, burden) >= lag)
    if members.is_empty() { none } else { members }
  })
}

// Carries out a client's command, and puts the response in that client's outbox. If it fails, the
// caller passes the reason to `refuse`. `has_room` says whether there's memory for more data.
pub fn Bus.run(
  edit self,
  edit tx: Tx,
  id: ClientId,
  command: Command,
  now: MonotonicTime,
  has_room: Bool,
) fails Refusal {
  // No command finds a group that has outlasted its time.
  require if @next_group_end() is some(due) { now < due }
  require not @meets_stragglers(command)
  claim if not is_present(old @clients, id) { succeeds and identical(self, old self) }
  claim if is_present(old @clients, id) and command is :ask(_, sent) {
    (succeeds and waiting(@clients, id).last() is some(:unheard))
      == (old @subscriptions).nobody_hears(sent.subject)
  }

  // An unheard question leaves no copy.
  claim if is_present(old @clients, id)
      and command is :ask(_, sent)
      and (old @subscriptions).nobody_hears(sent.subject) {
    identical(@subscriptions, old @subscriptions) and is_told(old @clients, @clients, id, :unheard)
  }

  claim if is_present(old @clients, id) and command is :publish(sent) and has_room {
    succeeds
      and waiting(@clients, id).last() is some(:sent(count))
      and is_sent(old self, self, id, sent, none, count)
  }

  claim if is_present(old @clients, id)
      and command is :ask(_, sent)
      and succeeds
      and waiting(@clients, id).last() is some(:asked(number, count)) {
    is_sent(old self, self, id, sent, number, count)
  }

  if @clients.at(id).is_leaving { return }
  response = @carry_out(edit tx, id, command, now, has_room)
  @respond(edit tx, id, response)
}

fn Bus.respond(edit self, edit tx: Tx, id: ClientId, take response: Event) {
  proved require not is_copy(response)

  if response is :ok and not @subscriptions.unsettled.is_empty() {
    @owed_ok = id
  } else {
    @tell(edit tx, id, response)
  }
}

// This many copies were delivered, and then the sender was given one response.
spec fn is_sent(
  before: Bus,
  after: Bus,
  sender: ClientId,
  sent: Frozen<Message>,
  number: QuestionId?,
  count: Int,
) -> Bool {
  response = waiting(after.clients, sender).last() else return false
  any routed: Bus {
    is_told(routed.clients, after.clients, sender, response)
      and identical(after.subscriptions, routed.subscriptions)
      and any recipients: List<Recipient> {
        recipients.size == count and is_delivered(before, routed, sent, number, recipients)
      }
  }
}

pub fn Bus.refuse(edit self, edit tx: Tx, id: ClientId, why: Refusal) {
  if not @clients.at(id).is_leaving { @tell(edit tx, id, :error(why)) }
}

fn Bus.carry_out(
  edit self,
  edit tx: Tx,
  id: ClientId,
  command: Command,
  now: MonotonicTime,
  has_room: Bool,
) -> Event fails Refusal {
  proved require is_present(@clients, id), spares_going(@subscriptions, command)
  claim if command is :ask(_, sent) {
    (succeeds and result is :unheard) == (old @subscriptions).nobody_hears(sent.subject)
      and if (old @subscriptions).nobody_hears(sent.subject) { identical(self, old self) }
  }

  claim if command is :publish(sent) and has_room {
    succeeds and result is :sent(count) and any recipients: List<Recipient> {
      recipients.size == count and is_delivered(old self, self, sent, none, recipients)
    }
  }

  claim if command is :ask(_, sent) and succeeds and result is :asked(number, count) {
    any recipients: List<Recipient> {
      recipients.size == count and is_delivered(old self, self, sent, number, recipients)
    }
  }

  claim if command is :ask(_, _)
      and has_room
      and (old self).has_room_for_question()
      and (old @clients).at(id).deadlines.size() < @quotas.open_questions {
    succeeds and result is :asked(_, _) | :unheard
  }

  claim if succeeds {
    match command {
      :subscribe(pattern) => @subscriptions.is_subscribed(id, pattern)
      :unsubscribe(pattern) => not @subscriptions.is_subscribed(id, pattern)
      :join(name, _, _) => @subscriptions.is_member(id, name)
      :leave(name) => not @subscriptions.is_member(id, name)
      else => true
    }
  }

  // Only a subscription that leaves room for questions, or a question that fits, takes more memory.
  claim if @subscriptions.size > (old @subscriptions).size {
    has_room and @subscriptions.size + @questions_size + memory.question_room <= @share
  }

  claim if @questions_size > old @questions_size {
    has_room and (old @subscriptions).size + old @questions_size < @share
  }

  claim if command is :subscribe(pattern) and (old @subscriptions).is_subscribed(id, pattern) {
    succeeds
  }

  claim if command is :join(name, _, _) and (old @subscriptions).is_member(id, name) {
    succeeds or fails :patterns_differ
  }

  claim if command is :leave(name) { succeeds == (old @subscriptions).is_member(id, name) }
  claim if command is :keep(_, name) { succeeds == (old @subscriptions).is_member(id, name) }
  claim if command is :join(name, _, _)
      and subscriptions.end_of((old @subscriptions).groups, name) is not none {
    never fails :out_of_memory
  }

  claim if command is :status(_) { succeeds }
  claim if succeeds { not is_copy(result) }
  claim subscriptions.keeps_other_clients(old @subscriptions, @subscriptions, id)
  claim every name: Name {
    @subscriptions.is_member(id, name) == (old @subscriptions).is_member(id, name)
      or (command is :join(named, _, _) | :leave(named) and named == name)
  }

  claim every pattern: Pattern {
    @subscriptions.is_subscribed(id, pattern) == (old @subscriptions).is_subscribed(id, pattern)
      or (command is :subscribe(named) | :unsubscribe(named) and named == pattern)
  }

  claim if fails or command is not (:publish(_) | :ask(_, _) | :reply(_, _)) {
    identical(@clients, old @clients)
  }

  claim if command is :acknowledge(name) {
    if (old @subscriptions).burden_of(id, name) is some(burden) and burden > 0 {
      succeeds and @subscriptions.burden_of(id, name) == burden - 1
    } else {
      fails
    }
  }

  claim if command is :reply(number, body) {
    succeeds == (has_room and may_reply(old @questions, id, number, now))
      and (fails
        or is_told(
          old @clients,
          @clients,
          (old @questions).at(number).asker,
          :answer(number, body),
        ))
  }

  // A question that nobody hears takes up nothing.
  if command is :ask(_, sent) and @subscriptions.is_unheard(sent.subject) { return :unheard }
  if @shortage(id, command, has_room) is some(why) { fail why }

  room = if has_room { @room_for_subscriptions() } else { 0 }
  match command {
    :ping => return :pong
    :status(name) =>
      return :group(Frozen.of(@subscriptions.groups.get(name)?.status() else GroupStatus {}))
    :publish(sent) => return :sent(@deliver(edit tx, sent, none).size)
    :ask(timeout, sent) => return @ask(edit tx, id, sent, deadline: now + timeout)
    :reply(number, body) => @reply(edit tx, id, number, body, now)
    :subscribe(pattern) => @subscriptions.subscribe(id, pattern, @quotas.patterns, room)
    :unsubscribe(pattern) => {
      if not @subscriptions.is_subscribed(id, pattern) { fail :not_subscribed }
      @subscriptions.unsubscribe(id, pattern)
    }
    :join(name, patterns, limit) =>
      @subscriptions.join(id, name, patterns, limit, @quotas.patterns, room)
    :keep(time, name) => @subscriptions.keep(id, name, time)
    :leave(name) => {
      if not @subscriptions.is_member(id, name) { fail :not_a_member }
      @subscriptions.leave(id, name, now)
    }
    :acknowledge(name) => {
      @subscriptions.acknowledge(id, name)
      if @laggards.has(id) { tx.wake_all(ack_signal(id)) }
    }
  }

  :ok
}

// Memory

fn Bus.share_left(self) -> Int { @share - @subscriptions.size - @questions_size }

fn Bus.room_for_subscriptions(self) -> Size { max(@share_left() - memory.question_room, 0) }

// Its hearers aren't known until it has been routed, so the last question may go a little over.
fn Bus.has_room_for_question(self) -> Bool { @share_left() >= memory.for_question(hearers: 1) }

// The sum of the sizes of all the events that are waiting, in groups too. Only a laggard's batch
// has to wait.
pub fn Bus.output_size(self) -> Size {
  @clients.keys().sum(id => @clients.at(id).outbox.size)
    + @laggards.keys().sum(id => @clients.at(id).batch_size)
    + @subscriptions.held_size
}

// The free memory that a command needs.
pub data Needs {
  // For a message's copies. Lone ones are too few to count, since the memory limit sets the number
  // of connections.
  to_route: Size = 0,
  to_keep: Size = 0,  // for a subscription or a question, besides the room for messages
}

// A command that's a repeat, or will be refused or unheard, needs none, so nobody is cut off for
// it.
pub fn Bus.needs(self, id: ClientId, command: Command) -> Needs {
  room = @room_for_subscriptions()
  match command {
    :publish(sent) => Needs { to_route: @memory_to_route(sent) }
    :ask(_, sent) => {
      if @shortage(id, command, has_room: true) is not none { return Needs {} }
      if @subscriptions.is_unheard(sent.subject) { return Needs {} }
      Needs { to_route: @memory_to_route(sent), to_keep: @memory_to_keep_question() }
    }
    :subscribe(pattern) => {
      needs_to_subscribe(@subscriptions.memory_to_subscribe(id, pattern, @quotas.patterns, room))
    }
    :join(name, patterns, _) => {
      needs_to_subscribe(@subscriptions.memory_to_join(id, name, patterns, @quotas.patterns, room))
    }
    :ping | :status(_) | :unsubscribe(_) | :leave(_) | :acknowledge(_) | :reply(_, _) => Needs {}
    :keep(_, _) => Needs {}
  }
}

fn needs_to_subscribe(bytes: Size) -> Needs {
  if bytes == 0 { Needs {} } else { Needs { to_keep: bytes + memory.question_room } }
}

fn Bus.memory_to_route(self, sent: Frozen<Message>) -> Size {
  @subscriptions.most_groups_for(sent.subject) * memory.per_group_copy
}

fn Bus.memory_to_keep_question(self) -> Size {
  if @questions_size < memory.question_room { return 0 }  // Subscriptions have left this free.
  memory.for_question(hearers: @clients.size()) + memory.for_doubling(@questions.size(), added: 1)
}

// Why there's no room for a message, a question or a reply, if there isn't.
fn Bus.shortage(self, id: ClientId, command: Command, has_room: Bool) -> Refusal? {
  if command is :publish(_) | :ask(_, _) | :reply(_, _) and not has_room { return :out_of_memory }
  if command is :ask(_, _) {
    if @clients.at(id).deadlines.size() >= @quotas.open_questions { return :over_quota }
    if not @has_room_for_question() { return :out_of_memory }
  }

  none
}

// Messages

// Queues the copies of a message, or of the question with this number.
fn Bus.deliver(
  edit self,
  edit tx: Tx,
  sent: Frozen<Message>,
  number: QuestionId?,
) -> List<Recipient> {
  proved require @subscriptions.spares_going_on(sent.subject)
  claim is_delivered(old self, self, sent, number, result)
  claim every each in result {
    if each.client is some(id) { is_present(old @clients, id) }
  }

  claim subscriptions.keeps_patterns(old @subscriptions, @subscriptions)
  claim subscriptions.keeps_members(old @subscriptions, @subscriptions)
  claim result.is_empty() == (old @subscriptions).nobody_wants(sent.subject)

  recipients = @subscriptions.route(sent, number)
  for at, each in recipients {
    invariant has_queued(old @clients, @clients, sent, number, recipients[..at])

    if each.client is some(id) {
      @tell(edit tx, id, copy_of(sent, number, each.group))
    } else if each.group is some(name) and @is_overfull(name.value) {
      @overfull.push_back(name)
    }
  }

  recipients
}

fn Bus.is_overfull(self, name: Name) -> Bool {
  @subscriptions.groups.at(name).held.size() > @quotas.group_size
}

fn copy_of(sent: Frozen<Message>, number: QuestionId?, group: Frozen<Name>?) -> Event {
  // The claims of `deliver` use this too, so they wouldn't notice a slip here.
  claim match result {
    :message(via, carried) => number is none and via == group and carried == sent
    :question(asked, via, carried) => number == asked and via == group and carried == sent
    else => false
  }

  if number is some(asked) { :question(asked, group, sent) } else { :message(group, sent) }
}

spec fn is_delivered(
  before: Bus,
  after: Bus,
  sent: Frozen<Message>,
  number: QuestionId?,
  recipients: [Recipient],
) -> Bool {
  subscriptions.is_routed(before.subscriptions, after.subscriptions, sent, number, recipients)
    and has_queued(before.clients, after.clients, sent, number, recipients)
}

// Each client's own copies, and nothing else, have been added to the end of its outbox.
spec fn has_queued(
  before: Table<ClientId, Client>,
  after: Table<ClientId, Client>,
  sent: Frozen<Message>,
  number: QuestionId?,
  recipients: [Recipient],
) -> Bool {
  every id: ClientId {
    own = recipients.filter(each => each.client == id)
    identical(
      waiting(after, id),
      waiting(before, id) + own.map(each => copy_of(sent, number, each.group)),
    )
  }
}

// Questions

fn Bus.ask(
  edit self,
  edit tx: Tx,
  id: ClientId,
  sent: Frozen<Message>,
  deadline: MonotonicTime,
) -> Event {
  proved require @subscriptions.spares_going_on(sent.subject)
  claim result is :asked(number, count) and any recipients: List<Recipient> {
    recipients.size == count and is_delivered(old self, self, sent, number, recipients)
  }

  claim subscriptions.keeps_patterns(old @subscriptions, @subscriptions)
  claim subscriptions.keeps_members(old @subscriptions, @subscriptions)
  claim if result is :asked(number, _) { not (old @questions).has(number) }
  claim if result is :asked(number, _) {
    @questions.get(number) is some(asked) and asked.asker == id and asked.deadline == deadline
  }

  number = @last_question + 1
  recipients = @deliver(edit tx, sent, number)
  @last_question = number
  held = whereabouts(@subscriptions.last_serial, recipients)
  opened = Question.new(id, deadline, recipients.filter_map(each => each.client), held)
  @questions_size += opened.size
  @questions.put(number, opened)
  @clients.at_to_edit(id).deadlines.push((deadline, number))
  if @next_deadline(id) == deadline { tx.wake_all(deadline_signal(id)) }
  :asked(number, recipients.size)
}

fn whereabouts(serial: Int, recipients: [Recipient]) -> Frozen<Whereabouts>? {
  groups: List<Name> =
    recipients.filter(each => each.client is none).filter_map(each => copy (try each.group).value)
  if groups.is_empty() { none } else { Frozen.of(Whereabouts { serial, groups }) }
}

fn Bus.reply(
  edit self,
  edit tx: Tx,
  id: ClientId,
  number: QuestionId,
  body: Frozen<Body>,
  now: MonotonicTime,
) fails Refusal {
  claim succeeds == may_reply(old @questions, id, number, now)
  claim if succeeds and (old @questions).get(number) is some(asked) {
    is_told(old @clients, @clients, asked.asker, :answer(number, body))
  } else {
    identical(@clients, old @clients)
  }

  claim if succeeds and (old @questions).get(number) is some(was) {
    @questions.get(number) is some(asked) and asked.replies_left(id) == was.replies_left(id) - 1
  }

  edit asked = @questions.get_to_edit(number) else fail :question_closed
  asked.accept_reply(id, now)
  @tell(edit tx, asked.asker, :answer(number, body))
}

spec fn may_reply(
  questions: Table<QuestionId, Question>,
  id: ClientId,
  number: QuestionId,
  now: MonotonicTime,
) -> Bool {
  questions.get(number) is some(asked) and now < asked.deadline and asked.replies_left(id) > 0
}

const deadline_added = tasks.Notify.new()

// What's woken when a client's `next_deadline` comes nearer.
pub fn deadline_signal(id: ClientId) -> tasks.Notify { deadline_added.derive(id) }

// When to call `close_questions`. It may be late, since a Question refuses late replies by itself.
pub fn Bus.next_deadline(self, id: ClientId) -> MonotonicTime? {
  @clients.at(id).deadlines.first()?.0
}

// Closes a client's questions whose deadlines have come, up to this cost. Returns true if that's
// all of them.
pub fn Bus.close_questions(
  edit self,
  edit tx: Tx,
  id: ClientId,
  now: MonotonicTime,
  max_cost: Size,
) -> Bool {
  claim only_adds_closings(waiting(old @clients, id), waiting(@clients, id))
  claim keeps_other_output(old @clients, @clients, id)

  tx.wake_all(output_signal(id))
  edit client = @clients.at_to_edit(id)
  var left: Int = max_cost
  while client.deadlines.first() is some((deadline, number)) and deadline <= now {
    invariant only_adds_closings(waiting(old @clients, id), client.outbox.waiting())

    asked = @questions.at(number)
    left -= cost_to_end(asked, @subscriptions)
    if left < 0 { return false }
    client.outbox.add(:closed(number, asked.reply_count))
    if asked.held is some(held) { @ended.push_back((held, 0)) }
    @questions_size -= asked.size
    @questions.remove(number)
    _ = client.deadlines.pop()
  }

  true
}

// Nothing is lost or repeated, though notices that questions have closed may follow.
spec fn only_adds_closings(before: [Event], after: [Event]) -> Bool {
  before.is_prefix_of(after) and every at in before.size..after.size { after[at] is :closed(_, _) }
}

// A question can't be split, so the costliest counts as one whole step.
fn cost_to_end(asked: Question, all: Subscriptions) -> Size {
  held = asked.held else return 1
  min(held.groups.sum(name => all.groups.get(name)?.held.cost_to_withdraw() else 1), max_step_cost)
}

// Ends a client's questions with no `closed` line, except for those that are due by `spared_until`.
// Returns false if that would cost more than `max_cost`, and then it only ends some.
pub fn Bus.forget_questions(
  edit self,
  id: ClientId,
  spared_until: MonotonicTime? = none,
  max_cost: Size = Size.largest(),
) -> Bool {
  claim if spared_until is some(limit) { keeps_questions(old @questions, @questions, limit) }
  claim keeps_output(old @clients, @clients)
  claim every other: ClientId {
    is_present(@clients, other) == is_present(old @clients, other)
  }

  edit client = @clients.at_to_edit(id)

  // Even those that are spared have to be gone through.
  if min(client.deadlines.size(), max_step_cost) > max_cost { return false }
  var left: Int = max_cost, spared = List<(MonotonicTime, QuestionId)>()
  while client.deadlines.first() is some((deadline, number)) {
    asked = @questions.at(number)
    if spared_until is some(limit) and asked.deadline <= limit {
      spared.push((deadline, number))
    } else {
      left -= cost_to_end(asked, @subscriptions)
      if left < 0 { break }
      if asked.held is some(held) { @ended.push_back((held, 0)) }
      @questions_size -= asked.size
      @questions.remove(number)
    }

    _ = client.deadlines.pop()
  }

  for each in spared { client.deadlines.push(each) }
  left >= 0
}

// Each question that's due by `limit` is as it was.
spec fn keeps_questions(
  before: Table<QuestionId, Question>,
  after: Table<QuestionId, Question>,
  limit: MonotonicTime,
) -> Bool {
  every number: QuestionId {
    if before.get(number) is some(asked) and asked.deadline <= limit {
      identical(after.get(number), before.get(number))
    }
  }
}
