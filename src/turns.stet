// Which connection goes next, when several have work for the bus.
import semaphore { Semaphore }
import shared_state
import tasks
import server/slots
import ./bus { ClientId, Move, Shared }
import ./command { Command }
import ./message { Message }
import ./subject { Name }

// Connections take turns to run their commands, and the writers run between turns. Otherwise each
// writer would get no more time than each publisher, and enough of those would bury its client.
pub shared port Turns = Semaphore

// How many bytes of commands a turn is good for. One line may be longer.
const turn_size = 16 << 10

// While waiting copies are going out, a turn is only good for this many lines, not counting acks,
// or messages to workers that keep up. It has to end before the next begins, or several publishers
// would send more between a worker's acks than one does.
const lines_in_short_turn = 64

// A worker's acks may be behind other lines, such as its results. Each that's accepted lets this
// many lines go ahead of publishers, so a worker that's behind gains little by sending more.
const lines_per_ack = 16
const max_lines_ahead = 100_000

// While a worker's acks are waiting to be run, its publishers get one message for this many of
// them. If they got none, a busy fleet would shut them out. Only so many acks can be saved up for
// that.
const acks_per_message = 4
const max_saved_acks = 256

// How long one message waits for each of its groups at most, so no worker can stop publishers.
const max_wait_per_group = 10ms

// Once a publisher finds a worker that lags, it gives way to any worker for this long. Otherwise a
// flood would keep a backlog standing, and a copy that waits takes about twice the work.
const flood_time = 1s

// A sleep of 0s lets other tasks run, but a worker's new acks may go unnoticed for many of those.
const time_to_notice_input = 1us

// A worker with this lag is nearly too slow, so a message gives way to it whoever sends it.
const max_lag = 28 << 20

// The most members that come or go in one step. Each makes a draw for every key that's waiting.
const max_moves = 128

// This is derived for each worker, and woken when a message that waits for it may go.
const way_cleared = tasks.Notify.new()

// Steps of about the same cost wait in one line, so that a short step needn't wait for long ones.
type CostClass = Int

const urgent_class = -1

// This is kept apart from the bus, since each table there slows every change.
pub type Schedule {
  catching_up: Set<ClientId> = Set(),  // workers whose acks are waiting to be run
  saved_acks: Map<ClientId, Size> = Map(),  // that haven't yet let a message through
  fed: Set<ClientId> = Set(),  // workers that have lagged while other workers fed them
  waits_for: Map<ClientId, ClientId> = Map(),  // whom each is giving way to, with no cycles
  moves: Map<ClientId, Move> = Map(),  // that are waiting for a step
  rest_ends: Map<CostClass, MonotonicTime> = Map(),  // when the next step may start
}

pub shared port Waiting = Schedule {
  set_catching_up,
  are_others_catching_up,
  save_ack,
  spend_acks,
  start_waiting,
  stop_waiting,
  is_catching_up,
  is_fed,
  add_move,
  has_move,
  take_moves,
  rest_end,
  set_rest_end,
  forget,
}

pub fn Schedule.new() -> Schedule { Schedule {} }

fn Schedule.set_catching_up(edit self, id: ClientId, is_catching_up: Bool) {
  if is_catching_up {
    @catching_up.add(id)
  } else if @catching_up.swap_remove(id) {
    way_cleared.derive(id).wake_all()
  }
}

fn Schedule.is_catching_up(self, id: ClientId) -> Bool { @catching_up.has(id) }

fn Schedule.is_fed(self, id: ClientId) -> Bool { @fed.has(id) }

fn Schedule.are_others_catching_up(self, id: ClientId) -> Bool {
  @catching_up.any(each => each != id)
}

fn Schedule.save_ack(edit self, id: ClientId) {
  edit saved = @saved_acks.get_or_insert(id, 0)
  if saved < max_saved_acks { saved += 1 }
  if saved == acks_per_message { way_cleared.derive(id).wake_all() }
}

// Returns false if the worker has too few to let a message through.
fn Schedule.spend_acks(edit self, worker: ClientId) -> Bool {
  edit saved = @saved_acks.get(worker) else return false
  if saved < acks_per_message { return false }
  saved -= acks_per_message
  true
}

// Returns which of a group's members the client's message has to wait for, if any. That's never one
// whose acks are themselves held up by this client.
fn Schedule.start_waiting(edit self, id: ClientId, members: [ClientId]) -> ClientId? {
  var busy = members.filter(each => @catching_up.has(each))
  if @catching_up.has(id) { @fed.extend(busy) }
  busy.retain(each => each != id)
  for each in busy {
    if @spend_acks(each) { return none }
  }

  worker = try busy.first_where(each => @end_of_line(each) != id)
  @waits_for[id] = worker
  worker
}

// The client that has to run before this one can, or else this one.
fn Schedule.end_of_line(self, id: ClientId) -> ClientId {
  var last = id
  while @waits_for.get(last) is some(next) { last = next }
  last
}

fn Schedule.stop_waiting(edit self, id: ClientId) { @waits_for.swap_remove(id) }

fn Schedule.add_move(edit self, take move: Move) { @moves[move.client] = move }

fn Schedule.has_move(self, id: ClientId) -> Bool { @moves.has(id) }

// Takes this client's move, and others for the same group, with arrivals in preference.
fn Schedule.take_moves(edit self, first: ClientId, name: Name) -> List<Move> {
  ranked = @moves.filter_map((id, move) => {
    if move.group == name { (id != first, move.patterns is none, id) } else { none }
  })

  ranked.sorted().first_items(max_moves).filter_map(each => @moves.swap_remove(each.2))
}

fn Schedule.rest_end(self, class: CostClass) -> MonotonicTime? { @rest_ends.get(class) }

fn Schedule.set_rest_end(edit self, class: CostClass, end: MonotonicTime) {
  @rest_ends[class] = end
}

// Call this when a client will run no more commands.
pub fn Schedule.forget(edit self, id: ClientId) {
  @set_catching_up(id, false)
  @saved_acks.swap_remove(id)
  @fed.swap_remove(id)
  @stop_waiting(id)
  @moves.swap_remove(id)
}

// Commands

// When one connection's lines may be run.
pub type Pacer {
  id: ClientId,
  turn_left: Int = turn_size,
  is_short: Bool = true,
  lines_left: Int = lines_in_short_turn,
  hand_outs: Int = 0,  // the bus's count, when the turn began
  lines_ahead: Size = 0,
  last_group: Name? = none,  // that it has acknowledged a copy from
  flood_end: MonotonicTime = MonotonicTime.distant_past(),
  is_catching_up: Bool = false,
}

pub fn Pacer.new(id: ClientId) -> Pacer { Pacer { id } }

// Call this before reading a line. Publishers only give way to lines that have arrived.
pub fn Pacer.note_input(edit self, input: [u8]) {
  @set_catching_up(@lines_ahead > 0 and input.has('\n'))
}

fn Pacer.set_catching_up(edit self, is_catching_up: Bool) {
  if is_catching_up == @is_catching_up { return }
  @is_catching_up = is_catching_up
  Waiting.set_catching_up(@id, is_catching_up)
}

// Once it's canceled this doesn't wait, since the commands that have arrived still have to be run.
pub fn Pacer.wait_to_run(edit self, line: [u8]) {
  if line.size > @turn_left or @lines_left <= 0 {
    @set_catching_up(@lines_ahead > 0)
    semaphore.with_permit(Turns, () => @start_turn()) catch _ {}
  }

  @turn_left -= line.size
  if @lines_ahead > 0 { @lines_ahead -= 1 }
}

fn Pacer.start_turn(edit self) {
  hand_outs = shared_state.read(Shared, state => state.hand_outs)
  @is_short = hand_outs != @hand_outs
  @hand_outs = hand_outs
  @turn_left = turn_size
  @lines_left = lines_in_short_turn

  _ = tasks.sleep(if @is_short { time_to_notice_input } else { 0s })
}

pub fn Pacer.add_ack(edit self, group: Name) {
  @lines_ahead = min(@lines_ahead + lines_per_ack, max_lines_ahead)
  if @last_group != group { @last_group = group }
  Waiting.save_ack(@id)
}

// Waits while the command would add to the load of a worker that lags and is catching up. Otherwise
// that would get no more time than each publisher, and be cut off for the bus's delay. Returns
// whether it waited.
pub fn Pacer.give_way(edit self, request: Command) -> Bool {
  (:publish(sent) | :ask(_, sent)) = request else {
    if request is not :acknowledge(_) { @count_line() }
    return false
  }

  if not @is_short and not Waiting.are_others_catching_up(@id) { return false }
  groups = @workers_to_wait_for(sent)
  if not groups.is_empty() { @count_line() }
  groups.count(members => give_way_to(@id, members)) > 0
}

fn Pacer.count_line(edit self) {
  if @is_short { @lines_left -= 1 }
}

// Those that lag too much for this message to go ahead of their acks, for each of its groups.
fn Pacer.workers_to_wait_for(edit self, sent: Frozen<Message>) -> List<List<ClientId>> {
  // Workers that feed each other all lag, so one only gives way to another that's further behind.
  if @lines_ahead > 0 and Waiting.is_fed(@id) and @last_group is some(name) {
    return shared_state.read(Shared, state => {
      state.members_for(sent, lag: min(state.lag_of(@id, name) + state.lag_margin(), max_lag))
    })
  }

  now = Clock.monotonic()
  if now < @flood_end {
    return shared_state.read(Shared, state => state.members_for(sent, lag: 0))
  }

  groups = shared_state.read(Shared, state => state.members_for(sent, lag: state.lag_margin()))
  if not groups.is_empty() { @flood_end = now + flood_time }
  groups
}

// Each worker has its own line, so that nobody waits behind another's publishers.
fn give_way_to(id: ClientId, members: [ClientId]) -> Bool {
  var has_waited = false
  while Waiting.start_waiting(id, members) is some(worker) {
    has_waited = true
    may_go = in_line("worker {worker}", () => wait_for_acks(worker))
    Waiting.stop_waiting(id)
    if may_go { break }
  }

  has_waited
}

// Returns true if one message may go ahead of the worker's acks, or false if it has caught up.
fn wait_for_acks(worker: ClientId) -> Bool {
  _ = way_cleared.derive(worker).wait_until(max_wait_per_group, () => {
    not Waiting.is_catching_up(worker) or Waiting.spend_acks(worker)
  })

  if Waiting.is_catching_up(worker) { return true }

  // It may only be between two reads, and then the whole line mustn't be let through.
  _ = tasks.sleep(time_to_notice_input)
  false
}

// Costly work

// Runs `step` once the last of its class has been followed by a rest, of half the time that it
// took. Otherwise all the connections that had such work would do it before any other was answered.
pub fn take_step<R: Owned>(cost: Size, step: fn() -> R) -> R {
  if cost <= bus.max_light_cost { step() } else { step_in_class(cost.bit_width() / 3, step) }
}

// The same, for a step that mustn't wait behind those of the clients that are going.
pub fn take_urgent_step(cost: Size, step: fn()) {
  if cost <= bus.max_light_cost { step() } else { step_in_class(urgent_class, step) }
}

fn step_in_class<R: Owned>(class: CostClass, step: fn() -> R) -> R {
  in_line("cost {class}", () => {
    if Waiting.rest_end(class) is some(end) { _ = tasks.sleep(max(end - Clock.monotonic(), 0s)) }
    start = Clock.monotonic()
    outcome = step()
    now = Clock.monotonic()
    Waiting.set_rest_end(class, now + (now - start) / 2)
    outcome
  })
}

// What's left of a client's departure is light, but thousands of those add up. So they go one at a
// time, and other clients are served in between.
pub fn wait_to_go() {
  in_line("going", () => { _ = tasks.sleep(0s) })
}

// Returns once the move has been passed to `regroup`, here or by another client. Only one of a
// group's clients waits for a step at a time, so another group's needn't wait behind a whole fleet.
pub fn move_together(take move: Move, regroup: fn(Name, [Move])) {
  (id, name) = (move.client, copy move.group)
  Waiting.add_move(move)
  in_line("group {name}", () => {
    if not Waiting.has_move(id) { return }
    cost = shared_state.read(Shared, state => state.cost_to_regroup(name))
    take_step(cost, () => regroup(name, Waiting.take_moves(id, name)))
  })
}

// Once it's canceled this doesn't wait.
fn in_line<R: Owned>(key: Str, f: fn() -> R) -> R {
  slots.run_when_free(key, () => 1, forever, f) else f()
}
