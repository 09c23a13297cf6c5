// Which connection goes next, when several have work for the bus.
import semaphore { Semaphore }
import shared_state
import tasks
import server/slots
import ./bus { ClientId, Move, Shared }
import ./command { Command }
import ./subject { Name }

// Connections take turns to run their commands, and the writers run between turns. Otherwise each
// writer would get no more time than each publisher, and enough of those would bury its client.
pub shared port Turns = Semaphore

// Publishers wait here while a worker that they feed has acks waiting to be run. Otherwise it would
// get no more time than each of them, and be cut off for the bus's delay.
pub shared port GivingWay = Semaphore

// How many bytes of commands a turn is good for. One line may be longer.
const turn_size = 16 << 10

// While waiting copies are going out, a turn is only good for this many lines. It has to end before
// the next begins, or several publishers would send more between a worker's acks than one does.
const lines_in_short_turn = 64

// A worker's acks may be behind other lines, such as its results. Each that's accepted lets this
// many lines go ahead of publishers, so a worker that's behind gains little by sending more.
const lines_per_ack = 16
const max_lines_ahead = 100_000

// How long one message waits for each of its groups at most, so no worker can stop publishers.
const max_wait_per_group = 10ms

// The most members that come or go in one step. Each makes a draw for every key that's waiting.
const max_moves = 128

const caught_up = tasks.Notify.new()

// Steps of about the same cost wait in one line, so that a short step needn't wait for long ones.
type CostClass = Int

// This is kept apart from the bus, since each table there slows every change.
pub type Schedule {
  catching_up: Set<ClientId> = Set(),                // workers whose acks are waiting to be run
  moves: Map<ClientId, Move> = Map(),                // that are waiting for a step
  rest_ends: Map<CostClass, MonotonicTime> = Map(),  // when the next step may start
}

pub shared port Waiting = Schedule {
  set_catching_up,
  others_catching_up,
  add_move,
  has_move,
  take_moves,
  rest_end,
  set_rest_end,
  forget,
}

pub fn Schedule.new() -> Schedule { Schedule {} }

fn Schedule.set_catching_up(edit self, id: ClientId, is_catching_up: Bool) {
  if is_catching_up {
    @catching_up.add(id)
  } else if @catching_up.swap_remove(id) {
    caught_up.wake_all()
  }
}

fn Schedule.others_catching_up(self, id: ClientId) -> Set<ClientId>? {
  if @catching_up.all(each => each == id) { return none }
  @catching_up.filter(each => each != id)
}

fn Schedule.add_move(edit self, take move: Move) { @moves[move.client] = move }

fn Schedule.has_move(self, id: ClientId) -> Bool { @moves.has(id) }

// Takes this client's move, and others for the same group, with arrivals in preference.
fn Schedule.take_moves(edit self, first: ClientId, name: Name) -> List<Move> {
  ranked = @moves.filter_map((id, move) => {
    if move.group == name { (id != first, move.patterns is none, id) } else { none }
  })

  ranked.sorted().first_items(max_moves).filter_map(each => @moves.swap_remove(each.2))
}

fn Schedule.rest_end(self, class: CostClass) -> MonotonicTime? { @rest_ends.get(class) }

fn Schedule.set_rest_end(edit self, class: CostClass, end: MonotonicTime) {
  @rest_ends[class] = end
}

// Call this when a client will run no more commands.
pub fn Schedule.forget(edit self, id: ClientId) {
  @set_catching_up(id, false)
  @moves.swap_remove(id)
}

// Commands

// When one connection's lines may be run.
pub type Pacer {
  id: ClientId,
  turn_left: Int = turn_size,
  lines_left: Int = lines_in_short_turn,
  hand_outs: Int = 0,  // the bus's count, when the turn began
  lines_ahead: Size = 0,
  is_catching_up: Bool = false,
}

pub fn Pacer.new(id: ClientId) -> Pacer { Pacer { id } }

// Call this before reading a line. Publishers only give way to lines that have arrived.
pub fn Pacer.note_input(edit self, input: [u8]) {
  @set_catching_up(@lines_ahead > 0 and input.has('\n'))
}

fn Pacer.set_catching_up(edit self, is_catching_up: Bool) {
  if is_catching_up == @is_catching_up { return }
  @is_catching_up = is_catching_up
  Waiting.set_catching_up(@id, is_catching_up)
}

// Once it's canceled this doesn't wait, since the commands that have arrived still have to be run.
pub fn Pacer.wait_to_run(edit self, line: [u8]) {
  if line.size > @turn_left or @lines_left <= 0 {
    @set_catching_up(@lines_ahead > 0)
    semaphore.with_permit(Turns, () => @start_turn()) catch _ {}
  }

  @turn_left -= line.size
  @lines_left -= 1
  if @lines_ahead > 0 { @lines_ahead -= 1 }
}

fn Pacer.start_turn(edit self) {
  hand_outs = shared_state.read(Shared, state => state.hand_outs)
  is_short = hand_outs != @hand_outs
  @hand_outs = hand_outs
  @turn_left = turn_size
  @lines_left = if is_short { lines_in_short_turn } else { turn_size }

  // A sleep of 0s lets other tasks run, but a worker's new acks may go unnoticed for many of those.
  _ = tasks.sleep(if is_short { 1us } else { 0s })
}

pub fn Pacer.add_ack(edit self) {
  @lines_ahead = min(@lines_ahead + lines_per_ack, max_lines_ahead)
}

// Waits while the command would add to the load of another client that's catching up. Returns
// whether it had to.
pub fn give_way_to_acks(id: ClientId, request: Command) -> Bool {
  count = groups_catching_up(id, request)
  if count == 0 { return false }
  timeout = max_wait_per_group * count
  semaphore.with_permit(GivingWay, () => {
    _ = caught_up.wait_until(timeout, () => groups_catching_up(id, request) == 0)
  }) catch _ {}

  true
}

fn groups_catching_up(id: ClientId, request: Command) -> Size {
  (:publish(sent) | :ask(_, sent)) = request else return 0
  others = Waiting.others_catching_up(id) else return 0
  shared_state.read(Shared, state => state.count_groups_with(others, sent))
}

// Costly work

// Runs `step` once the last of its class has been followed by a rest, of half the time that it
// took. Otherwise all the connections that had such work would do it before any other was answered.
pub fn take_step<R: Owned>(cost: Size, step: fn() -> R) -> R {
  if cost <= bus.max_light_cost { return step() }
  class = cost.bit_width() / 3
  in_line("cost {class}", () => {
    if Waiting.rest_end(class) is some(end) { _ = tasks.sleep(max(end - Clock.monotonic(), 0s)) }
    start = Clock.monotonic()
    outcome = step()
    now = Clock.monotonic()
    Waiting.set_rest_end(class, now + (now - start) / 2)
    outcome
  })
}

// Returns once the move has been passed to `regroup`, here or by another client. Only one of a
// group's clients waits for a step at a time, so another group's needn't wait behind a whole fleet.
pub fn move_together(take move: Move, regroup: fn(Name, [Move])) {
  (id, name) = (move.client, copy move.group)
  Waiting.add_move(move)
  in_line("group {name}", () => {
    if not Waiting.has_move(id) { return }
    cost = shared_state.read(Shared, state => state.cost_to_regroup(name))
    take_step(cost, () => regroup(name, Waiting.take_moves(id, name)))
  })
}

// Once it's canceled this doesn't wait.
fn in_line<R: Owned>(key: Str, f: fn() -> R) -> R {
  slots.run_when_free(key, () => 1, forever, f) else f()
}
