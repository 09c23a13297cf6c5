// Which connection goes next, when several have work for the bus.
import semaphore { Semaphore }
import shared_state
import tasks
import server/slots
import ./bus { ClientId, Shared }
import ./command { Command }
import ./subject { Name }

// Connections take turns to run their commands, and the writers run between turns. Otherwise each
// writer would get no more time than each publisher, and enough of those would bury its client.
pub shared port Turns = Semaphore

// Publishers wait here while a worker that they feed has acks waiting to be run. Otherwise it would
// get no more time than each of them, and be cut off for the bus's delay.
pub shared port GivingWay = Semaphore

// How many bytes of commands a turn is good for. One line may be longer.
const turn_size = 16 << 10

// While waiting copies are going out, a turn is only good for this many lines. It has to end before
// the next begins, or several publishers would send more between a worker's acks than one does.
const lines_in_short_turn = 64

// A worker's acks may be behind other lines, such as its results. Each that's accepted lets this
// many lines go ahead of publishers, so a worker that's behind gains little by sending more.
const lines_per_ack = 16
const max_lines_ahead = 100_000

// How long one message waits for each of its groups at most, so no worker can stop publishers.
const max_wait_per_group = 10ms

// One connection's claim on the bus's time.
pub type Share {
  id: ClientId,
  turn_left: Int = turn_size,
  lines_left: Int = lines_in_short_turn,
  hand_outs: Int = 0,  // the bus's count, when the turn began
  lines_ahead: Size = 0,
  is_catching_up: Bool = false,
}

pub fn Share.new(id: ClientId) -> Share { Share { id } }

// Call this before reading a line. Publishers only give way to lines that have arrived.
pub fn Share.note_input(edit self, input: [u8]) {
  @set_catching_up(@lines_ahead > 0 and input.has('\n'))
}

fn Share.set_catching_up(edit self, is_catching_up: Bool) {
  if is_catching_up == @is_catching_up { return }
  @is_catching_up = is_catching_up
  shared_state.change(Shared, (state, tx) => state.set_catching_up(edit tx, @id, is_catching_up))
}

// Once it's canceled this doesn't wait, since the commands that have arrived still have to be run.
pub fn Share.wait_to_run(edit self, line: [u8]) {
  if line.size > @turn_left or @lines_left == 0 {
    @set_catching_up(@lines_ahead > 0)
    semaphore.with_permit(Turns, () => { _ = tasks.sleep(0s) }) catch _ {}
    hand_outs = shared_state.read(Shared, state => state.hand_outs)
    @turn_left = turn_size
    @lines_left = if hand_outs == @hand_outs { turn_size } else { lines_in_short_turn }
    @hand_outs = hand_outs
  }

  @turn_left -= line.size
  @lines_left -= 1
  if @lines_ahead > 0 { @lines_ahead -= 1 }
}

pub fn Share.add_ack(edit self) {
  @lines_ahead = min(@lines_ahead + lines_per_ack, max_lines_ahead)
}

// Waits while the command would add to the load of another client that's catching up. Returns
// whether it had to.
pub fn give_way_to_acks(id: ClientId, request: Command) -> Bool {
  count = groups_catching_up(id, request)
  if count == 0 { return false }
  timeout = max_wait_per_group * count
  semaphore.with_permit(GivingWay, () => {
    _ = bus.caught_up.wait_until(timeout, () => groups_catching_up(id, request) == 0)
  }) catch _ {}

  true
}

fn groups_catching_up(id: ClientId, request: Command) -> Size {
  shared_state.read(Shared, state => state.groups_catching_up(id, request))
}

// Costly work

// Steps of about the same cost wait in one line, so that a short step needn't wait for long ones.
type CostClass = Int

// When the next step of each class may start.
pub type RestEnds { times: Map<CostClass, MonotonicTime> = Map() }

pub shared port Rests = RestEnds { end_of, set_end }

pub fn RestEnds.new() -> RestEnds { RestEnds {} }

fn RestEnds.end_of(self, class: CostClass) -> MonotonicTime? { @times.get(class) }

fn RestEnds.set_end(edit self, class: CostClass, end: MonotonicTime) { @times[class] = end }

// Runs `step` once the last of its class has been followed by a rest, of half the time that it
// took. Otherwise all the connections that had such work would do it before any other was answered.
pub fn take_step<R: Owned>(cost: Size, step: fn() -> R) -> R {
  if cost <= bus.max_light_cost { return step() }
  class = cost.bit_width() / 3
  in_line("cost {class}", () => {
    if Rests.end_of(class) is some(end) { _ = tasks.sleep(max(end - Clock.monotonic(), 0s)) }
    start = Clock.monotonic()
    outcome = step()
    now = Clock.monotonic()
    Rests.set_end(class, now + (now - start) / 2)
    outcome
  })
}

// Runs `f` for one of a group's clients at a time, so that another group's step doesn't have to
// wait behind a whole fleet's.
pub fn wait_for_group(name: Name, f: fn()) { in_line("group {name}", f) }

// Once it's canceled this doesn't wait.
fn in_line<R: Owned>(key: Str, f: fn() -> R) -> R {
  slots.run_when_free(key, () => 1, forever, f) else f()
}
