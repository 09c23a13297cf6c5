// Handles one connection, with one task that reads its commands, one that writes its outbox and one
// that closes its questions.
//
// A single task would stop reading whenever a write had to wait. A worker with a backlog then
// couldn't report its progress, and once it blocked on a write too, each would wait for the other.
import net
import shared_state { Tx }
import tasks
import server/config
import server/listener { EndReason }
import ./bus { Bus, ClientId, Move, Shared }
import ./command { Command, NotACommand, max_line_size }
import ./event { Event, Farewell, Refusal }
import ./memory
import ./subject { Name }
import ./turns { Pacer, Waiting }

// How long a client may pause in the middle of a line, or go without reading what it's sent. An
// accepted `ack` counts as reading.
const stall_timeout = 60s

// A larger body is written from where it is, and not copied for each client that it goes to.
const max_copied_body_size = 16 << 10

pub const options: listener.Options = listener.Options {
  idle_timeout: forever,  // A subscriber may only listen. TCP keepalive drops a dead one.
  read_timeout: stall_timeout,
  shutdown_timeout: 8s,
  files_per_connection: 0,
  memory_per_connection: 128 << 10,
  // A connection has no memory limit of its own, since that would count its changes to the bus. One
  // of those may reach every client, or remove all of a client's patterns.
  // Its chores may pass on millions of another client's waiting copies, at a few µs each. Stopping
  // it for that would only leave the rest to the next connection.
  limits: tasks.Limits { cpu: :per_slice(10m) },
}

const writer_ended = tasks.Notify.new()

// However the connection ends, even in a panic, its Session is dropped, and that runs the cleanup.
unique type Session { id: ClientId } cleanup disconnect(id)

fn disconnect(id: ClientId) {
  Waiting.forget(id)
  change_bus((edit state, edit tx) => state.disconnect(edit tx, id, Clock.monotonic()))
}

pub fn handle_connection(edit connection: listener.Connection) fails EndReason {
  session = Session { id: shared_state.change(Shared, (state, _) => state.connect()) }
  socket = connection.socket
  _ = tasks.all(
    () => tasks.cancel_when(
      () => read_commands(edit connection, session.id),
      () => close_questions_on_time(session.id),
    ),
    // A shutdown cancels the connection. This gives the writer 5 s more to empty the outbox.
    () => as_cleanup(() => write_events(socket, session.id)),
  )
}

// Runs the client's commands until its input ends, and then dismisses it.
fn read_commands(edit connection: listener.Connection, id: ClientId) {
  farewell: Farewell? = loop_over_commands(edit connection, id) catch reason {
    if reason is :closed { return dismiss(id, wait_for_answers(id)) }
    farewell_for(reason)
  }

  wind_down(id)
  dismiss(id, farewell)
}

fn dismiss(id: ClientId, farewell: Farewell?) {
  change_bus((edit state, edit tx) => state.dismiss(edit tx, id, farewell, Clock.monotonic()))
}

// Stops a client's copies at once, and takes it off the bus in steps if that's too much for one
// change. A stalled client's task has been canceled, but it has to wait for its steps like any
// other.
fn wind_down(id: ClientId, spared_until: MonotonicTime? = none) {
  Waiting.forget(id)
  change_bus((edit state, edit _) => state.stop_copies(id))
  if listener.is_draining() { return }  // Nothing is passed on in a shutdown.
  tasks.uncanceled(forever, () => {
    if shared_state.read(Shared, state => state.cost_to_shed(id)) is some(cost) {
      while not turns.take_step(cost, () => shed(id, cost)) {}
    }

    forget_questions(id, spared_until)
    for name in shared_state.read(Shared, state => state.costly_groups(id)) {
      turns.move_together(Move { client: id, group: name }, regroup)
    }

    turns.wait_to_go()
  })
}

fn shed(id: ClientId, cost: Size) -> Bool {
  change_bus((edit state, edit _) => state.shed(id, cost, Clock.monotonic()))
}

// The client has shut its sending side. The writer sends it its answers, but wouldn't notice a
// shutdown, so this waits until its questions have ended or there is one.
fn wait_for_answers(id: ClientId) -> Farewell? {
  wind_down(id, spared_until: Clock.monotonic() + bus.max_linger)
  change_bus((edit state, edit tx) => state.end_input(edit tx, id, Clock.monotonic()))
  if shared_state.read(Shared, state => state.is_finished(id)) { return none }
  outcome = tasks.cancel_on_wake(writer_ended.derive(id), () => Signal.wait_for_term())
  if outcome is :stop { :shutting_down } else { none }
}

fn loop_over_commands(edit connection: listener.Connection, id: ClientId) -> Farewell? {
  var pacer = Pacer.new(id)
  loop {
    connection.mark_idle()
    pacer.note_input(connection.buffered())
    line = connection.read_line(max_line_size)
    pacer.wait_to_run(line)
    run_line(id, line, edit pacer) catch e {
      match e {
        // This ends the connection, since the client may be speaking some other protocol.
        NotACommand(_) => return :bad_command
        Refusal(why) => change_bus((edit state, edit tx) => state.refuse(edit tx, id, why))
      }
    }
  }
}

fn run_line(id: ClientId, line: [u8], edit pacer: Pacer) fails NotACommand | Refusal {
  var has_spare = prepare_for_line()
  request = command.parse(line)
  has_given_way = pacer.give_way(request)
  if clear_stragglers(request) or has_given_way { has_spare = prepare_for_line() }
  run_command(id, request, has_spare)
  if request is :acknowledge(name) { pacer.add_ack(name) }
}

// Any line takes some memory, if only for its response. Returns false if there's none to spare.
fn prepare_for_line() -> Bool {
  end_overdue_groups()
  make_room(memory.spare)
}

fn run_command(id: ClientId, request: Command, has_spare: Bool) fails Refusal {
  needs = shared_state.read(Shared, state => state.needs(id, request))
  has_room = has_spare and make_room_to_keep(needs.to_keep) and make_room(needs.to_route)
  if is_costly(id, request) and run_in_steps(id, request, has_room) { return }

  // Making room may have taken a while.
  _ = clear_stragglers(request)
  now = Clock.monotonic()
  end_overdue_groups(now)

  // allow(slow-guard): it only goes down one side of a balanced tree, which is usually empty.
  change_bus((edit state, edit tx) => state.run(edit tx, id, request, now, has_room))
}

// Takes clients that are going off the groups that a command uses. Returns whether there were any.
fn clear_stragglers(request: Command) -> Bool {
  var were_any = false
  while shared_state.read(Shared, state => state.meets_stragglers(request)) {
    were_any = true
    (names, cost) = shared_state.read(Shared, state => state.groups_to_clear(request))
    turns.take_urgent_step(cost, () => {
      for name in names {
        change_bus((edit state, edit _) => state.clear(name, Clock.monotonic()))
      }
    })
  }

  were_any
}

fn is_costly(id: ClientId, request: Command) -> Bool {
  request is :join(_, _, _) | :leave(_)
    and shared_state.read(Shared, state => state.cost_of(id, request)) > bus.max_light_cost
}

// Returns false if the command still has to be run.
fn run_in_steps(id: ClientId, request: Command, has_room: Bool) -> Bool {
  if shared_state.read(Shared, state => state.move_for(id, request, has_room)) is some(move) {
    turns.move_together(move, regroup)
  }

  cost = shared_state.read(Shared, state => state.cost_to_finish(id, request))
  turns.take_step(
    cost,
    () => change_bus((edit state, edit tx) => state.finish(edit tx, id, request)),
  )
}

fn regroup(name: Name, moves: [Move]) {
  now = Clock.monotonic()
  end_overdue_groups(now)
  change_bus((edit state, edit _) => state.regroup(name, moves, now))
}

// The writer can't do this, since it may be stuck. Overdue questions' copies would then go on
// counting against workers.
fn close_questions_on_time(id: ClientId) {
  while not tasks.is_canceled() {
    due = shared_state.read(Shared, state => state.next_deadline(id))
    timeout = if due is some(time) { time - Clock.monotonic() } else { forever }
    if timeout > 0s {
      _ = bus.deadline_signal(id).wait(timeout)
    } else {
      change_in_steps((edit state, edit tx, cost) => {
        state.close_questions(edit tx, id, Clock.monotonic(), cost)
      })
    }
  }
}

// Commands end the groups that are overdue. This frees their memory even if no command comes.
pub fn tidy_up() {
  while tasks.sleep(1s) is :woke {
    tasks.isolated(() => end_overdue_groups()) catch why { Log.line("couldn't end a group: {why}") }
    free_what_was_removed()
  }
}

// Without `now`, this only reads the clock if some group has no members.
fn end_overdue_groups(now: MonotonicTime? = none) {
  while shared_state.read(Shared, state => state.next_group_end()) is some(due) {
    if (now else Clock.monotonic()) < due { return }
    change_bus((edit state, edit _) => state.end_next_group())
  }
}

// Makes a change, and does the chores that it leaves. This never waits, so no other command comes
// in between.
fn change_bus<R: Owned, E>(change: fn(edit Bus, edit Tx) -> R fails E) -> R fails E {
  (outcome, first) = shared_state.change(Shared, (state, tx) => {
    (change(edit state, edit tx), state.next_chore())
  })

  var next = first
  while next is some(chore) {
    next =
      shared_state.change(Shared, (state, tx) => state.do_chore(edit tx, chore, Clock.monotonic()))
  }

  outcome
}

// Repeats a change until it returns true, and tells it what it may cost. That starts low, so a
// little work doesn't wait in line with a lot.
fn change_in_steps(change: fn(edit Bus, edit Tx, Size) -> Bool) {
  var cost: Size = bus.max_light_cost
  loop {
    is_done = turns.take_step(cost, () => {
      change_bus((edit state, edit tx) => change(edit state, edit tx, cost))
    })

    if is_done { return }
    cost = min(cost * 8, bus.max_step_cost)
  }
}

// Drops laggards' and groups' backlogs, largest first, until this many bytes are free. Returns
// false if that isn't enough.
fn make_room(bytes: Int) -> Bool {
  while not is_free(bytes) {
    // It may take thousands of these. Ending one changes no other backlog, so they're ranked once.
    vacant = shared_state.read(Shared, state => state.largest_vacant_groups())
    for name in vacant {
      change_bus((edit state, edit _) => state.drop_largest_backlog(name))
      if is_free(bytes) { return true }
    }

    if not vacant.is_empty() { continue }
    largest = largest_backlog()
    for (id, remedy) in shared_state.read(Shared, state => state.remedies(largest?.1 else 0)) {
      change_bus((edit state, edit tx) => state.apply(edit tx, id, remedy, Clock.monotonic()))
      if remedy is :hang_up { _ = tasks.sleep(0s) }  // Its writer has to run, to drop the batch.
      if is_free(bytes) { return true }
    }

    if largest_backlog() != largest { continue }  // It may have been one of those laggards'.
    (name, _) = largest else return false
    change_bus((edit state, edit _) => state.drop_largest_backlog(name))
    _ = tasks.sleep(0s)  // Whoever has inherited copies has to be sent them, or become a laggard.
  }

  true
}

fn largest_backlog() -> (Name, Size)? {
  shared_state.read(Shared, state => state.largest_backlog())
}

fn is_free(bytes: Int) -> Bool {
  if config.has_memory_for_growth(bytes) { return true }
  free_what_was_removed()
  config.has_memory_for_growth(bytes)
}

// What one change removes is freed by the next.
fn free_what_was_removed() {
  shared_state.change(Shared, (_, _) => {})
}

// Returns false if keeping this many bytes would take from the room for messages.
fn make_room_to_keep(bytes: Size) -> Bool {
  wanted = memory.spare + memory.message_room + bytes
  if bytes == 0 or is_free(wanted) { return true }

  // The output that's waiting now is using some of that room.
  output = shared_state.read(Shared, state => state.output_size())
  if output <= memory.assured_output { return config.has_memory_for_growth(wanted - output) }

  // Any more has to give way, unless freeing all of it couldn't be enough.
  config.has_memory_for_growth(max(wanted - memory.for_output(output), 0))
    and make_room(wanted - memory.assured_output)
}

fn farewell_for(reason: EndReason) -> Farewell? {
  match reason {
    :full => :full
    :idle => :stalled
    // A read also fails with this if it's canceled because the writer has given up.
    :draining => if listener.is_draining() { :shutting_down } else { none }
    :too_long => :too_long
    :closed | :aborted | :stopped(_) => none
  }
}

// Sends the client's events as they come, until it has been dismissed and sent the last of them.
// It only lets other tasks run once the outbox is empty or the socket is full, so that a backlog is
// never the server's doing. Nothing is added meanwhile, so that's at most one outbox's worth.
fn write_events(socket: net.ConnId, id: ClientId) fails EndReason {
  loop {
    batch = change_bus((edit state, edit _) => state.take_output(id))
    write_lines(socket, id, batch.events)
    if batch.is_last {
      writer_ended.derive(id).wake_all()
      return Net.shutdown(socket)
    }

    _ = bus.output_signal(id).wait_until(forever, () => has_output(id))
    if tasks.is_canceled() { fail :aborted }
  }
}

fn has_output(id: ClientId) -> Bool { shared_state.read(Shared, state => state.has_output(id)) }

fn write_lines(socket: net.ConnId, id: ClientId, events: [Event]) fails EndReason {
  var text = ""
  for event in events {
    body = event.body()
    text.add(event.head())
    if not body.is_empty() { text.push(' ') }
    if body.size <= max_copied_body_size {
      text.add(body)
    } else {
      write(socket, id, replace(edit text, ""))
      write(socket, id, body)
    }

    text.push('\n')
  }

  if not text.is_empty() { write(socket, id, text) }
}

// If the client has gone, this drops the bytes and ends its questions. Failing would stop the
// reader, which may still have commands that arrived in time. It ends the connection itself once it
// has run them.
fn write(socket: net.ConnId, id: ClientId, bytes: [u8]) fails EndReason {
  :sent(size) = Net.write_some(socket, bytes) else return forget_questions(id)
  if size == bytes.size { return }

  shared_state.change(Shared, (state, _) => state.fall_behind(id))
  outcome =
    tasks.cancel_on_wake(bus.hang_up_signal(id), () => write_slowly(socket, id, bytes[size..]))
  if outcome is :closed { return forget_questions(id) }
  if outcome is not :sent { fail :aborted }
}

// Writes until the client stalls. Its system only reports reading in large steps, so each accepted
// `ack` interrupts the write, and the rest is written with a fresh timeout.
fn write_slowly(socket: net.ConnId, id: ClientId, bytes: [u8]) -> Net.write {
  var rest = bytes
  loop {
    (outcome, size) =
      tasks.cancel_on_wake(bus.ack_signal(id), () => net.write_counted(socket, rest, stall_timeout))
    if outcome is not :canceled or tasks.is_canceled() { return outcome }
    rest = rest[size..]
  }
}

fn forget_questions(id: ClientId, spared_until: MonotonicTime? = none) {
  change_in_steps((edit state, edit _, cost) => state.forget_questions(id, spared_until, cost))
}

// The listener calls this if it turns a client away, or if handle_connection doesn't return.
pub fn send_goodbye(socket: net.Conn, reason: EndReason) {
  if farewell_for(reason) is some(why) { _ = Net.write(socket, "{Event.bye(why).head()}\n") }
}
