// Handles one connection, with one task that reads its commands and one that writes its outbox.
//
// A single task would stop reading whenever a write had to wait. A worker with a backlog then
// couldn't report its progress, and once it blocked on a write too, each would wait for the other.
import net
import shared_state
import tasks
import server/listener { EndReason }
import ./bus { ClientId, Shared }
import ./command { max_line_size }
import ./event { Event, Farewell }

// How long a client may pause in the middle of a line, or go without reading what it's sent.
const stall_timeout = 60s

pub const options: listener.Options = listener.Options {
  idle_timeout: forever,  // A subscriber may only listen. TCP keepalive drops a dead one.
  read_timeout: stall_timeout,
  shutdown_timeout: 8s,
  files_per_connection: 0,
  memory_per_connection: 128 << 10,
  limits: tasks.Limits { cpu: :per_slice(10s), memory: (1 << 20) + 16 * max_line_size },
}

// However the connection ends, even in a panic, its Session is dropped, and that runs the cleanup.
unique type Session { id: ClientId } cleanup disconnect(id)

fn disconnect(id: ClientId) {
  shared_state.change(Shared, (state, tx) => state.disconnect(edit tx, id))
}

pub fn handle_connection(edit connection: listener.Connection) fails EndReason {
  session = Session { id: shared_state.change(Shared, (state, _) => state.connect()) }
  socket = connection.socket
  _ = tasks.all(
    () => read_commands(edit connection, session.id),
    // A shutdown cancels the connection. This gives the writer 5 s more to empty the outbox.
    () => as_cleanup(() => write_events(socket, session.id)),
  )
}

// Runs the client's commands until its input ends, and then dismisses it.
fn read_commands(edit connection: listener.Connection, id: ClientId) {
  farewell: Farewell? = loop_over_commands(edit connection, id) catch reason {
    farewell_for(reason)
  }

  shared_state.change(Shared, (state, tx) => state.dismiss(edit tx, id, farewell))
}

fn loop_over_commands(edit connection: listener.Connection, id: ClientId) -> Farewell? {
  loop {
    connection.mark_idle()
    line = connection.read_line(max_line_size)

    // A bad line ends the connection, since the client may be speaking some other protocol.
    request = command.parse(line) else return :bad_command
    shared_state.change(Shared, (state, tx) => state.run(edit tx, id, request))
  }
}

table farewell_for(reason: EndReason) -> Farewell? {
  :full                              => :full
  :idle                              => :stalled
  :draining                          => :shutting_down
  :too_long                          => :too_long
  :closed or :aborted or :stopped(_) => none
}

// Sends the client's events as they come, until it has been dismissed and sent the last of them.
fn write_events(socket: net.ConnId, id: ClientId) fails EndReason {
  loop {
    batch = shared_state.change(Shared, (state, _) => state.take_output(id))
    write(socket, batch.events)
    if batch.is_last { return Net.shutdown(socket) }
    _ = bus.output_signal(id).wait_until(() => has_output(id))
    if tasks.is_canceled() { fail :aborted }
  }
}

fn has_output(id: ClientId) -> Bool { shared_state.read(Shared, state => state.has_output(id)) }

fn write(socket: net.ConnId, events: [Event]) fails EndReason {
  var text = ""
  for event in events { text.add("{event.line()}\n") }
  if tasks.idle_write_timeout(stall_timeout, () => Net.write(socket, text)) is not :sent {
    fail :aborted
  }
}

// The listener calls this if it turns a client away, or if handle_connection doesn't return.
pub fn send_goodbye(socket: net.Conn, reason: EndReason) {
  if farewell_for(reason) is some(why) { _ = Net.write(socket, "{Event.bye(why).line()}\n") }
}
