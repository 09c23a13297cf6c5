// The lines that the server sends.

// Why the server ends a connection.
pub type Farewell = bad_command | too_long | stalled | full | shutting_down

pub type Event = pong | bye(Farewell)

// Returns the event's line, without its line ending.
pub fn Event.line(self) -> Text {
  match self {
    :pong => "pong"
    :bye(why) => "bye {why.name}"
  }
}
