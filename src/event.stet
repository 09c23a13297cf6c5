// The lines that the server sends.
import ./message { Message }
import ./subject { Name }

// Why a command wasn't carried out. It has changed nothing, and the connection stays open.
pub type Refusal =
  | bad_subject
  | bad_pattern
  | bad_group
  | bad_key
  | bad_body
  | not_subscribed
  | not_a_member
  | patterns_differ
  | nothing_to_ack

// Why the server ends a connection.
pub type Farewell = bad_command | too_long | stalled | full | shutting_down

pub type Event =
  // Each command gets one of these responses.
  | pong
  | ok
  | sent(copies: Size)
  | error(Refusal)
  // These may come at any time.
  | message(group: Name?, Frozen<Message>)
  | bye(Farewell)

// An event's line is its head, and then a space and its body if it has one.
pub fn Event.head(self) -> Text {
  match self {
    :pong => "pong"
    :ok => "ok"
    :sent(copies) => "sent {copies}"
    :error(why) => "error {why.name}"
    :message(group, sent) => "msg {group else "-"} {sent.subject} {sent.key else "-"}"
    :bye(why) => "bye {why.name}"
  }
}

// This is kept apart from the head, since it may be large and all of a message's copies share it.
pub fn Event.body(self) -> Str {
  match self {
    :message(_, sent) => sent.body
    :pong | :ok | :sent(_) | :error(_) | :bye(_) => ""
  }
}
