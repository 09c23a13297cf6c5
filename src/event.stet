// The lines that the server sends.
import ./message { Body, Message }
import ./subject { Name }

// The server numbers the questions, and never uses a number again.
pub type QuestionId = Int

// Why a command wasn't carried out. It has changed nothing, and the connection stays open.
pub type Refusal =
  | bad_subject
  | bad_pattern
  | bad_group
  | bad_key
  | bad_body
  | bad_number
  | not_subscribed
  | not_a_member
  | patterns_differ
  | nothing_to_ack
  | question_closed
  | not_asked
  | already_replied
  | over_quota
  | out_of_memory

// Why the server ends a connection.
pub type Farewell = bad_command | too_long | too_slow | stalled | full | shutting_down

pub data GroupStatus { members: Size = 0, unacknowledged: Size = 0, waiting: Size = 0 }

pub type Event =
  // Each command gets one of these responses.
  | pong
  | ok
  | sent(copies: Size)
  | asked(QuestionId, copies: Size)
  | unheard
  | group(Frozen<GroupStatus>)  // Held in place, its numbers would make every event larger.
  | error(Refusal)
  // These may come at any time. Copies that a group hands out together share its name.
  | message(group: Frozen<Name>?, Frozen<Message>)
  | question(QuestionId, group: Frozen<Name>?, Frozen<Message>)
  | answer(QuestionId, Frozen<Body>)
  | closed(QuestionId, replies: Size)
  | bye(Farewell)

// An event's line is its head, and then a space and its body if it has one.
pub fn Event.head(self) -> Text {
  match self {
    :pong => "pong"
    :ok => "ok"
    :sent(copies) => "sent {copies}"
    :asked(number, copies) => "asked {number} {copies}"
    :unheard => "unheard"
    :group(status) => "group {status.members} {status.unacknowledged} {status.waiting}"
    :error(why) => "error {why.name}"
    :message(group, sent) => "msg {address(group, sent)}"
    :question(number, group, sent) => "question {number} {address(group, sent)}"
    :answer(number, _) => "answer {number}"
    :closed(number, replies) => "closed {number} {replies}"
    :bye(why) => "bye {why.name}"
  }
}

fn address(group: Frozen<Name>?, sent: Frozen<Message>) -> Text {
  "{group?.value else "-"} {sent.subject} {sent.key else "-"}"
}

// This is kept apart from the head, since it may be large and all of a message's copies share it.
pub fn Event.body(self) -> Str {
  match self {
    :message(_, sent) | :question(_, _, sent) => sent.body
    :answer(_, body) => body.value
    :pong | :ok | :sent(_) | :asked(_, _) | :unheard | :group(_) | :error(_) => ""
    :closed(_, _) | :bye(_) => ""
  }
}

// Roughly how many bytes an event takes up, in memory or as a line.
pub fn Event.size(self) -> Size {
  names_size = match self {
    :message(group, sent) | :question(_, group, sent) => {
      (group?.value.size else 0) + sent.subject.size + (sent.key?.size else 0)
    }
    else => 0
  }

  64 + names_size + @body().size
}
