// The lines that a client sends.
import ./event { QuestionId, Refusal }
import ./group { Limit }
import ./message { Body, Message, max_body_size }
import ./subject { Name, Pattern, Subject }

// This leaves room for the fields that come before a body.
pub const max_line_size = max_body_size + 1024

const max_timeout = 24h
const max_keep_time = 60s

pub type Command =
  | ping
  | subscribe(Pattern)
  | unsubscribe(Pattern)
  | join(group: Name, patterns: Set<Pattern>, limit: Limit?)  // It's `work` if it has a limit.
  | keep(time: Duration, group: Name)
  | leave(group: Name)
  | acknowledge(group: Name)
  | status(group: Name)
  | publish(Frozen<Message>)
  | ask(timeout: Duration, Frozen<Message>)
  | reply(QuestionId, Frozen<Body>)

// A line that doesn't have the shape of any command. One that does, but has a bad value in one of
// its fields, is only a Refusal.
pub data NotACommand {}

// What's left of a line, whose fields are separated by single spaces.
type Fields { rest: Str? }

fn Fields.next(edit self) -> Str fails NotACommand {
  (field, rest) = (@rest else fail NotACommand {}).cut(' ')
  @rest = rest
  field
}

fn Fields.subject(edit self) -> Subject { Subject.of(@next()) else fail Refusal.bad_subject }

fn Fields.pattern(edit self) -> Pattern { Pattern.of(@next()) else fail Refusal.bad_pattern }

// Reads one or more, to the end of the line.
fn Fields.patterns(edit self) -> Set<Pattern> {
  var patterns = Set<Pattern>()
  loop {
    patterns.add(@pattern())
    if @rest is none { return patterns }
  }
}

fn Fields.group(edit self) -> Name { Name.of(@next()) else fail Refusal.bad_group }

fn Fields.key(edit self) -> Name? {
  field = @next()
  if field == "-" { return none }
  key = Name.of(field) else fail Refusal.bad_key
  key
}

fn Fields.number(edit self) -> Int {
  Int.of(@next().to_u64() else fail Refusal.bad_number) else fail Refusal.bad_number
}

fn Fields.time(edit self, least: Duration, most: Duration) -> Duration {
  time = Duration.from_ms(@number())
  if not least <= time <= most { fail Refusal.bad_number }
  time
}

fn Fields.limit(edit self) -> Limit { Limit.of(@number()) else fail Refusal.bad_number }

// A body is all the rest of the line, and may be left out.
fn Fields.body(edit self) -> Body { Body.of(@rest.take() else "") else fail Refusal.bad_body }

fn Fields.message(edit self) -> Frozen<Message> {
  Frozen.of(Message { subject: @subject(), key: @key(), body: @body() })
}

pub fn parse(line: [u8]) -> Command fails NotACommand | Refusal {
  var fields = Fields { rest: line.utf8() else fail NotACommand {} }
  command: Command = match fields.next() {
    "ping" => :ping
    "sub" => :subscribe(fields.pattern())
    "unsub" => :unsubscribe(fields.pattern())
    "join" => :join(fields.group(), fields.patterns(), none)
    "work" => {
      limit = fields.limit()
      :join(fields.group(), fields.patterns(), limit)
    }
    "keep" => :keep(fields.time(0s, max_keep_time), fields.group())
    "leave" => :leave(fields.group())
    "ack" => :acknowledge(fields.group())
    "status" => :status(fields.group())
    "pub" => :publish(fields.message())
    "ask" => :ask(fields.time(1ms, max_timeout), fields.message())
    "reply" => :reply(fields.number(), Frozen.of(fields.body()))
    else => fail NotACommand {}
  }

  if fields.rest is not none { fail NotACommand {} }
  command
}
