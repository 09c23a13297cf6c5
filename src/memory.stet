// How the bus divides its memory, and how much it reckons that each thing takes.
//
// Subscriptions and open questions have a share of it. They're counted against that, since a
// measurement can't tell their memory from that of a backlog, which can be taken back. The sizes
// here were measured just after the tables had doubled, when a row costs the most.
import ./command { max_line_size }
import ./subject { Name, Pattern }

// This much is kept free, so that a full bus can still read the longest line, and can still remove
// a client that has filled its quotas. That change needs about 20 MiB for its draft.
pub const spare = (24 << 20) + 3 * max_line_size

// This holds 4 MiB of output, which takes 9.5 MiB if it's all short messages, and the largest
// message besides.
pub const message_room = 12 << 20

// The part of the share that subscriptions leave for questions.
pub const question_room: Size = 1000 * for_question(hearers: 1)

// What the process takes that isn't counted below.
const overhead = 3 << 20

// `config.has_memory_for_growth` allows data 70% of the process's limit.
pub fn share_of(limit: Int) -> Size { max(limit / 10 * 7 - spare - message_room - overhead, 0) }

// What a change needs to route a message to a group with the longest name.
pub const per_group_copy = 2560

fn for_text(text: Str) -> Size { text.size.round_up(32) }

// A client's place in a group, or among a pattern's subscribers.
pub fn for_place(name: Str) -> Size { 190 + for_text(name) }

// A pattern in the index, as if it had a shape of its own.
pub fn for_pattern(pattern: Pattern) -> Size { 450 + for_text(pattern) }

// A group, not counting its members. It lists its patterns, and the index lists it under each.
pub fn for_group(name: Name, patterns: Set<Pattern>) -> Size {
  var size: Size = 440 + for_text(name)
  for each in patterns {
    size += 80 + for_text(each) + for_pattern(each) + for_text(name)
  }

  size
}

pub fn for_question(hearers: Size) -> Size { 330 + 85 * hearers }
