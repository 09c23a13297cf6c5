// How the bus divides its memory, and how much it reckons that each thing takes.
//
// Subscriptions and open questions have a share of it. They're counted against that, since a
// measurement can't tell their memory from that of a backlog, which can be taken back. The sizes
// here were measured just after the tables had doubled, when a row costs the most.
//
// The count misses memory that has been given up but not freed, in tables that don't shrink and in
// pages that are partly in use. So talk.stet measures what's free as well.
import ./command { max_line_size }
import ./subject { Name, Pattern }

// This much is kept free, so that a full bus can still read the longest line, and can still remove
// a client that has filled its quotas. That change needs about 20 MiB for its draft.
pub const spare = (24 << 20) + 3 * max_line_size

// This much output can always wait, with nobody cut off: 4 MiB, and the largest message besides.
pub const assured_output = (4 << 20) + max_line_size

// Subscriptions and questions leave this free for it. 4 MiB of short messages take 10 MiB.
pub const message_room = 12 << 20

// The part of the share that subscriptions leave for questions.
pub const question_room: Size = 1000 * for_question(hearers: 1)

// What the process takes that isn't counted below.
const overhead = 3 << 20

// `config.has_memory_for_growth` allows data 70% of the process's limit.
pub fn share_of(limit: Int) -> Size { max(limit / 10 * 7 - spare - message_room - overhead, 0) }

// What a change needs to route a message to a group with the longest name.
pub const per_group_copy = 2560

fn for_text(text: Str) -> Size { text.size.round_up(32) }

// A client's place in a group, or among a pattern's subscribers.
pub fn for_place(name: Str) -> Size { 190 + for_text(name) }

// A pattern in the index, as if it had a shape of its own.
pub fn for_pattern(pattern: Pattern) -> Size { 450 + for_text(pattern) }

// A group, not counting its members. It lists its patterns, and the index lists it under each.
pub fn for_group(name: Name, patterns: Set<Pattern>) -> Size {
  var size: Size = 440 + for_text(name)
  for each in patterns {
    size += 80 + for_text(each) + for_pattern(each) + for_text(name)
  }

  size
}

pub fn for_question(hearers: Size) -> Size { 330 + 85 * hearers }

// A question lists the groups in which its copies had to wait, and each copy may bring it a hearer.
// The first name is left to the count of output, so that `question_room` holds 1,000 of these too.
pub fn for_waiting_question(hearers: Size, groups: [Name]) -> Size {
  for_question(hearers + groups.size) + groups[1..].sum(name => 24 + for_text(name))
}

// What adding rows to a table may take at once, since it doubles when it's full.
pub fn for_doubling(rows: Size, added: Size) -> Size { 140 * (slots(rows + added) - slots(rows)) }

fn slots(rows: Size) -> Int {
  if rows == 0 { 0 } else { 1 << (rows - 1).bit_width() }
}

expect for_doubling(1023, added: 1) == 0 and for_doubling(1025, added: 1023) == 0
expect for_doubling(1024, added: 1) == 140 * 1024 and for_doubling(1000, added: 25) == 140 * 1024

// The most that events take, given the sum of their sizes. Short messages take the most.
pub fn for_output(size: Size) -> Size { size * 5 / 2 }
