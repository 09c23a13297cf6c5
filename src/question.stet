// A question that is collecting replies.
import shared_state { Table, Visitor }
import ./event { Refusal }
import ./memory
import ./subject { Name }

// Where to find those of a question's copies that had to wait. Some may have gone out since.
pub data Whereabouts { serial: Int, groups: List<Name> }

pub type Question {
  pub readonly asker: Int,
  pub readonly deadline: MonotonicTime,
  pub readonly reply_count: Size = 0,
  pub readonly size: Size,  // how much memory it's reckoned to take
  pub readonly held: Frozen<Whereabouts>?,
  // For each client that heard the question, how many of its copies it has yet to reply to.
  unanswered: Table<Int, Size> = Table(),
}

// `hearers` has a client's id once for each copy that it was sent.
pub fn Question.new(
  asker: Int,
  deadline: MonotonicTime,
  hearers: [Int],
  held: Frozen<Whereabouts>? = none,
) -> Question {
  claim result.asker == asker and result.deadline == deadline and result.reply_count == 0
  claim every id: Int { result.replies_left(id) == hearers.count_of(id) }

  var unanswered = Table<Int, Size>()
  for hearer in hearers { unanswered.get_or_insert(hearer, 0) += 1 }

  size = match held {
    some(copies) => memory.for_waiting_question(unanswered.size(), copies.groups)
    none => memory.for_question(unanswered.size())
  }

  Question { asker, deadline, size, held, unanswered }
}

pub spec fn Question.replies_left(self, id: Int) -> Int { @unanswered.get(id) else 0 }

// Call this when a copy that has waited is handed to a client.
pub fn Question.add_hearer(edit self, id: Int) {
  claim every other: Int {
    @replies_left(other) == (old self).replies_left(other) + if other == id { 1 } else { 0 }
  }

  @unanswered.get_or_insert(id, 0) += 1
}

pub fn Question.visit_tables(edit self, edit visitor: Visitor) { @unanswered.visit(edit visitor) }

// Counts a reply from a client, or fails if the reply mustn't reach the asker.
pub fn Question.accept_reply(edit self, id: Int, now: MonotonicTime) fails Refusal {
  claim (fails :question_closed) == (now >= @deadline)
  claim succeeds == (now < @deadline and (old self).replies_left(id) > 0)
  claim every other: Int {
    @replies_left(other)
      == (old self).replies_left(other) - if succeeds and other == id { 1 } else { 0 }
  }

  claim @deadline == old @deadline and @asker == old @asker
  claim @reply_count == old @reply_count + if succeeds { 1 } else { 0 }

  if now >= @deadline { fail :question_closed }
  edit copies = @unanswered.get_to_edit(id) else fail :not_asked
  if copies == 0 { fail :already_replied }
  copies -= 1
  @reply_count += 1
}
