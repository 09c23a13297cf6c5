test "a reply is accepted until just before the deadline" {
  deadline = Clock.monotonic() + 1s
  var question = Question.new(asker: 1, deadline, hearers: [2, 3])
  question.accept_reply(2, deadline - 1ms)
  expect question.accept_reply(3, deadline) fails :question_closed
  expect question.reply_count == 1
}
