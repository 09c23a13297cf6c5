// These tests run the real main on a simulated network and clock, so a wait takes no time and a
// race can be repeated.
import net
import sim
import tasks
import server/scenarios { checkpoint, close, send_sigterm, wait, write_bytes, write_bytes_until }
import ./message { max_body_size }

with scenarios

fn with_server(scenario: fn()) {
  scenarios.run(main, settings: ["--listen", "127.0.0.1:8090"], scenario)
}

// Sends text on the named connection, which stays open, and returns what arrives within 100 ms.
fn send(connection: Str, text: Str) -> Text {
  write_bytes(connection, text, 100ms).bytes().utf8_lossy()
}

fn receive(connection: Str) -> Text { send(connection, "") }

// Like `send`, but the server has to close the connection too.
fn send_last(connection: Str, text: Str) -> Text {
  reply = write_bytes(connection, text, 100ms)
  expect reply.is_closed()
  reply.bytes().utf8_lossy()
}

test "each command is answered, however the lines are split or ended" {
  with_server(() => {
    expect send("a", "ping\nping\r\npi") == "pong\npong\n"
    expect send("a", "ng\n") == "pong\n"
  })
}

test "a line that isn't a command ends the connection, after the earlier responses" {
  with_server(() => {
    expect send_last("a", "ping\nhello\nping\n") == "pong\nbye bad_command\n"
  })
}

test "a client may be silent for a long time, but not in the middle of a line" {
  with_server(() => {
    expect send("quiet", "ping\n") == "pong\n"
    expect send("stalled", "ping\npi") == "pong\n"
    wait(1h, jumps: 10)
    expect send("quiet", "ping\n") == "pong\n"
    expect send_last("stalled", "") == "bye stalled\n"
  })
}

test "a shutdown says goodbye, and doesn't wait for an idle client" {
  with_server(() => {
    expect send("a", "ping\n") == "pong\n"
    since = checkpoint()
    send_sigterm()
    expect since.exit_codes() == [0]
    elapsed_ms = checkpoint().at - since.at
    expect elapsed_ms < 1000
    expect send_last("a", "") == "bye shutting_down\n"
  })
}

// Lone subscribers

test "a message reaches every subscriber to its subject, and nobody else" {
  with_server(() => {
    expect send("a", "sub orders.new\nsub orders.new\n") == "ok\nok\n"
    expect send("b", "sub orders.new\n") == "ok\n"
    expect send("c", "sub orders\n") == "ok\n"
    expect send("shop", "pub orders.new - two pears\npub orders.new -\n") == "sent 2\nsent 2\n"
    expect receive("a") == "msg - orders.new - two pears\nmsg - orders.new -\n"
    expect receive("b") == "msg - orders.new - two pears\nmsg - orders.new -\n"
    expect receive("c") == ""
  })
}

test "wildcards match, and overlapping patterns give one copy" {
  with_server(() => {
    expect send("auditor", "sub >\nsub orders.*\n") == "ok\nok\n"
    expect send("eu", "sub *.eu.>\n") == "ok\n"
    expect send("shop", "pub orders.eu - 1\npub orders.eu.paid - 2\n") == "sent 1\nsent 2\n"
    expect receive("auditor") == "msg - orders.eu - 1\nmsg - orders.eu.paid - 2\n"
    expect receive("eu") == "msg - orders.eu.paid - 2\n"

    expect send("auditor", "unsub >\n") == "ok\n"
    expect send("shop", "pub orders.us - 3\npub refunds - 4\n") == "sent 1\nsent 0\n"
    expect receive("auditor") == "msg - orders.us - 3\n"
  })
}

test "a subscription ends with unsub, or with its connection" {
  with_server(() => {
    expect send("a", "sub news\npub news - 1\n") == "ok\nmsg - news - 1\nsent 1\n"
    expect send("b", "sub news\n") == "ok\n"
    expect send("a", "unsub news\nunsub news\n") == "ok\nerror not_subscribed\n"
    close("b")
    wait(100ms)
    expect send("a", "pub news - 2\n") == "sent 0\n"
  })
}

test "a refused command leaves the connection open" {
  with_server(() => {
    expect send("a", "pub a..b - x\nping\n") == "error bad_subject\npong\n"
  })
}

test "the largest body is delivered whole, and a longer line ends the connection" {
  with_server(() => {
    body = "x".repeat(max_body_size)
    expect send("a", "sub big\npub big - {body}\n") == "ok\nmsg - big - {body}\nsent 1\n"
    expect send_last("a", "pub big - {body}{"x".repeat(1024)}\n") == "bye too_long\n"
  })
}

// `simulate` runs this many times. With `only: []`, just the order of the server's tasks changes.
test "when publishers race, subscribers see one order that keeps each publisher's own" {
  with_server(() => {
    for name in ["a", "b"] { expect send(name, "sub news\n") == "ok\n" }
    _ = simulate(only: [], () => {
      tasks.map_index(3, i => send("writer-{i}", "pub news - {i}a\npub news - {i}b\n"))
    })

    seen = receive("a")
    expect receive("b") == seen
    for i in 0..3 {
      own = seen.lines().filter(line => line.starts_with("msg - news - {i}"))
      expect own.join(", ") == "msg - news - {i}a, msg - news - {i}b"
    }
  })
}

// Groups

test "each matching group gets one copy, and an auditor sees everything" {
  with_server(() => {
    for name in ["a", "b"] {
      expect send(name, "join packers orders.* orders.new\n") == "ok\n"
    }

    expect send("b", "join billing orders.>\njoin other refunds\n") == "ok\nok\n"
    expect send("auditor", "sub >\n") == "ok\n"

    expect send("shop", "pub orders.new - 1\n") == "sent 3\n"
    expect receive("a") == "msg packers orders.new - 1\n"
    expect receive("b") == "msg billing orders.new - 1\n"
    expect receive("auditor") == "msg - orders.new - 1\n"
  })
}

test "work goes to the member that has acknowledged its own" {
  with_server(() => {
    for name in ["stuck", "quick"] { expect send(name, "join g jobs\n") == "ok\n" }
    expect send("shop", "pub jobs - 0\n") == "sent 1\n"
    for n in 1..4 {
      expect send("shop", "pub jobs - {n}\n") == "sent 1\n"
      expect send("quick", "ack g\n") == "msg g jobs - {n}\nok\n"
    }

    expect send("quick", "ack g\n") == "error nothing_to_ack\n"
    expect send("shop", "ack g\nleave g\n") == "error not_a_member\nerror not_a_member\n"
    expect receive("stuck") == "msg g jobs - 0\n"
  })
}

test "a group keeps its patterns until its last member has gone" {
  with_server(() => {
    expect send("a", "join g x y\njoin g x y\n") == "ok\nok\n"
    expect send("b", "join g x\njoin g y x\n") == "error patterns_differ\nok\n"
    close("a")
    wait(100ms)
    expect send("b", "pub x - 1\nleave g\npub x - 2\n") == "msg g x - 1\nsent 1\nok\nsent 0\n"
    expect send("b", "join g z\npub y - 3\npub z - 4\n") == "ok\nsent 0\nmsg g z - 4\nsent 1\n"
  })
}

test "a group gets each message once, while publishers race and members come and go" {
  with_server(() => {
    for name in ["stays", "goes"] { expect send(name, "join g jobs\n") == "ok\n" }
    scripts = [
      ("goes", "leave g\n"),
      ("comes", "join g jobs\n"),
      ("shop-1", "pub jobs - 1\npub jobs - 2\n"),
      ("shop-2", "pub jobs - 3\npub jobs - 4\n"),
    ]
    replies = simulate(only: [], () => tasks.map(scripts, ((name, text)) => send(name, text)))

    seen = replies.join("") + receive("stays") + receive("goes") + receive("comes")
    for n in 1..=4 { expect seen.count("msg g jobs - {n}\n") == 1 }
  })
}

// Keys

test "a key stays with one member across subjects, however burdened it gets" {
  with_server(() => {
    workers = ["a", "b", "c"]
    for name in workers { expect send(name, "join g orders.*\n") == "ok\n" }
    expect send("shop", "pub orders.new ann 1\npub orders.paid ann 2\n".repeat(5)).count("sent 1")
      == 10

    all = "msg g orders.new ann 1\nmsg g orders.paid ann 2\n".repeat(5)
    expect workers.map(name => receive(name)).sorted().join("|") == "||{all}"
  })
}

test "messages with a key count toward a member's burden" {
  with_server(() => {
    for name in ["a", "b"] { expect send(name, "join g jobs\n") == "ok\n" }
    _ = send("shop", "pub jobs ann\npub jobs ann\npub jobs -\npub jobs -\n")
    seen = [receive("a"), receive("b")].sorted()
    expect seen == ["msg g jobs -\n".repeat(2), "msg g jobs ann\n".repeat(2)]
  })
}

// Questions

test "a question gathers replies until its deadline" {
  with_server(() => {
    for name in ["a", "b"] { expect send(name, "sub stock.*\n") == "ok\n" }
    for name in ["c", "d"] { expect send(name, "join g stock.>\n") == "ok\n" }

    expect send("asker", "ask 5000 stock.pears - how many?\n") == "asked 1 3\n"
    expect send("a", "reply 1 a few\n") == "question 1 - stock.pears - how many?\nok\n"
    expect send("c", "reply 1\nack g\n") == "question 1 g stock.pears - how many?\nok\nok\n"
    expect receive("asker") == "answer 1 a few\nanswer 1\n"

    wait(4s)
    expect receive("asker") == ""
    wait(1s)
    expect receive("asker") == "closed 1 2\n"
    expect send("b", "reply 1 late\n").ends_with("\nerror question_closed\n")
    expect receive("asker") == "" and receive("d") == ""
  })
}

test "a question that nobody subscribes to is unheard at once" {
  with_server(() => {
    expect send("a", "sub other\njoin g stock\nleave g\n") == "ok\nok\nok\n"
    expect send("asker", "ask 5000 stock - anyone?\n") == "unheard\n"
    wait(10s)
    expect receive("asker") == ""
  })
}

test "a client may reply once for each copy that it was sent" {
  with_server(() => {
    expect send("a", "sub q\njoin g q\n") == "ok\nok\n"
    expect send("asker", "ask 5000 q -\n") == "asked 1 2\n"
    expect send("late", "sub q\nreply 1 x\n") == "ok\nerror not_asked\n"
    expect receive("a") == "question 1 - q -\nquestion 1 g q -\n"
    expect send("a", "reply 1 x\nreply 1 y\nreply 1 z\n") == "ok\nok\nerror already_replied\n"
    expect receive("asker") == "answer 1 x\nanswer 1 y\n"
  })
}

test "questions close in the order of their deadlines, or when their asker leaves" {
  with_server(() => {
    expect send("a", "sub q\n") == "ok\n"
    expect send("asker", "ask 90000 q -\nask 2000 q -\nask 1000 q -\n").count("asked") == 3
    wait(3s)
    expect receive("asker") == "closed 3 0\nclosed 2 0\n"
    close("asker")
    wait(100ms)
    expect send("a", "reply 1 x\n").ends_with("\nerror question_closed\n")
  })
}

test "replies that race the deadline reach the asker exactly if they were accepted" {
  with_server(() => {
    for i in 0..3 { expect send("replier-{i}", "sub q\n") == "ok\n" }
    expect send("asker", "ask 1000 q -\n") == "asked 1 3\n"
    responses = simulate(only: [], () => tasks.map_index(3, i => {
      _ = tasks.sleep(800ms + 50ms * i + 1ms * Sim.below(100))
      send("replier-{i}", "reply 1 from {i}\n")
    }))

    wait(1s)
    seen = receive("asker")
    accepted = responses.map(text => text.ends_with("ok\n"))
    for i in 0..3 {
      expect seen.count("answer 1 from {i}\n") == if accepted[i] { 1 } else { 0 }
    }

    expect seen.ends_with("closed 1 {accepted.count(each => each)}\n")
  })
}

test "an asker that isn't reading still gets its answers and then the close, and none that's late" {
  with_server(() => {
    for name in ["prompt", "late"] { expect send(name, "sub q\n") == "ok\n" }
    expect send("asker", "sub big\nask 2000 q -\n") == "ok\nasked 1 2\n"
    expect send("shop", "pub {large_line(0)}") == "sent 1\n"
    expect send("prompt", "reply 1 yes\n") == "question 1 - q -\nok\n"
    wait(3s)
    expect send("late", "reply 1 no\n") == "question 1 - q -\nerror question_closed\n"

    seen = write_bytes_until("asker", "", 10s, reply => reply.bytes().contains("closed"))
    expect seen.bytes() == "msg - {large_line(0)}answer 1 yes\nclosed 1 1\n"
  })
}

test "a goodbye ends the asker's questions at once" {
  with_server(() => {
    expect send("w", "join w q\n") == "ok\n"
    expect send_last("asker", "ask 5000 q - hi\nnonsense\n") == "asked 1 1\nbye bad_command\n"
    expect send("w", "reply 1 yes\n") == "question 1 w q - hi\nerror question_closed\n"
  })
}

// Workers with limits

// Publishes the jobs with these numbers, each of which has to have this many copies.
fn publish_jobs(numbers: [Int], key: Str = "-", copies: Int = 1) {
  lines = numbers.map(n => "pub jobs {key} {n}\n").join("")
  expect send("p", lines) == "sent {copies}\n".repeat(numbers.size)
}

fn jobs(numbers: [Int], key: Str = "-", group: Str = "w") -> Text {
  numbers.map(n => "msg {group} jobs {key} {n}\n").join("")
}

fn status() -> Text { send("p", "status w\n").trim_end() }

// Finds by trial a key that a member of w holds. The members are a and b.
fn key_held_by(wanted: Str) -> Text {
  for n in 0..50 {
    publish_jobs([0], key: "k{n}")
    holder = if receive("a").is_empty() { "b" } else { "a" }
    expect send(holder, "ack w\n").ends_with("ok\n")
    if holder == wanted { return "k{n}" }
  }

  panic("it holds no key")
}

test "a group holds what its members have no room for, until an ack or a new member" {
  with_server(() => {
    expect send("a", "work 2 w jobs\n") == "ok\n"
    expect send("l", "sub jobs\n") == "ok\n"
    publish_jobs([1, 2, 3, 4, 5], copies: 2)
    expect receive("l") == jobs([1, 2, 3, 4, 5], group: "-")
    expect receive("a") == jobs([1, 2]) and status() == "group 1 2 3"
    expect send("a", "ack w\n") == "msg w jobs - 3\nok\n"
    expect send("b", "work 1 w jobs\n") == jobs([4]) + "ok\n"
    expect send("c", "join w jobs\n") == jobs([5]) + "ok\n"
    expect status() == "group 3 4 0"
  })
}

test "a member's work changes just its limit, and its join leaves that alone" {
  with_server(() => {
    expect send("a", "work 0 w jobs\n") == "ok\n"
    publish_jobs([1, 2, 3, 4])
    expect send("a", "join w jobs\n") == "ok\n"
    expect send("a", "work 5 w other\n") == "error patterns_differ\n"
    expect send("a", "work 1000001 w jobs\n") == "error bad_number\n"
    expect send("a", "work 3 w jobs\n") == jobs([1, 2, 3]) + "ok\n"
    expect send("a", "work 1 w jobs\nack w\nack w\n") == "ok\nok\nok\n"
    expect send("a", "ack w\n") == jobs([4]) + "ok\n"
    expect send("a", "status none\nstatus -\n") == "group 0 0 0\nerror bad_group\n"
  })
}

test "a worker that dies loses only what it was handed, and a group that ends loses the rest" {
  with_server(() => {
    expect send("a", "work 1 w jobs\n") == "ok\n"
    expect send("b", "work 3 w jobs\n") == "ok\n"
    publish_jobs([1, 2, 3, 4, 5, 6])
    expect receive("a") == jobs([1]) and receive("b") == jobs([2, 3, 4])
    close("a")
    wait(100ms)
    expect status() == "group 1 3 2"
    expect send("b", "ack w\n") == jobs([5]) + "ok\n"
    expect send("b", "leave w\n") == "ok\n" and status() == "group 0 0 0"
    expect send("b", "work 3 w jobs\n") == "ok\n"
  })
}

test "a copy that waits for its key's holder holds up no other, and follows its key" {
  with_server(() => {
    for name in ["a", "b"] { expect send(name, "work 1 w jobs\n") == "ok\n" }
    (a, b) = (key_held_by("a"), key_held_by("b"))
    publish_jobs([1, 2, 3], key: a)
    publish_jobs([4], key: b)
    publish_jobs([5])
    expect receive("a") == jobs([1], key: a) and receive("b") == jobs([4], key: b)
    expect send("b", "ack w\nack w\n") == jobs([5]) + "ok\nok\n"
    expect status() == "group 2 1 2"
    expect send("a", "leave w\n") == "ok\n"
    expect receive("b") == jobs([2], key: a)
    expect send("b", "ack w\n") == jobs([3], key: a) + "ok\n"
  })
}

test "a member's waiting copies are passed on, however it goes" {
  way = each("close", "goodbye")
  with_server(() => {
    for name in ["a", "b"] { expect send(name, "join w jobs\n") == "ok\n" }
    key = key_held_by("a")
    expect send("a", "work 0 w jobs\n") == "ok\n"
    publish_jobs([1, 2], key)
    if way == "close" { close("a") } else { expect send_last("a", "?\n") == "bye bad_command\n" }
    expect receive("b") == jobs([1, 2], key)
  })
}

test "a shutdown loses what a group holds, whichever member goes first" {
  (paused, other) = each(("a", "b"), ("b", "a"))
  with_server(() => {
    for name in ["a", "b"] { expect send(name, "join w jobs\n") == "ok\n" }
    key = key_held_by(paused)
    expect send(paused, "work 0 w jobs\n") == "ok\n"
    publish_jobs([1, 2], key)
    send_sigterm()
    for name in ["a", "b"] { expect send_last(name, "") == "bye shutting_down\n" }
  })
}

test "waiting copies go out once each and in order, while workers and a publisher race" {
  with_server(() => {
    for name in ["acks", "goes"] { expect send(name, "work 1 w jobs\n") == "ok\n" }
    publish_jobs([1, 2, 3, 4])
    scripts = [
      ("acks", "ack w\nack w\n"),
      ("goes", "ack w\nleave w\n"),
      ("comes", "work 2 w jobs\n"),
      ("p", "pub jobs - 5\npub jobs - 6\npub jobs - 7\npub jobs - 8\n"),
    ]
    replies = simulate(only: [], () => tasks.map(scripts, ((name, text)) => send(name, text)))

    var seen = List.filled_by(3, at => replies[at] + receive(scripts[at].0))
    expect seen[2].count("msg") == 2
    seen.push(send("last", "join w jobs\n"))
    for n in 1..=8 { expect seen.join("").count(jobs([n])) == 1 }
    for own in seen {
      expect own.lines().filter(line => line.starts_with("msg")).is_sorted()
    }
  })
}

test "a question's waiting copy can't be replied to, and is dropped when the question closes" {
  with_server(() => {
    expect send("a", "work 1 w jobs\n") == "ok\n"
    publish_jobs([1])
    expect send("p", "ask 200 jobs - early\nask 9000 jobs - late\n") == "asked 1 1\nasked 2 1\n"
    expect send("a", "reply 2 x\n") == jobs([1]) + "error not_asked\n"
    expect receive("p") == "closed 1 0\n" and status() == "group 1 1 1"
    expect send("a", "ack w\n") == "question 2 w jobs - late\nok\n"
    expect send("a", "reply 2 x\nreply 2 y\n") == "ok\nerror already_replied\n"
    expect receive("p") == "answer 2 x\n"
  })
}

test "a question's waiting copies are dropped on time, even if its asker isn't reading" {
  with_server(() => {
    expect send("a", "work 0 w jobs\n") == "ok\n"
    expect send("asker", "sub big\nask 2000 jobs -\nask 4000 jobs -\n").count("asked") == 2
    expect send("p", "pub {large_line(0)}") == "sent 1\n"
    for left in [2, 1, 0] {
      expect status() == "group 1 0 {left}"
      wait(2s)
    }

    seen = write_bytes_until("asker", "", 10s, reply => reply.bytes().contains("closed 2"))
    expect seen.bytes() == "msg - {large_line(0)}closed 1 0\nclosed 2 0\n"
  })
}

// Groups that are kept

test "a kept group's work outlasts its only worker, except what that was handed" {
  with_server(() => {
    expect send("a", "work 1 w jobs\nkeep 5000 w\n") == "ok\nok\n"
    publish_jobs([1, 2, 3])
    expect receive("a") == jobs([1])
    close("a")
    wait(100ms)
    expect status() == "group 0 0 2"
    publish_jobs([4])
    expect send("b", "join w jobs\n") == jobs([2, 3, 4]) + "ok\n"
    expect status() == "group 1 3 0"
    wait(10s)
    expect status() == "group 1 3 0"
  })
}

test "a kept group ends if nobody comes, and its setting ends with it" {
  with_server(() => {
    expect send("a", "work 0 w jobs\nkeep 500 w\n") == "ok\nok\n"
    publish_jobs([1])
    expect send("a", "leave w\n") == "ok\n" and status() == "group 0 0 1"
    wait(1s)
    expect status() == "group 0 0 0"
    publish_jobs([2], copies: 0)
    expect send("b", "join w other\n") == "ok\n"
    expect send("b", "leave w\npub other - 3\n") == "ok\nsent 0\n"
  })
}

test "only a member can say how long a group is kept, and the latest setting counts" {
  with_server(() => {
    expect send("a", "keep 100 w\njoin w jobs\n") == "error not_a_member\nok\n"
    expect send("a", "keep 60001 w\nkeep 100 -\n") == "error bad_number\nerror bad_group\n"
    expect send("a", "keep 60000 w\n") == "ok\n"
    expect send("p", "keep 0 w\n") == "error not_a_member\n"
    expect send("b", "join w jobs\nkeep 0 w\nleave w\n") == "ok\nok\nok\n"
    expect send("a", "leave w\npub jobs - 1\n") == "ok\nsent 0\n"
  })
}

test "a kept group keeps its patterns, and hands out its copies in order whatever their keys" {
  with_server(() => {
    for name in ["a", "b"] { expect send(name, "work 0 w jobs\n") == "ok\n" }
    expect send("a", "keep 5000 w\n") == "ok\n"
    for at, key in ["x", "y", "-", "x"] { publish_jobs([at + 1], key) }
    for name in ["a", "b"] { expect send(name, "leave w\n") == "ok\n" }
    publish_jobs([5], key: "z")
    expect send("c", "work 9 w other\n") == "error patterns_differ\n"
    expect send("c", "work 2 w jobs\n") == jobs([1], key: "x") + jobs([2], key: "y") + "ok\n"
    for at, key in ["-", "x", "z"] { expect send("c", "ack w\n") == jobs([at + 3], key) + "ok\n" }
  })
}

test "a kept group's time starts afresh whenever its last member goes" {
  with_server(() => {
    expect send("a", "join w jobs\nkeep 3000 w\nleave w\n") == "ok\nok\nok\n"
    wait(2s)
    expect send("b", "work 0 w jobs\nleave w\n") == "ok\nok\n"
    publish_jobs([1])
    wait(2s)
    expect status() == "group 0 0 1"
    wait(2s)
    expect status() == "group 0 0 0"
  })
}

test "a group is kept however its last member goes, and from that moment" {
  way = each("close", "goodbye", "stall", "pipe")
  with_server(() => {
    expect send("a", "work 0 w jobs\nkeep 3000 w\n") == "ok\nok\n"
    publish_jobs([1])
    wait(10s)
    if way == "close" { close("a") }
    if way == "goodbye" { expect send_last("a", "?\n") == "bye bad_command\n" }
    if way == "stall" {
      expect send("a", "pi") == ""
      wait(60s)
    }

    if way == "pipe" {
      expect send("a", "leave w\n") == "ok\n"
      expect read_to_end(pipe("work 0 w jobs\n"), 10ms) == "ok\n"
    }

    wait(2500ms)
    expect status() == "group 0 0 1"
    wait(500ms)
    expect status() == "group 0 0 0"
  })
}

test "a question waits in a kept group until it closes" {
  with_server(() => {
    expect send("a", "work 0 w jobs\nkeep 5000 w\n") == "ok\nok\n"
    expect send("p", "ask 500 jobs - early\nask 9000 jobs - late\n") == "asked 1 1\nasked 2 1\n"
    expect send("a", "leave w\n") == "ok\n"
    wait(500ms)
    expect receive("p") == "closed 1 0\n" and status() == "group 0 0 1"
    expect send("b", "join w jobs\n") == "question 2 w jobs - late\nok\n"
    expect send("b", "reply 2 x\n") == "ok\n" and receive("p") == "answer 2 x\n"
  })
}

test "a question that only a group with no members matches is unheard, and leaves no copy" {
  with_server(() => {
    expect send("a", "work 0 w jobs\nkeep 60000 w\nleave w\n") == "ok\nok\nok\n"
    expect send("p", "ask 3000 jobs - anyone?\n") == "unheard\n" and status() == "group 0 0 0"
    publish_jobs([1])
    expect send("l", "sub jobs\n") == "ok\n"
    expect send("p", "ask 9000 jobs - now?\n") == "asked 1 2\n"
    expect send("b", "join w jobs\n") == "msg w jobs - 1\nquestion 1 w jobs - now?\nok\n"
  })
}

test "a shutdown doesn't wait for a kept group" {
  with_server(() => {
    expect send("a", "join w jobs\nkeep 60000 w\nleave w\n") == "ok\nok\nok\n"
    publish_jobs([1])
    since = checkpoint()
    send_sigterm()
    expect since.exit_codes() == [0]
    expect checkpoint().at - since.at < 1000
    expect send_last("a", "") == "bye shutting_down\n"
  })
}

test "a kept group loses nothing, while a publisher races workers that come and go" {
  with_server(() => {
    expect send("goes", "work 1 w jobs\nkeep 5000 w\n") == "ok\nok\n"
    scripts = [
      ("goes", "leave w\n"),
      ("visits", "work 2 w jobs\nleave w\n"),
      ("p", "pub jobs - 1\npub jobs x 2\npub jobs - 3\npub jobs y 4\npub jobs x 5\n"),
    ]
    replies = simulate(only: [], () => tasks.map(scripts, ((name, text)) => send(name, text)))

    expect replies[2] == "sent 1\n".repeat(5)
    seen = [replies[0], replies[1], send("last", "join w jobs\n")].map(job_numbers)
    expect seen.flat_map(own => own).sorted() == [1, 2, 3, 4, 5]
    expect seen.all(own => own.is_sorted())
  })
}

// There are enough jobs for each change of members to be made in steps.
test "a long backlog goes out once and in each key's order, while a fleet is replaced" {
  way = each("leave w\n", "?\n")
  with_server(() => {
    for name in ["old-1", "old-2"] { expect send(name, "work 0 w jobs\n") == "ok\n" }
    expect send("old-1", "keep 5000 w\n") == "ok\n"
    lines = List.filled_by(310, n => "pub jobs k{n % 7} {n}\n")
    expect send("p", lines[..300].join("")) == "sent 1\n".repeat(300)
    scripts = [
      ("old-1", way),
      ("new-1", "work 2 w jobs\nleave w\n"),
      ("old-2", way),
      ("new-2", "work 3 w jobs\nleave w\n"),
      ("p", lines[300..].join("")),
    ]
    replies = simulate(only: [], () => tasks.map(scripts, ((name, text)) => send(name, text)))

    for at in [1, 3] { expect replies[at].count("ok\n") == 2 }
    expect status().starts_with("group 0 0")
    early = job_numbers(replies[1] + replies[3]).sorted()
    rest = job_numbers(send("last", "join w jobs\n"))
    expect rest.is_sorted() and (early + rest).sorted() == List.filled_by(310, n => n)
    expect early.all(n => n < 7 or early.has(n - 7))
  })
}

fn job_numbers(text: Str) -> List<Int> {
  text.lines().filter_map(line => (try line.split(' ').get(4)).to_int())
}

// Clients that shut their sending side

// Sends text on a new connection, which only reads when the test does.
fn open(text: Str) -> net.Conn {
  :ok(socket) = Net.connect("127.0.0.1", 8090) else panic("the server isn't listening")
  expect Net.write(socket, text) is :sent
  socket
}

// Sends text on a new connection, and shuts its sending side, as a line client on a pipe does.
fn pipe(text: Str) -> net.Conn {
  socket = open(text)
  Net.shutdown(socket)
  wait(50ms)
  socket
}

// The server has to close the connection cleanly, within this time.
fn read_to_end(socket: net.Conn, limit: Duration) -> Text {
  var input = List<u8>()
  tasks.limit_waits(limit, () => {
    loop {
      outcome = Net.read(socket, edit input, 4096)
      if outcome is :closed { return }
      expect outcome is :ok(_)
    }
  })

  input.utf8_lossy()
}

test "a piped question gets its answers, and the connection ends at its deadline" {
  with_server(() => {
    expect send("w", "join w q\n") == "ok\n"
    since = checkpoint()
    asker = pipe("ask 500 q - hi\n")
    expect send("w", "reply 1 yes\n") == "question 1 w q - hi\nok\n"
    expect read_to_end(asker, 500ms) == "asked 1 1\nanswer 1 yes\nclosed 1 1\n"
    expect checkpoint().at - since.at >= 500
  })
}

test "a piped question may stay open for a whole minute" {
  unfinished_line = each("", "pi")
  with_server(() => {
    expect send("w", "sub q\n") == "ok\n"
    asker = pipe("ask 60000 q -\n{unfinished_line}")
    wait(59s)
    expect send("w", "reply 1\n") == "question 1 - q -\nok\n"
    expect read_to_end(asker, 1s) == "asked 1 1\nanswer 1\nclosed 1 1\n"
  })
}

test "a client that stops sending loses its subscriptions and its distant questions at once" {
  with_server(() => {
    expect send("w", "join w q\n") == "ok\n"
    asker = pipe("sub news\njoin own tasks\nask 1000 q - a\nask 120000 q - b\n")
    expect receive("w") == "question 1 w q - a\nquestion 2 w q - b\n"
    expect send("w", "pub news - x\nask 100 tasks -\nreply 2 no\nreply 1 yes\n")
      == "sent 0\nunheard\nerror question_closed\nok\n"
    expect read_to_end(asker, 1s) == "ok\nok\nasked 1 1\nasked 2 1\nanswer 1 yes\nclosed 1 1\n"
    expect read_to_end(pipe("ask 120000 q -\n"), 10ms) == "asked 3 1\n"
  })
}

test "a shutdown says goodbye to a piped question, and doesn't wait for its deadline" {
  unfinished_line = each("", "pi")
  with_server(() => {
    expect send("w", "join w q\n") == "ok\n"
    asker = pipe("ask 60000 q - hi\n{unfinished_line}")
    wait(1s)
    since = checkpoint()
    send_sigterm()
    expect since.exit_codes() == [0]
    expect checkpoint().at - since.at < 1000
    expect read_to_end(asker, 10ms) == "asked 1 1\nbye shutting_down\n"
  })
}

test "an asker's questions end as soon as it's found to have gone" {
  with_server(() => {
    expect send("w", "sub q\n") == "ok\n"
    expect send("asker", "ask 9000 q -\n".repeat(3)).count("asked") == 3
    close("asker")
    for n in 1..=2 { _ = send("w", "reply {n}\n") }  // The first write may not show it.
    expect send("w", "reply 3\n") == "error question_closed\n"
  })
}

test "piped questions get exactly the replies that were accepted, as those race the deadline" {
  with_server(() => {
    for i in 0..3 { expect send("replier-{i}", "sub q\n") == "ok\n" }
    asker = pipe("ask 1000 q -\n")
    responses = simulate(only: [], () => tasks.map_index(3, i => {
      _ = tasks.sleep(850ms + 50ms * i + 1ms * Sim.below(100))
      send("replier-{i}", "reply 1\n")
    }))

    count = responses.count(text => text.ends_with("ok\n"))
    expect read_to_end(asker, 1s) == "asked 1 3\n{"answer 1\n".repeat(count)}closed 1 {count}\n"
  })
}

// Workers that feed each other

// Reads this many lines, and returns the last.
fn read_lines(socket: net.Conn, count: Size) -> Text {
  var input = List<u8>()
  while input.count(byte => byte == '\n') < count {
    expect Net.read(socket, edit input, 64 << 10) is :ok(_)
  }

  expect not input.contains("error")
  input.utf8_lossy().lines()[count - 1]
}

// Connects a paused worker that has this many jobs to acknowledge.
fn burdened_worker(group: Str, count: Size) -> net.Conn {
  socket = open("work {count} {group} {group} all\n")
  expect read_lines(socket, 1) == "ok"
  for _ in 0..count / 100 {
    expect Net.write(socket, "pub {group} -\n".repeat(100)) is :sent
    _ = read_lines(socket, 200)
  }

  expect Net.write(socket, "work 0 {group} {group} all\n") is :sent
  expect read_lines(socket, 1) == "ok"
  socket
}

// Four workers feed three groups in every way that they can, beside a plain publisher. Work takes
// no time here, but the network takes 2 ms, and even the shortest pause 1 ms. So a round only takes
// 10 ms if a message has waited that long for a worker that wasn't running.
test "the bus is never idle while lines wait, whoever feeds whom" {
  set_time_limit(120s)
  (verb, megabytes_waiting) = (each("pub", "ask 600000"), each(0, 2, 28))
  (groups, homes) = (["a", "b", "c"], ["a", "a", "b", "c"])
  with_server(() => {
    var sockets = homes.map(group => burdened_worker(group, 500))
    sockets.push(open(""))
    for _ in 0..megabytes_waiting {
      expect send("p", "pub all - {"x".repeat(max_body_size)}\n") == "sent 3\n"
    }

    for way in 0..3.pow(homes.size) {
      start = Clock.monotonic()
      _ = tasks.map_index(sockets.size, at => {
        job = "{verb} {groups[way / 3.pow(at % homes.size) % 3]} - {"x".repeat(4000)}\n"
        next: Text = if homes.get(at) is some(group) { "ack {group}\n" } else { "ping\n" }
        expect Net.write(sockets[at], (job + next).repeat(6)) is :sent
        expect read_lines(sockets[at], 12) == if at < homes.size { "ok" } else { "pong" }
      })

      expect Clock.monotonic() - start < 10ms
    }
  })
}

// Slow clients

fn large_line(n: Int) -> Text { "big - {n} {"x".repeat(max_body_size - 10)}\n" }

test "a client that falls far behind is told so, and the others carry on" {
  set_time_limit(120s)
  with_server(() => {
    expect send("slow", "join g big\n") == "ok\n"

    // The first is being written, and the next 32 fill the outbox.
    for n in 0..33 { expect send("shop", "pub {large_line(n)}") == "sent 1\n" }
    expect send("shop", "pub big - unwanted\n") == "sent 0\n"

    rest = write_bytes_until("slow", "ping\n", 10s, reply => reply.is_closed())
    expected = List.filled_by(33, n => "msg g {large_line(n)}").join("") + "bye too_slow\n"
    expect rest.is_closed() and rest.bytes() == expected
  })
}

test "a client that reads nothing for a minute is dropped" {
  with_server(() => {
    expect send("stuck", "sub big\n") == "ok\n"
    expect send("shop", "pub {large_line(0)}") == "sent 1\n"
    wait(50s)
    expect send("shop", "pub big -\n") == "sent 1\n"
    wait(20s)
    expect send("shop", "pub big -\n") == "sent 0\n"
  })
}

// Leaves w with no members and this many jobs of 1,000 bytes, and returns their lines.
fn keep_jobs(count: Int) -> Text {
  expect send("a", "work 0 w jobs\nkeep 60000 w\nleave w\n") == "ok\nok\nok\n"
  lines = List.filled_by(count, n => "jobs - {n.zero_pad(1000)}\n")
  expect send("p", lines.map(line => "pub {line}").join("")) == "sent 1\n".repeat(count)
  lines.map(line => "msg w {line}").join("")
}

// It works from its own buffers, so the bus sees no reading.
test "a worker that steadily acknowledges isn't dropped, and gets all of its jobs" {
  with_server(() => {
    waiting = keep_jobs(300)
    worker = open("join w jobs\n")
    for _ in 0..130 {
      wait(1s)
      expect Net.write(worker, "ack w\n") is :sent
    }

    expect status() == "group 1 170 0"
    Net.shutdown(worker)
    expect read_to_end(worker, 1s) == waiting + "ok\n".repeat(131)
  })
}

test "a worker that only pings is dropped" {
  with_server(() => {
    _ = keep_jobs(300)
    worker = open("join w jobs\n")
    for _ in 0..70 {
      wait(1s)
      _ = Net.write(worker, "ping\n")
    }

    expect status() == "group 0 0 0"
  })
}

table Sign    | sent: Str {
  ack         | "ack w\n"
  refused_ack | "ack other\n"
  ping        | "ping\n"
  publish     | "pub results -\n"
  read        | ""
}

// No sum of these is within a second of a minute.
table Pause | seconds: Int {
  short     | 7
  medium    | 28
  long      | 56
}

test "a worker is dropped exactly if it neither reads nor has an ack accepted for a minute" (
  steps: [(Pause, Sign); 6],
) {
  with_server(() => {
    worker = open("join w big\n")
    wait(10ms)
    expect send("p", "pub big - {"x".repeat(100_000)}\n".repeat(10)) == "sent 1\n".repeat(10)

    var silence = 0, input = List<u8>()
    for (pause, sign) in steps {
      wait(1s * pause.seconds)
      silence += pause.seconds
      expect status().starts_with("group 1") == (silence < 60)
      if silence >= 60 { break }

      expect Net.write(worker, sign.sent) is :sent
      if sign is :read { expect Net.read(worker, edit input, 64 << 10) is :ok(_) }
      if sign is :ack | :read { silence = 0 }
    }
  })
}

test "dropping a stalled client costs the groups nothing" {
  with_server(() => {
    expect send("stuck", "sub big\n") == "ok\n"
    expect send("p", "pub {large_line(0)}") == "sent 1\n"
    expect send("a", "work 1 w jobs\n") == "ok\n"
    publish_jobs([1, 2, 3])
    wait(70s)
    expect send("a", "ack w\n") == jobs([1, 2]) + "ok\n" and status() == "group 1 1 1"
  })
}

// Each of these is sent by a worker that has a megabyte to read, and doesn't.
table Exit  | sent: Str {
  stall     | ""
  half_line | "pi"
  bad_line  | "?\n"
  shut      | ""
  close     | ""
}

test "however a worker's connection ends, its group is kept and the other groups work on" {
  way = each(Exit.all)
  with_server(() => {
    expect send("a", "work 1 w jobs\n") == "ok\n"
    publish_jobs([1, 2, 3])
    goes = open("work 1 k big\nkeep 60000 k\n")
    wait(10ms)
    expect send("p", "pub {large_line(0)}pub big -\n") == "sent 1\nsent 1\n"
    expect Net.write(goes, way.sent) is :sent
    if way is :shut { Net.shutdown(goes) }
    if way is :close { Net.close(goes) }
    for _ in 0..70 {
      if send("p", "status k\n") != "group 1 1 1\n" { break }
      wait(1s)
    }

    expect send("b", "work 0 k big\nstatus k\n") == "ok\ngroup 1 0 1\n"
    wait(70s)
    expect send("b", "work 1 k big\n") == "msg k big -\nok\n"
    expect send("a", "ack w\n") == jobs([1, 2]) + "ok\n" and status() == "group 1 1 1"
  })
}

test "a member that dies in the middle of a message leaves its group at once" {
  with_server(() => {
    expect send("dies", "join g big\n") == "ok\n"
    for n in 0..2 { expect send("shop", "pub {large_line(n)}") == "sent 1\n" }
    close("dies")
    wait(100ms)
    expect send("shop", "pub big -\n") == "sent 0\n"
  })
}

test "a shutdown doesn't wait long for a client that isn't reading" {
  with_server(() => {
    expect send("stuck", "sub big\n") == "ok\n"
    expect send("shop", "pub {large_line(0)}") == "sent 1\n"
    since = checkpoint()
    send_sigterm()
    expect since.exit_codes() == [0]
    elapsed_ms = checkpoint().at - since.at
    expect elapsed_ms < 8000
  })
}
