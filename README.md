# Service bus with groups

A subject bus over TCP. It copies each message to every ordinary listener and to one member of each worker group, and gathers the replies to broadcast questions.

    stet build
    tmp/main --listen 127.0.0.1:4300

It keeps everything in memory, and has no sign-in or TLS, so listen only where you trust whoever can connect. To cap its memory, set `STET_MEMORY` to `128M` or more. SIGTERM gives clients five seconds to receive what they're owed.

## An example
The protocol is lines of text, so any line client, such as `nc`, will do. Here are three connections, with `>` before what each sends and `<` before what it receives.

    auditor > sub >
    auditor < ok
    worker  > join packers orders.*
    worker  < ok
    shop    > pub orders.new customer-7 two pears
    shop    < sent 2
    auditor < msg - orders.new customer-7 two pears
    worker  < msg packers orders.new customer-7 two pears
    worker  > ack packers
    worker  < ok
    shop    > ask 10000 orders.count - how many today?
    shop    < asked 1 2
    auditor < question 1 - orders.count - how many today?
    worker  < question 1 packers orders.count - how many today?
    worker  > reply 1 just one
    worker  < ok
    shop    < answer 1 just one
    worker  > ack packers
    worker  < ok
    shop    < closed 1 1

## The protocol
A line is UTF-8, ends with LF or CR LF, and has single spaces between its fields. Each command gets one response, in order, so a client can send many without waiting.

**Read your responses before you close.** If you close a socket that has responses coming, your own system resets it, and throws away the commands that it hadn't yet sent. The bus runs the ones that reached it, but only a response tells you which those were. So wait for the last response, or shut down just your sending side and read until the connection ends. Unread responses also count toward your limit on waiting output.

**A script can pipe in an `ask`.** When you shut your sending side, you lose your subscriptions and groups at once, but each of your questions whose deadline is at most 60 seconds away stays open. You get their `answer` and `closed` lines, and the connection ends after the last. Your other questions end at once, with no `closed` line, and so do all of them if you're sent `bye` or the connection is found to be broken. The bus only finds that by writing, so a reply's `ok` doesn't show that the asker is alive.

| Command | Response | What it does |
|-|-|-|
| `sub PATTERN` | `ok` | Subscribes alone. |
| `unsub PATTERN` | `ok` | Ends that subscription. |
| `join GROUP PATTERN...` | `ok` | Joins a group. All its members have to give the same patterns. |
| `leave GROUP` | `ok` | Leaves a group. |
| `ack GROUP` | `ok` | Says that you've finished one `msg` or `question` from that group. |
| `pub SUBJECT KEY BODY` | `sent COPIES` | Publishes a message. |
| `ask MS SUBJECT KEY BODY` | `asked ID COPIES` or `unheard` | Publishes a question, and collects replies for MS milliseconds. |
| `reply ID BODY` | `ok` | Replies to a question, at most once for each copy that you got. |
| `ping` | `pong` | Does nothing. |

These lines may come at any time:

| Line | Meaning |
|-|-|
| `msg GROUP SUBJECT KEY BODY` | A message. GROUP is `-` if you get it as a lone subscriber. |
| `question ID GROUP SUBJECT KEY BODY` | The same, for a question. |
| `answer ID BODY` | A reply to your question. |
| `closed ID REPLIES` | Your question's deadline has passed, and no more answers will come. |
| `bye REASON` | The connection is ending, because of `bad_command`, `too_long`, `too_slow`, `stalled`, `full` or `shutting_down`. |

- A **subject** is words joined by dots. In a **pattern**, the word `*` matches any one word, and a last word of `>` matches one or more.
- A **key** is `-` for none. A message with no key goes to the member with the fewest unacknowledged messages, and members that tie take turns. One with a key goes to the member that holds that key, however burdened it is.
- A **body** is the rest of the line, and may be empty. It can't hold a CR or an LF, so send binary data in base64.

A command that's refused changes nothing, and its response is `error REASON`:

| Reason | Cause |
|-|-|
| `bad_subject`, `bad_pattern`, `bad_group`, `bad_key`, `bad_body`, `bad_number` | That field isn't valid, or is over its limit. |
| `not_subscribed`, `not_a_member`, `nothing_to_ack` | There's nothing to end or to acknowledge. |
| `patterns_differ` | The group exists, and has other patterns. |
| `question_closed`, `not_asked`, `already_replied` | The question isn't open, or you have no copy of it left to reply to. |
| `over_quota`, `out_of_memory` | You, or the whole bus, can't hold any more for now. A message needs 2.5 KB free for each group that it goes to. A question that nobody subscribes to still gets `unheard`, and repeating a `sub` or a `join` gets `ok`. |

## Limits
| What | Limit |
|-|-|
| A subject, pattern, group name or key | 255 bytes, with no space or ASCII control character. A subject or pattern has up to 32 words. |
| A body | 1 MiB. A whole line may be 1 KiB more, or else `bye too_long`. |
| A question's time | 1 ms to 24 hours |
| One client's patterns, counting its groups' | 10,000 |
| One client's open questions | 10,000 |
| All clients' subscriptions and open questions | A share of the memory, as below. Past that, `error out_of_memory`. |
| Connections | One for each 256 KiB of the memory limit, and up to three quarters of the limit on open files. Past that, `bye full`. |
| Output waiting for one client | About 32 MiB, counting each copy in full. Past that it's taken off the bus, and sent what was waiting and then `bye too_slow`. |
| Output waiting for all clients | What fits in memory. Before it makes any command get `out_of_memory`, the clients whose sockets have filled and that haven't caught up are cut off, furthest behind first. Each loses what was waiting, and is sent `bye too_slow`. If the line that it's being sent has to be freed too, it's reset instead. |
| A client whose socket is full and that reads nothing, or that stops in the middle of a line | Dropped after 60 seconds |

### Room for messages
As subscriptions and open questions fill the bus, a new `sub` or `join` is refused first. That leaves room for 1,000 open questions with one hearer each, and then `ask` is refused too. Running out of that share cuts nobody off. It always leaves room for the largest message or reply, while another 4 MiB of output waits. Output counts as 64 bytes a line, and its names and body.

The bus holds roughly this many of any one kind:

| | `128M` | `256M` | `1G` |
|-|-:|-:|-:|
| Different lone patterns, up to 32 bytes | 70,000 | 200,000 | 1,000,000 |
| The same, of 255 bytes | 42,000 | 120,000 | 600,000 |
| Groups, with a short name and pattern | 37,000 | 100,000 | 530,000 |
| The same, with the longest | 20,000 | 58,000 | 280,000 |
| Open questions with one hearer | 120,000 | 340,000 | 1,700,000 |

A client that shares a pattern or a group takes under half as much as its first did. After many subscriptions have come and gone the bus may hold fewer, since not all of their memory can be freed.

## What's proved, and what's only tested
The proofs begin at a command that has been parsed, and end at the clients' outboxes. They're about calls that return, so they don't rule out a panic or running out of memory, which would undo that command and end its connection. They assume the claims of Stet's libraries.

Proved, for every state of the bus:
- **Who gets a message.** A `pub`, or an `ask` that's accepted, queues one copy for each client with a lone pattern that matches, one for a member of each group with a pattern that matches, and no others. Matching is defined word by word, apart from the lookup that the bus uses. `sent` and `asked` count those copies.
- **Which member.** With no key, no member is less burdened than the one that gets the copy. With a key, it's that key's holder, which is the same whenever the group has the same members. A key only moves if its member has left or a new member takes it.
- **Burdens.** A copy adds one to its member's burden, and an `ack` takes one off, and is accepted exactly if there's one to take. Neither changes any other burden, or any membership. A new member starts at zero, and joining or leaving changes nobody else's burden.
- **Unheard questions.** A question is unheard exactly when no client's or group's pattern matches, even if its asker is at its quota or the bus is full. With memory to spare, a `pub` is never refused, and nor is an `ask` that's within its quota and fits in the share.
- **Coming and going.** The index of patterns, the groups and each client's own lists always agree. Subscribing, joining and leaving change just the subscription that they name, and no command changes another client's. A client that has left, or shut its sending side, has none, so it gets no more copies, and a new client starts with none.
- **Order and loss.** An outbox gives back what was put in it, once each and in order, and taking a client's output adds nothing but `closed` lines. Nothing else takes anything out, except the end of the connection, or cutting off a client that's marked as behind. That one is left with `bye too_slow` as its last line.
- **Replies.** One is accepted exactly if the bus isn't full, its question is open, its deadline hasn't come, and the replier has a reply left. It's then queued for the asker alone, and uses up one of the replier's. Shutting a client's sending side leaves its outbox, and every question that's due within 60 seconds, as they were.
- **The share, by the bus's own count.** The count for subscriptions only grows if the room for 1,000 questions is left, and that for questions only if the share isn't used up. Repeating a `sub` or a `join` is never refused for memory or a quota. That those counts are right, and cover the real memory, is only tested.

Only tested:
- That `Bus.run` passes the commands other than `pub` and `ask` on to the proved code, that a client has as many replies as it got copies, closing questions and ending a departed asker's, counting toward the quotas and the share, each command's one response, and dismissing a client at its limit of waiting output. All the commands are compared with a plain model, on random steps that include slow clients, clients that stop sending and a full bus.
- That members which tie take turns, that keys are spread evenly, and the order in which slow clients are cut off, on examples.
- Parsing and writing lines, waking the writer, racing clients, stalled clients, piped questions and shutdown, on examples and a simulated network.
- That slow clients don't hold up the others. Telling that a client is behind and freeing its memory are tested on the built program, as are the largest sizes, floods and clients that close early.
- That subscriptions and questions leave the room for messages, on the built program, filled in many ways.
- That a client which keeps up outlasts many publishers, that subscriptions don't slow the short subjects that they don't match, and that there's the memory to route a message or remove a client, all on the built program.

Sizes and the form of each field are checked as a line is read.
