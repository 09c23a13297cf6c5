# Service bus with groups

A subject bus over TCP. It copies each message to every ordinary listener and to one member of each worker group, and gathers the replies to broadcast questions.

    stet build
    tmp/main --listen 127.0.0.1:4300

It keeps everything in memory, and has no sign-in or TLS, so listen only where you trust whoever can connect. To cap its memory, set `STET_MEMORY` to `128M` or more. SIGTERM gives clients five seconds to receive what they're owed, but copies that are waiting in groups are lost.

## An example
The protocol is lines of text, so any line client, such as `nc`, will do. Here are three connections, with `>` before what each sends and `<` before what it receives.

    auditor > sub >
    auditor < ok
    worker  > join packers orders.*
    worker  < ok
    shop    > pub orders.new customer-7 two pears
    shop    < sent 2
    auditor < msg - orders.new customer-7 two pears
    worker  < msg packers orders.new customer-7 two pears
    worker  > ack packers
    worker  < ok
    shop    > ask 10000 orders.count - how many today?
    shop    < asked 1 2
    auditor < question 1 - orders.count - how many today?
    worker  < question 1 packers orders.count - how many today?
    worker  > reply 1 just one
    worker  < ok
    shop    < answer 1 just one
    worker  > ack packers
    worker  < ok
    shop    < closed 1 1

## The protocol
A line is UTF-8, ends with LF or CR LF, and has single spaces between its fields. Each command gets one response, in order, so a client can send many without waiting.

**Read your responses before you close.** If you close a socket that has responses coming, your own system resets it, and throws away the commands that it hadn't yet sent. The bus runs the ones that reached it, but only a response tells you which those were. So wait for the last response, or shut down just your sending side and read until the connection ends. Unread responses also count toward your limit on waiting output.

**A script can pipe in an `ask`.** When you shut your sending side, you lose your subscriptions and groups, but each of your questions whose deadline is at most 60 seconds away stays open. You get their `answer` and `closed` lines, and the connection ends after the last. Your other questions end at once, with no `closed` line, and so do all of them if you're sent `bye` or the connection is found to be broken. The bus only finds that by writing, so a reply's `ok` doesn't show that the asker is alive.

| Command | Response | What it does |
|-|-|-|
| `sub PATTERN` | `ok` | Subscribes alone. |
| `unsub PATTERN` | `ok` | Ends that subscription. |
| `join GROUP PATTERN...` | `ok` | Joins a group. All its members have to give the same patterns. |
| `work LIMIT GROUP PATTERN...` | `ok` | Joins a group, with a limit on your unacknowledged copies. From a member, it changes just the limit. |
| `keep MS GROUP` | `ok` | From a member, sets how long the group outlives its last member. |
| `leave GROUP` | `ok` | Leaves a group. |
| `ack GROUP` | `ok` | Says that you've finished one `msg` or `question` from that group. |
| `status GROUP` | `group MEMBERS UNACKNOWLEDGED WAITING` | Counts any group's members, their unacknowledged copies and the copies that it holds. All are 0 if there's no such group. |
| `pub SUBJECT KEY BODY` | `sent COPIES` | Publishes a message. |
| `ask MS SUBJECT KEY BODY` | `asked ID COPIES` or `unheard` | Publishes a question, and collects replies for MS milliseconds. |
| `reply ID BODY` | `ok` | Replies to a question, at most once for each copy that you got. |
| `ping` | `pong` | Does nothing. |

These lines may come at any time:

| Line | Meaning |
|-|-|
| `msg GROUP SUBJECT KEY BODY` | A message. GROUP is `-` if you get it as a lone subscriber. |
| `question ID GROUP SUBJECT KEY BODY` | The same, for a question. |
| `answer ID BODY` | A reply to your question. |
| `closed ID REPLIES` | Your question's deadline has passed, and no more answers will come. |
| `bye REASON` | The connection is ending, because of `bad_command`, `too_long`, `too_slow`, `stalled`, `full` or `shutting_down`. |

- A **subject** is words joined by dots. In a **pattern**, the word `*` matches any one word, and a last word of `>` matches one or more.
- A **key** is `-` for none. A message with no key goes to the member with the fewest unacknowledged messages, of those that have room, and members that tie take turns. One with a key goes only to the member that holds that key, once that has room.
- A **body** is the rest of the line, and may be empty. It can't hold a CR or an LF, so send binary data in base64.

A command that's refused changes nothing, and its response is `error REASON`:

| Reason | Cause |
|-|-|
| `bad_subject`, `bad_pattern`, `bad_group`, `bad_key`, `bad_body`, `bad_number` | That field isn't valid, or is over its limit. |
| `not_subscribed`, `not_a_member`, `nothing_to_ack` | There's nothing to end, to keep or to acknowledge. |
| `patterns_differ` | The group exists, and has other patterns. |
| `question_closed`, `not_asked`, `already_replied` | The question isn't open, or you have no copy of it left to reply to. |
| `over_quota`, `out_of_memory` | You, or the whole bus, can't hold any more for now. A message needs 2.5 KB free for each group that it goes to. A question that nobody subscribes to still gets `unheard`, and repeating a `sub` or a `join` gets `ok`. Nor are `ack`, `keep`, `leave`, `status` or a member's `work` refused for this. |

## Working at your own pace
A member's **burden** is the number of copies that it has been handed and hasn't acknowledged. It has **room** while that's below the limit that it gave with `work`, or always if it came by `join`. A limit of 0 pauses a worker. Lowering a limit takes nothing back, and a repeated `join` leaves it alone.

A copy that no member can take yet waits in the group. `sent` and `asked` count it, and nobody outside the group waits for it. Whenever room or membership changes, the group hands out the earliest copy that can go, until none can. What your own command brings you comes before its response.

    worker > work 1 packers orders.*
    worker < ok
    shop   > pub orders.new - pears
    shop   < sent 1
    worker < msg packers orders.new - pears
    shop   > pub orders.new - plums
    shop   < sent 1
    shop   > status packers
    shop   < group 1 1 1
    worker > ack packers
    worker < msg packers orders.new - plums
    worker < ok

**A group loses all that it holds when it ends:** when its last member goes, unless it's kept as below, or at shutdown. And what was handed out is never sent again, so a worker that dies loses what it hadn't finished.

- A waiting copy follows its key to a new holder. Copies with the same key go out in the order that they were published, and so do those with no key.
- You can only reply to a question once you've been handed it. Its waiting copies are dropped when it closes or ends.
- A publisher is never refused or delayed because a group is full, so it should pace itself by `status`. It only waits while the bus takes off members that have gone or, once a worker has fallen behind, runs `ack`s that have already arrived from a member. Even then the group's publishers get a message through for every four `ack`s, and at least one every 10 ms, or that for each group if it goes to several.
- Workers may publish or ask in their own group or in one another's, in a ring of any length, and don't hold each other up. But if such a group has over 28 MiB waiting, other publishers may get little more than that one message every 10 ms.
- A worker gets at most its limit for each round trip. To keep up with publishers that send as fast as they can, even a worker on the same machine needs a limit of about 200.
- What you're handed counts as output at once, so choose limits that keep it under 32 MiB.
- **Workers that come or go while over 256 copies are waiting do so in steps,** and other clients are served between those. With a full group of the smallest messages, a step takes up to 0.7 seconds, or a second to hand it all out, and 500 workers take about three seconds in all. Meanwhile `status` may count a newcomer that has yet to get its copies and its `ok`, or a worker that has gone and has no room there. That worker is handed nothing, but for those few seconds an `ask` that only its group matches gets `asked`, and not `unheard`.
- Otherwise **a client stops counting as soon as its input ends,** or it sends a line that earns a `bye`, however many patterns it has and however many go with it. A command that uses their groups first waits for them to be taken off those. That takes 2 to 8 microseconds for each place in a group, so it's only seconds if one message goes to thousands of a large fleet's groups. Other clients are served meanwhile, unless it's a waiting copy being passed on that needs them off.
- Many questions that end together do so in steps too.
- A client that's cut off as too slow goes in one step. That can pause the bus for a few microseconds for each copy that waits in its groups, or for its questions.

## Restarting a worker
After `keep MS GROUP`, the group waits that long for its next member. The time starts afresh whenever the last member goes, for whatever reason. The latest setting lasts until the group ends, and a new group has 0.

    old  > work 1 packers orders.*
    old  < ok
    old  > keep 5000 packers
    old  < ok
    old  > leave packers
    old  < ok
    shop > pub orders.new - pears
    shop < sent 1
    shop > status packers
    shop < group 0 0 1
    new  > work 1 packers orders.*
    new  < msg packers orders.new - pears
    new  < ok

- Until the time is up, the group keeps its patterns and what it held, and takes its copy of whatever is published, as if its members were paused.
- But an `ask` that only groups with no members match gets `unheard`, and leaves no copy. If a lone subscriber or a group with a member hears it, paused or not, every matching group gets its copy.
- A `join` or `work` with the same patterns takes it over, with all that's waiting, in the order of publication.
- If nobody comes, it ends. It ends sooner at a shutdown, or if its backlog is dropped, past 32 MiB or for memory. While it has no members, all that it holds is one backlog.
- Groups that end together pause the bus for about 10 microseconds each. While memory is short, finding a backlog to drop looks at every group, which takes about 1 ms for each 50,000.

## Limits
| What | Limit |
|-|-|
| A subject, pattern, group name or key | 255 bytes, with no space or ASCII control character. A subject or pattern has up to 32 words. |
| A body | 1 MiB. A whole line may be 1 KiB more, or else `bye too_long`. |
| A worker's limit | 0 to 1,000,000 |
| The time that a group is kept | 0 to 60,000 ms |
| A question's time | 1 ms to 24 hours |
| One client's patterns, counting its groups' | 10,000 |
| One client's open questions | 10,000 |
| All clients' subscriptions and open questions | A share of the memory, as below. Past that, `error out_of_memory`. |
| Connections | One for each 256 KiB of the memory limit, and up to three quarters of the limit on open files. Past that, `bye full`. |
| Output waiting for one client | About 32 MiB, counting each copy in full. Past that it's taken off the bus, and sent what was waiting and then `bye too_slow`. |
| Copies waiting in one group | 32 MiB, counted as output is. Its backlogs are the copies for each member's keys, and those with no key. Past the limit the largest is dropped, and its member, or for no key every member, gets `bye too_slow`. A group with no members ends instead. |
| Output waiting for all clients, and in all groups | What fits in memory. Before it makes any command get `out_of_memory`, the clients whose sockets have filled and that haven't caught up are cut off, furthest behind first. Each loses what was waiting, and is sent `bye too_slow`. If the line that it's being sent has to be freed too, it's reset instead. Groups' backlogs are ranked with them by size, and dropped as in the row above. |
| A client whose socket is full and that reads nothing, or that stops in the middle of a line | Dropped after 60 seconds. An accepted `ack` counts as reading. |

**The bus can't see very slow reading,** since a client's system only reports it in steps, which grow with its receive buffer. A client with a backlog that reads 2 KB a second is dropped, unless it has an `ack` accepted at least once a minute. With no `ack`s, 50 KB a second is safe with Linux's default buffers.

### Room for messages
As subscriptions and open questions fill the bus, a new `sub`, `join` or `work` is refused first. That leaves room for 1,000 open questions with one hearer each, and then `ask` is refused too. Running out of that share cuts nobody off. It always leaves room for the largest message or reply, while another 4 MiB of output waits. Output counts as 64 bytes a line, and its names and body. That includes the copies that wait in groups, and a question's waiting copy also counts as a hearer.

The bus holds roughly this many of any one kind:

| | `128M` | `256M` | `1G` |
|-|-:|-:|-:|
| Different lone patterns, up to 32 bytes | 70,000 | 200,000 | 1,000,000 |
| The same, of 255 bytes | 42,000 | 120,000 | 600,000 |
| Groups, with a short name and pattern | 37,000 | 100,000 | 530,000 |
| The same, with the longest | 20,000 | 58,000 | 280,000 |
| Open questions with one hearer | 120,000 | 340,000 | 1,700,000 |

A client that shares a pattern or a group takes under half as much as its first did. After many subscriptions have come and gone the bus may hold fewer, since not all of their memory can be freed.

## What's proved, and what's only tested
The proofs cover what the bus does with a command, up to putting lines in each client's queue of output. They assume that Stet's libraries are right. These gaps apply to every rule below:
- **Who is too slow, and what's dropped, is only tested.** So is judging whether memory is short. Any command, even one that's then refused, may first cut off other clients, drop backlogs or end kept groups to make room.
- **A command's time is when the bus runs it,** and not when it arrives. A busy bus may get to it after a deadline, or after a kept group has ended.
- **A panic or running out of memory isn't ruled out.** Either would undo that change and end its connection.

Proved, for every state of the bus:
- **Who gets a message.** An accepted `pub`, or an `ask` that's heard, makes one copy for each client with a lone pattern that matches, unless it's going, one for each group with a pattern that matches, and no others. A group's copy is queued for a member, or waits. `sent` and `asked` count those copies.
- **Which member.** A new copy only goes to a member that has room, and only waits if none that may take it has. With no key, it goes to the least burdened member that has room. With a key, it goes to or waits for that key's holder. A key only moves if its holder has left or a new member takes it.
- **Waiting copies.** Each that's handed out is queued for one member, and never takes that member past its limit. A question's is never handed out from the deadline on. Once the bus has finished with a command, no copy is waiting for a member that has room, or for one that has left while others remain. That a waiting copy is never lost on the way is only tested.
- **Their order.** A new copy doesn't overtake one that's waiting with the same key, and likewise with no key. Each backlog's copies go out in order and none twice, and a member's backlog goes only to that member. That a backlog is in the order of publication is checked whenever it changes. Moving copies between backlogs, when a member comes or goes, is only tested.
- **Kept groups.** `keep` is accepted from a member, and from nobody else. When the last member sends `leave`, the group keeps all that it held and is due to end after the time that was set, or ends at once if that's 0. That the same happens when it leaves in steps, or its connection ends, is only tested. A group with no members holds a copy of each message and each heard question that matches, and while it lasts, taking it over is never refused for memory. That no command finds one past its time is checked on every command.
- **Burdens.** Handing out a copy adds one to its member's burden. An `ack` takes one off, and is accepted exactly if there's one to take. A new member starts at zero. None of these, nor leaving, changes another member's burden, except by letting waiting copies go out.
- **Unheard questions.** A question is unheard exactly when it matches no group that has a member, and no lone pattern of a client that isn't going, even if its asker is at its quota or the bus is full. It then leaves no copy. That a member which is going is taken off first is checked on every command, and the exception for over 256 waiting copies is only tested.
- **Coming and going.** Subscribing, joining and leaving change just the subscription that they name, and never another client's. That includes the commands that are made in steps. A new client starts with none, and one that the bus has taken off has none.
- **Clients that have gone.** From the moment that the bus notes that a client is going, or sends it `bye`, no message or question is queued for it. That relies on the check of every command, above. That the bus notes it as soon as the input ends is only tested.
- **Order and loss.** Lines leave a client's queue once each, in the order that they were put in. None is thrown away unless the connection ends, or the bus cuts off a client that it has marked as behind. Then `bye too_slow` is left as the last line.
- **Replies.** One is accepted exactly if the bus isn't full, its question is open, its deadline hasn't come, and the replier has a reply left. It's then queued for the asker alone, and uses up one of the replier's. Shutting a client's sending side keeps its queue, and each of its questions that's due within 60 seconds.
- **Room, by the bus's own count.** A new subscription always leaves room for 1,000 questions besides those that are open, even if it's made in steps, and a question is only opened if the share isn't used up. Unless memory is short, a `pub` is never refused, and nor is an `ask` that's within its quota and fits in the share. Repeating a `sub` or a `join` is never refused for memory or a quota, and nor is `ack`, `keep`, `leave`, `status` or a member's `work`. That the counts are right, and cover the real memory, is only tested.

Only tested:
- That commands other than `pub` and `ask` reach the proved code, and that each gets one response. That a client may reply once for each copy that it got, that questions close at the time that was asked for, and that they end when their asker goes. Counting toward the quotas and the share, and cutting off a client at its limit of waiting output. All the commands are compared with a plain model, on random steps that include slow clients, clients that stop sending and a full bus.
- That waiting copies follow their keys, that the earliest of all backlogs goes first and before the response, that one with no key goes to the least burdened member, that members which tie take turns, which copies are dropped and when, and the numbers of `status`, against the same model and on examples.
- That the latest `keep` lasts until its group ends, that the time starts when the last member goes and isn't cut short, that the next worker gets every copy in the order of publication, and that a dropped backlog ends the group, against the same model and on examples. That a shutdown ends it, on examples.
- That groups with no members give up their memory in turn, free it when they end and leave the room for messages, on the built program.
- That each change's hand-outs are finished before the next command, on a simulated network.
- That waiting copies don't slow a `pub` or an `ack`, that they give way when memory is short, and that there's the memory to move them, on the built program.
- That keys are spread evenly, and the order in which slow clients are cut off, on examples.
- Parsing and writing lines, waking the writer, racing clients, stalled clients, piped questions and shutdown, on examples and a simulated network.
- That slow clients don't hold up the others. Telling that a client is behind and freeing its memory are tested on the built program, as are the largest sizes, floods and clients that close early.
- That subscriptions and questions leave the room for messages, on the built program, filled in many ways.
- That a subscriber which keeps reading outlasts many publishers, that subscriptions don't slow the short subjects that they don't match, and that there's the memory to route a message or remove a client, all on the built program.
- That a worker which acknowledges at once outlasts many publishers, and that they don't wait for one that's behind, on the built program. That an accepted `ack` counts as reading, on a simulated network with random pauses, and on the built program.
- That workers which feed each other never leave the bus idle, in every arrangement of four workers and three groups, on a simulated network. That rings of up to 200 keep their pace and let other publishers in, and that a worker outlasts the workers that feed it, on the built program.
- That other clients are answered within two seconds while up to 4,000 workers come or go, or 400,000 waiting questions end, on the built program. That workers who come or go in steps get their own keys' copies, once and in order, on random fleets and a simulated network.
- That no command can tell a client that's going from one that has been taken off, on random steps. That fleets with many patterns, groups, backlogs or questions are handed nothing once they've gone, and that the worker who stays gets every job, on the built program.

Sizes and the form of each field are checked as a line is read. REVIEWS.md lists the known bugs, and says which have been fixed.
