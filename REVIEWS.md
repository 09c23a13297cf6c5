# Reviews
Bugs 1, 3 and 5 have been fixed since, and so has the freeze when a fleet of workers stops. The other findings still stand.

## 2027-01-07, of commit fd62cef
I read the code and its claims, and ran the built program over loopback. I tried odd and cut-short lines, numbers at their edges, the largest lines, floods, slow workers, a full bus, and takeovers of nearly full groups by a worker that acknowledges as it reads. 1,043 workers that came and went beside a publisher got its 30,000 jobs once each and in order. I found no fault in matching, parsing or order. I saw four bugs, each more than once, and each loses messages.

### Bugs, worst first
**1. A worker that acknowledges at once is cut off when several publishers are busy.**
- Input: at `STET_MEMORY=1G`, W sends `work 100000 w jobs`, reads all the time, and sends `ack w` as soon as it reads each `msg`. Eight publishers each send `pub jobs - hello` 100,000 times without waiting, and read their responses.
- Right: W gets all 800,000. By rule 8 of NOTES.md, a client is never too slow "because the server was busy with publishers". It does get them all if one publisher sends them, or if it came by `join`.
- Seen: after 4 seconds W had 164,685 messages, and then `bye too_slow`. It had sent an `ack` for every one, and the bus had answered only 64,685 of those. W had used 0.2 seconds of processor time. The publishers got `sent 1` 618,124 times, so about 453,000 jobs were lost. It also happens with two publishers of 1,000,000 each, and with the highest limit, 1,000,000, and eight publishers of 400,000 each.

**2. A worker that comes in time loses a kept group's work if the bus is busy.**
- Input: at `1G`, A sends `work 0 big j`, `keep 500 big`, `work 0 w jobs` and `keep 500 w`. P publishes `pub j KEY` 400,000 times, with keys that count up in hex, and then `pub jobs - 1` and `pub jobs - 2`. A leaves both groups. Within a millisecond B, which is already connected, sends `join big j` and `join w jobs` together, and reads everything.
- Right: B gets jobs 1 and 2 from `w`, as it does when `big` is empty. It came in time, and no limit on size or memory was reached (TICKET.md's first "Must hold", and rule 17).
- Seen: B got all of `big`, which took a second, and then only `ok` for `w`. `status w` got `group 1 0 0`. Both jobs were lost, and nobody was told. It's the same if a different client sends `join w jobs`, 50 ms after A left. With `keep 5000` at `2G`, and 40 groups that each held the same 300,000 keyed jobs, a worker that sent all its `work 1` lines at once found 14 of them empty.

**3. A worker that's steadily reading and acknowledging is reset after a minute.**
- Input: A sends `work 0 w jobs`, `keep 60000 w` and `leave w`. P publishes 8,000 jobs of 1,000 bytes. B sends `join w jobs`. Each second it reads one line, through Python's ordinary buffered reader, and sends `ack w`.
- Right: B stays, and gets all 8,000. They're 8 MB of the 32 MiB that may wait for it, and README.md only drops a client "that reads nothing" for 60 seconds.
- Seen: B was reset after 62 seconds with no `bye`, having read and acknowledged 63 jobs. `status w` got `group 0 0 0`, so the other 7,937 were lost. Workers that took 2, 5 or 20 jobs a second were still connected after 150 seconds.

**4. A message that's refused for having too many groups destroys unrelated work.**
- Input: at `128M`, three clients make 30,000 groups, as in `join g0 wide`, and each gets `ok`. W sends `work 1 w jobs`. K sends `work 0 k kept`, `keep 60000 k` and `leave k`. P sends `pub jobs - 1`, `pub jobs - 2` and `pub kept - 3`, so each of `w` and `k` holds one tiny job. Then P sends `pub wide - x`.
- Right: the message is sent, or it's refused and the rest is left alone. README.md says that a command that's refused "changes nothing", and NOTES.md allows a refusal after a cut-off "in one case", which needs over 5 MiB of output. README.md's limits do let backlogs go before a refusal, but these two couldn't have made room for anything.
- Seen: P got `error out_of_memory`, W got `bye too_slow`, and both groups ended with their jobs. The process was using 20 MB. `ask` does the same to W, and so does `pub` with 60,000 groups at `256M`.

### For the owner to decide
I saw each of these. README.md or NOTES.md names all but the last, and each could hurt a user.
- **One client can shut everyone out of new groups.** It made about 37,500 kept groups at `128M` by `join`, `keep` and `leave`, far past its quota of 10,000 patterns, and disconnected. Another client's `join new jobs` then got `error out_of_memory`.
- **Nobody is told when a kept group's work is dropped.** All 34 jobs of 1,000,000 bytes got `sent 1`, including the one that ended the group. The next worker got a plain `ok`, just as if nothing had been waiting.
- **A worker that sends its last `ack` and exits loses the next job,** even in a kept group. With `work 1` and three jobs, its successor got only job 3. It has to `leave` in place of that `ack`, and "Restarting a worker" doesn't say so.
- **A worker that takes over two groups of 20 MB by `join`** gets all of it and then `bye too_slow`. The ticket settled this one.
- **A first line such as `pub logs HTTP/1.1`** ends the connection with no response.
- **Many large lines at once can end their publishers.** At `128M`, 100 clients each sent bodies of 1,000,000 bytes at the same time. Six were reset with no `bye`, and the log said `task stopped: Memory`. With 80 such lines paused just before their end, 23 got `bye full`. README.md's limits allow 512 connections there, and don't mention this.

## 2027-01-07, second review, of commit e9207ec
The code is the same, so the four bugs above are still open. I looked where that review didn't: groups of hundreds of workers, questions that end while they wait, memory after a burst has been worked off, and what a worker gets after a `bye`. I saw three more bugs on the built program, each more than once.

These showed no fault: 13 million messages and questions at `128M` among random clients that stalled, died and came back (no group's copy came twice or out of order, and no lone subscriber had a gap), 500 clients that all publish to each other, 200 replies of 1 MB at once to a fast reader, SIGTERM while a worker reads and acknowledges, idle clients after large messages, interleaved backlogs on a full bus, and HTTP request lines as bodies.

### Bugs, worst first
**5. Questions that end while waiting in a large group freeze the whole bus, and other askers lose their replies.**
- Input: at `1G`, 500 workers each send `work 1 w jobs`, and don't acknowledge yet. P sends `pub jobs aN x` for N from 0 to 9,999. Q sends `ask 600000 jobs qN x`, and then P sends `pub jobs bN x`, for the same N. H sends `sub health`, and A sends `ask 5000 health - up`. Q closes its connection, and 50 ms later H replies to A's question.
- Right: H gets `ok` at once, and A gets the answer. By rule 7, "a slow or dead client never holds up the others", and README.md gives no pause for questions that end. If Q asks before P's first jobs, the same reply takes 0.07 seconds.
- Seen: H waited 8.3 seconds and got `error question_closed`, and A got `closed 10001 0`. Another client's `ping` waits as long. It's the same if Q stays, and its questions close at a deadline of 5,000 ms. The freeze was 1 second with 100 workers, 23 seconds with 2,000, and 25 seconds with 500 workers and eight askers.

**6. After a burst has been worked off, a nearly empty bus refuses every new subscriber and worker.**
- Input: at `128M`, four clients send `work 0 G G`, one each for G of `g0`, `g1`, `g2` and `slow`. P publishes 210,000 jobs with no key and bodies of 100 bytes, to `g0`, `g1` and `g2` in turn, and one to `slow` after every 30th. All get `sent 1`. The first three workers send `work 1000 G G`, and read and acknowledge all their jobs. Then a new client sends `sub new`, `join n new`, `join g0 g0` and `work 0 slow slow`.
- Right: each gets `ok`. The bus has four groups and 7,000 waiting jobs, about 1.2 MB as README.md counts them, and it should hold about 37,000 groups. README.md only says that it may hold fewer "after many subscriptions have come and gone", and none has. All four do get `ok` if the same 7,000 jobs are published after the burst.
- Seen: all four got `error out_of_memory`, and again ten seconds later, with the process using 59 MB. So nobody could add a worker to help `slow`, or replace one that wasn't in a kept group. A `sub` was accepted once `slow` had been emptied. It didn't happen with a burst of 195,000. In a like run with about 10,800 jobs left in `slow`, a kept group was ended when it held only 8 MB.

**7. A worker that's sent `bye` for a bad line loses the end of its queue, and the `bye`, if its jobs take a few seconds.**
- Input: at `1G`, W sends `join w jobs`, and P publishes 20 jobs of 100,000 bytes. W sends `reply 1` with a body of 1,100,000 bytes, or else the line `ack w 1`. Then it reads a line through Python's ordinary buffered reader, works for 3 seconds, sends `ack w`, and repeats.
- Right: W gets all 20, and then `bye too_long` or `bye bad_command`. NOTES.md says that a client that's sent `bye` "still gets what was queued for it, unless it's cut off for memory". It does get all 20 without the bad line, or if it never acknowledges, or if each job takes 1 second.
- Seen: W's 17th `ack` failed with a reset, after 51 seconds. It got 18 jobs and no `bye`, so it was never told what it had done wrong. With 1,000 jobs of 1,000 bytes, at ten a second, it got 769.

### For the owner to decide
I saw each of these. README.md or NOTES.md allows them, and each could hurt a user.
- **Stopping a fleet of workers can freeze the bus for over a minute.** README.md gives the pause for one departure, but they add up, and nobody is served in between. At `1G`, 500 workers with `work 1` and 400,000 keyed jobs disconnected together, and a `ping` took 65 seconds. With 200 workers and 300,000 jobs it took 21.
- **One `sub` can destroy a kept group's work.** At `128M`, two kept groups each held 28 jobs of 1,000,000 bytes. A new client's `sub other` got `ok`, and one of the groups ended. A restarted service that subscribes before it joins would do this to its own jobs.
- **A worker with a backlog that sends a far too long line hangs, and gets no `bye`.** With 10 MB queued for it, one that wrote a `reply` of 20 MB before reading on was stuck in that write for 61 seconds, and was then reset. It got 433 of its 10,000 jobs.
