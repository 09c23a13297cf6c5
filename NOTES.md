# Notes

## Open questions about the spec
- **What makes a member burdened?** The spec doesn't say, and the bus can't see a worker's load. So a member's burden is the number of messages that the group has handed to it, less those that it has acknowledged.
- **Should a message go to another member if its worker dies?** The spec says exactly one copy, and a second try could make two. So nothing is sent again, and what a worker hadn't finished is lost with it.
- **May the members of one group listen to different subjects?** Then one key, used on two subjects, couldn't always stay with one member. So a group's first member sets its subjects, and a member that asks for others is refused.
- **What about a subscriber that can't keep up?** Reaching it with everything would take unlimited memory, or make all publishers wait for it. So one that falls far behind is disconnected, and is told why. When memory is short, that may be any client whose socket is full, and it then loses its backlog. One that's stuck in the middle of a line can't be told, so it may be reset. Publishers never wait for a subscriber, so a healthy one is cut off too if a burst gets 32 MiB ahead of its network. The alternative is to slow the publishers for a while first.
- **Should a worker that hangs be taken out of its group?** The bus only notices once the worker's socket is full. Until then it keeps its keys, and their messages go unhandled. The alternative is a time limit on `ack`, which would also remove workers with long jobs.
- **Should an asker that closes its sending side still get its answers?** It doesn't, so a script that pipes in an `ask` and shuts down gets `asked` and nothing more. The bus can't tell it from an asker that has gone, so the alternative keeps a dead asker's connection until its deadline, for up to a day.
- **Should subscriptions be able to fill the bus?** The quotas are for each client, so a few that use all of theirs can fill a small bus with patterns or open questions. They aren't slow, so they aren't cut off, and everyone gets `out_of_memory` until they give some up. At 128 MB, four clients with long names can do it. The alternative is to refuse new subscriptions and questions sooner than messages.
- **Should one client be able to slow long subjects?** A subject of n words takes a lookup for each arrangement of wildcards that's in use, up to 2^(n+1). So one client's 10,000 patterns can make each message with 32 words take 4 ms. The alternative is a quota on arrangements, or fewer words.
- **Who may connect?** The spec has no accounts, so anyone who can reach the port may do everything.

## Rules that must always hold
1. Every lone subscriber gets each message that matches, once, in the order it was published, and gets no other.
2. Each matching group gets exactly one copy of a message.
3. A message with no key goes to the least burdened member of a group.
4. Messages with the same key stay with the same member while the group's membership is unchanged.
5. A question that nobody subscribes to is reported as unheard at once, even if its asker is at its quota or the bus is full.
6. An asker gets every reply that is accepted, none is accepted from the deadline on, and then the asker is told that the question has closed.
7. A slow or dead client never holds up the others, and no client silently misses a message while it stays connected.
8. A client is only too slow if it's behind in reading, and never because the server was busy with publishers.
9. A client can always leave, however full the bus is.

## Other rules that a user would notice
- A connection gets one lone copy of a message however many of its patterns match, and one more for each group that chooses it. That includes its own messages.
- Repeating a `sub` or a `join` is accepted, unless the bus is full, and changes nothing.
- Nothing is kept for later. A message that nobody subscribes to gets `sent 0` and is gone, and a group ends when its last member leaves.
- `sent` counts the copies that were queued, and doesn't say that they've arrived. A connection that ends loses the rest of its queue, unless the client is still reading and memory isn't short.
- Burden is counted for each group separately. A member starts at zero, even if it has been in the group before, and a `reply` doesn't stand for an `ack`.
- Which member holds a key depends on the connections, so a worker that reconnects may get different keys.
- A question is routed like any message, so an auditor counts as hearing it. It stays open until its deadline, even if everyone has replied.
- A client that closes its sending side, or is sent `bye`, has left. It still gets what was queued for it, unless it's cut off for memory, but its later commands are ignored, and its open questions end with no `closed` line.
- A line with an unknown command, the wrong number of fields or invalid UTF-8 ends the connection. But fields are checked in order, so one that's invalid gets its `error` first.
- A first line that looks like an HTTP request, such as `join g HTTP/1.1`, ends the connection with no `bye`, so that a web page can't send commands.
