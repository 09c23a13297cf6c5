# Notes

## Open questions about the spec
- Should the bus look ahead for the end of a client's input? It reads lines in order, so for rule 12 the input ends when the last line has been run. If that's a `leave` or a `join` that has to wait for a step, a client that closes without waiting for its `ok` may be handed its other groups' copies for those seconds.

## Rules that must always hold
1. Every lone subscriber gets each message that matches, once, in the order it was published, and gets no other.
2. Each matching group gets exactly one copy of a message, and of a question that anyone hears.
3. A message with no key goes to the least burdened member of a group that has room.
4. Messages with the same key stay with the same member while the group's membership is unchanged.
5. A question that no connected client subscribes to, alone or in a group, is reported as unheard at once and leaves no copy, even if its asker is at its quota or the bus is full. The one exception is that a worker that has gone, and has no room in a group with over 256 waiting copies, may count as a member there for a few seconds.
6. An asker gets every reply that is accepted, none is accepted from the deadline on, and then the asker is told that the question has closed.
7. A slow or dead client never holds up the others, and no client silently misses a message while it stays connected.
8. A client is only too slow if it's behind in reading or in acknowledging, and never because the server was busy with publishers. Within the limits on size and memory, a worker isn't cut off as slow or stalled because the bus overlooked its acknowledgments.
9. A client can always leave, however full the bus is. `ack`, `status`, and a member's `work` and `keep` always succeed too.
10. Subscriptions and open questions never take the room that's kept for messages and replies.
11. An asker that shuts its sending side, and keeps reading, gets every accepted reply to the questions that stay open, and then `closed` for each.
12. A client whose input has ended, or that has been sent `bye`, is given no new `msg` or `question`, however many patterns it has and however many go with it.
13. A member is never handed a copy while it has no room, and no copy waits while a member that may take it has room.
14. A group's copy is handed out once at most. It's only dropped if its question has closed or ended, its group has ended, or its backlog is the largest when the group is over its limit or memory is short.
15. A group hands out copies with the same key in the order that they were published, and likewise those with no key.
16. A member can only reply to a copy that it has been handed, and none is handed out from its question's deadline on.
17. Within the limits on size and memory, a worker that comes to a kept group in time gets every message that was waiting or was published meanwhile, once each and in the order of publication.
18. A group with no members never outlasts its time.
19. Workers that come or go together, and questions that end, never freeze the bus for other clients.
20. Workers that publish to each other's groups, or to their own, never stall each other or anyone else.

## Other rules that a user would notice
- A connection gets one lone copy of a message however many of its patterns match, and one more for each group that chooses it. That includes its own messages.
- Repeating a `sub` or a `join` is accepted, however full the bus is, and changes nothing.
- A `sub`, `join` or `work` gets `patterns_differ` or `over_quota` in preference to `out_of_memory`.
- Output beyond about 5 MiB, counting each copy in full, gives way to a new subscription or question that's within the share, if that would otherwise take the room for messages. So slow clients may be cut off for one a little sooner than for a message.
- A refusal may follow a cut-off in one case. After many subscriptions have come and gone, the bus can't always tell their memory from a backlog's. If over 5 MiB of output is waiting then, it cuts off slow clients, and may still refuse the `sub`, `join`, `work` or `ask` to keep rule 10.
- A client that has shut its sending side counts as a connection until its last question has closed.
- Nothing is kept for later subscribers. A message that nobody subscribes to gets `sent 0` and is gone.
- `sent` counts the copies that were queued or are waiting in a group, and doesn't say that they've arrived. A connection that ends loses the rest of its queue, unless the client is still reading and memory isn't short.
- Burden is counted for each group separately. A member starts at zero, even if it has been in the group before, and a `reply` doesn't stand for an `ack`.
- Nothing is sent again when a worker dies, so what it hadn't finished is lost with it.
- There's no time limit on `ack`. A worker that hangs keeps its place and its keys until its socket has filled or its backlog is dropped.
- A worker that comes to a group with over 256 waiting copies is paused until its `ok`. So workers that come together share the keyed copies, and the first doesn't take them all.
- When many clients go together, or ones with many patterns, taking them off may last some seconds. Until then their subscriptions count toward the share, their questions stay open, and a `bye` waits. Copies that were waiting for one are passed on then, or sooner if a command uses their group and it holds no more than 256.
- A paused worker holds keys like any other, so one that arrives with a limit of 0 takes some of the waiting copies.
- If a group's largest backlogs are the same size, the one with the earliest copy is dropped.
- Any line may find that memory is short, so a worker with the largest backlog can get `bye too_slow` just as it sends a command. Moving copies to a new holder can leave about a tenth of their memory unfreed, which may bring that on.
- A member whose backlog is dropped still gets what it had been handed. It leaves all its groups, and its copies in the others follow their keys.
- A worker that's handed over 32 MiB at once, as when it inherits several groups' backlogs, gets them all and then `bye too_slow`, however fast it reads. It isn't spared, since it can set a limit.
- A group's time starts when the bus takes its last member off, even for being too slow. A dead worker that the bus hasn't noticed is still a member, and is still handed copies.
- A group with no members keeps its part of the share, and one member's place. So taking it over is never refused for memory, though it may get `over_quota`. Until then its patterns count toward nobody's quota.
- A group with no members that holds nothing has no backlog to drop, so it lasts its time however short memory is.
- Publishers never wait for a subscriber, so even a healthy one is cut off if a burst gets 32 MiB ahead of its network.
- Once a worker lags, its `ack`s go ahead of its groups' publishers, and so do up to 16 of its other lines for each `ack` that's accepted. It lags if about 1 MiB is waiting for it or 16,000 copies are unacknowledged, or less on a bus with many groups for its memory. A publisher that finds such a worker gives way to any worker for the next second.
- A worker that other workers feed only gives way to one that lags 1 MiB more than it does, or by 28 MiB. So backlogs tend to even out around a ring, and along a pipeline from its second stage on. No worker waits for one that's waiting for it.
- There's no quota on arrangements of wildcards. A subject of n words takes a lookup for each that's in use, up to 2^(n+1), so one client's 10,000 patterns can make each message with 32 words take 4 ms.
- Which member holds a key depends on the connections, so a worker that reconnects may get different keys.
- When very many questions end together, the last may take some seconds to get their `closed` lines and give up their waiting copies. No reply is accepted meanwhile if the deadline has come, but one may be if the asker has gone.
- A question is routed like any message, so an auditor counts as hearing it. It stays open until its deadline, even if everyone has replied.
- A client that shuts its sending side, or is sent `bye`, still gets what was queued for it, unless it's cut off for memory. After a `bye` its commands are ignored, and its open questions end with no `closed` line.
- A line with an unknown command, the wrong number of fields or invalid UTF-8 ends the connection. But fields are checked in order, so one that's invalid gets its `error` first.
- A first line that looks like an HTTP request, such as `join g HTTP/1.1`, ends the connection with no `bye`, so that a web page can't send commands.
