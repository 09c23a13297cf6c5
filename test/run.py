#!/usr/bin/env python3
# Checks the built server for what a simulation can't show: real sockets, the largest sizes and load.
import contextlib
import socket
import time

from harness import MAX_BODY, Client, new_server, run


def many_clients_answer_the_largest_question():
    clients = [Client("sub census.*") for _ in range(300)]
    asker = Client()
    key, body = "k" * 255, "q" * MAX_BODY
    subject = "census." + "s" * 248
    asker.send(f"ask 86400000 {subject} {key} {body}")
    asker.expect("asked 1 300")
    for client in clients:
        client.expect(f"question 1 - {subject} {key} {body}")
        client.send("reply 1 " + body)
        client.expect("ok")
        asker.expect("answer 1 " + body)


def a_deadline_passes_in_real_time():
    client = Client("sub clock")
    start = time.monotonic()
    client.send("ask 300 clock -")
    client.expect("question 2 - clock -", "asked 2 1", "closed 2 0")
    assert time.monotonic() - start >= 0.299


def workers_share_a_flood_while_an_auditor_watches():
    count = 100_000
    workers = [Client("join flooded flood.>") for _ in range(4)]
    auditor, publisher = Client("sub flood.>"), Client()
    jobs = [f"flood.job key-{n % 100} {n}" for n in range(count)]
    publisher.send(*("pub " + job for job in jobs))
    publisher.expect(*["sent 2"] * count)
    auditor.expect(*("msg - " + job for job in jobs))

    seen, holders = [], {}
    for worker in workers:
        worker.send("ping")
        for line in iter(worker.read, "pong"):
            _, _, _, key, number = line.split()
            assert holders.setdefault(key, worker) is worker
            seen.append(int(number))
    assert sorted(seen) == list(range(count))


# The worker's socket is full in both directions unless the server reads while it waits to write.
def a_worker_with_a_backlog_can_still_send():
    worker, publisher = Client("join busy backlog"), Client()
    body = "b" * MAX_BODY
    for _ in range(24):
        publisher.send("pub backlog - " + body)
        publisher.expect("sent 1")
    worker.send(*["pub results - " + body] * 24)
    worker.expect(*["msg busy backlog - " + body] * 24, *["sent 0"] * 24)


def a_slow_client_gets_every_copy_that_was_counted_and_then_a_goodbye():
    slow, publisher = Client("sub slow"), Client()
    body, copies = "s" * MAX_BODY, 0
    for n in range(100):
        publisher.send(f"pub slow {n} {body}")
        copies += int(publisher.read().removeprefix("sent "))
    assert 32 <= copies < 100
    slow.expect(*(f"msg - slow {n} {body}" for n in range(copies)), "bye too_slow")
    slow.expect_end()


def the_quotas_can_be_filled_and_are_freed():
    client, listener = Client(), Client("sub quota")
    client.send(*(f"sub {n:05}" + ".wwwwwww" * 31 for n in range(10_001)))
    client.expect(*["ok"] * 10_000, "error over_quota")
    client.send(*["ask 60000 quota -"] * 10_001)
    client.expect(*(f"asked {n + 3} 1" for n in range(10_000)), "error over_quota")
    client.send("ask 60000 nobody -", "goodbye")
    client.expect("unheard", "bye bad_command")
    listener.send("reply 3", "pub 00000" + ".wwwwwww" * 31 + " -")
    listener.expect(*(f"question {n + 3} - quota -" for n in range(10_000)))
    listener.expect("error question_closed", "sent 0")


def a_client_that_stops_sending_still_gets_its_responses():
    client = Client()
    client.send(*["ping"] * 50_000)
    client.socket.shutdown(socket.SHUT_WR)
    client.expect(*["pong"] * 50_000)
    client.expect_end()


# These few lines fit in the server's socket, so they've arrived by the time the client closes.
def commands_that_arrived_are_run_even_if_the_client_has_gone():
    listener, publisher = Client("sub gone"), Client()
    publisher.send(*(f"pub gone - {n}" for n in range(3000)))
    publisher.lines.close()
    publisher.socket.close()
    listener.expect(*(f"msg - gone - {n}" for n in range(3000)))


# This is how README.md tells a publisher to finish.
def a_publisher_that_reads_to_the_end_loses_nothing():
    listener, publisher = Client("sub finished"), Client()
    jobs = [f"finished - {n} " + "f" * 100 for n in range(10_000)]
    publisher.send(*("pub " + job for job in jobs))
    publisher.socket.shutdown(socket.SHUT_WR)
    publisher.expect(*["sent 1"] * len(jobs))
    publisher.expect_end()
    listener.expect(*("msg - " + job for job in jobs))


def a_full_bus_refuses_work_until_clients_leave():
    # This client's socket fills, but it catches up, so there's no reason to cut it off.
    recovered = Client("sub recovered", has_small_window=True)
    message = "- " + "r" * MAX_BODY
    publisher = Client()
    publisher.send(*["pub recovered " + message] * 8)
    publisher.expect(*["sent 1"] * 8)
    recovered.expect(*["msg - recovered " + message] * 8)

    hoarders, responses = [], set()
    while "error out_of_memory" not in responses:
        assert len(hoarders) < 50, "the bus never filled"
        client = Client()
        names = [f"{len(hoarders):02}-{n:04}" + ".wwwwwww" * 31 for n in range(10_000)]
        client.send(*(f"join {name} {name}" for name in names))
        responses = {client.read() for _ in names}
        hoarders.append(client)
    assert responses <= {"ok", "error out_of_memory"}
    recovered.send("ask 60000 nobody -")
    recovered.expect("unheard")

    for client in hoarders:
        client.send("goodbye")
        client.expect("bye bad_command")
    publisher = Client()
    publisher.send("pub 00-0000" + ".wwwwwww" * 31 + " -")
    publisher.expect("sent 0")


def a_shutdown_sends_what_was_accepted(server):
    listener, publisher = Client("sub last"), Client()
    body = "z" * MAX_BODY
    publisher.send(*["pub last - " + body] * 20)
    publisher.expect(*["sent 1"] * 20)
    server.terminate()
    publisher.expect("bye shutting_down")
    listener.expect(*["msg - last - " + body] * 20, "bye shutting_down")
    listener.expect_end()
    assert server.wait(20) == 0


# Sends these lines and shuts its sending side, as a line client on a pipe does.
def pipe(*lines, has_small_window=False):
    client = Client(has_small_window=has_small_window)
    client.send(*lines)
    client.socket.shutdown(socket.SHUT_WR)
    return client


def the_most_piped_questions_get_their_answers():
    worker, numbers = Client("sub q"), range(1, 10_001)
    asker = pipe(*["ask 5000 q -"] * len(numbers))
    asker.expect(*(f"asked {n} 1" for n in numbers))
    worker.expect(*(f"question {n} - q -" for n in numbers))
    replies = [f"{n} " + "a" * (MAX_BODY if n <= 8 else 1) for n in numbers]
    worker.do(*("reply " + each for each in replies))
    asker.expect(*("answer " + each for each in replies), *(f"closed {n} 1" for n in numbers))
    asker.expect_end()


# The bus finds out from a write, which may be a new one or one that was waiting.
def a_dead_asker_loses_its_questions():
    for first_reply in ["small", "l" * MAX_BODY]:
        with new_server():
            worker = Client("sub q")
            asker = pipe(*["ask 60000 q -"] * 100, has_small_window=True)
            worker.expect(*(f"question {n + 1} - q -" for n in range(100)))
            worker.do("reply 1 " + first_reply)
            asker.lines.close()
            asker.socket.close()
            for n in range(2, 100):
                time.sleep(0.02)
                worker.send(f"reply {n}")
                if worker.read() != "ok":
                    break
            worker.send("reply 100")
            worker.expect("error question_closed")


def a_shutdown_does_not_wait_for_a_piped_question():
    with new_server() as server:
        worker = Client("sub q")
        asker = pipe("ask 60000 q -")
        asker.expect("asked 1 1")
        time.sleep(0.2)
        server.terminate()
        worker.expect("question 1 - q -", "bye shutting_down")
        asker.expect("bye shutting_down")
        asker.expect_end()
        assert server.wait(4) == 0


# In each of the next checks, slow clients stay under their own limits, but would fill the memory
# together.


def expect_service(healthy):
    healthy.send("pub good - hi")
    healthy.expect("msg - good - hi", "sent 1")


def slow_clients_are_cut_off_before_a_healthy_one_is_refused():
    slow = [Client(f"sub slow.{n}", has_small_window=True) for n in range(3)]
    healthy, publisher = Client("sub good"), Client()
    body, copies = "s" * 1000, [0] * len(slow)
    for start in range(0, 25_000, 100):
        for n in range(len(slow)):
            publisher.send(*(f"pub slow.{n} {start + at} {body}" for at in range(100)))
            responses = [publisher.read() for _ in range(100)]
            assert set(responses) <= {"sent 0", "sent 1"}, set(responses)
            copies[n] += responses.count("sent 1")
        expect_service(healthy)

    # Each gets its messages with no gap, until it has them all or is told that it was cut off.
    assert min(copies) < 25_000
    for n, client in enumerate(slow):
        client.send("ping")
        lines = []
        while (line := client.read()).startswith("msg"):
            lines.append(line)
        assert lines == [f"msg - slow.{n} {at} {body}" for at in range(len(lines))]
        assert (line, len(lines)) == ("pong", 25_000) or line == "bye too_slow"


# Their outboxes all grow at the same message, and no memory is freed until the last one has gone.
def many_slow_clients_that_share_a_backlog_are_cut_off():
    slow = [Client(f"sub slow.{n % 8}", has_small_window=True) for n in range(400)]
    healthy, publisher = Client("sub good"), Client()
    for _ in range(1000):
        publisher.send(*(f"pub slow.{n % 8} - " + "s" * 1000 for n in range(100)))
        copies = [int(publisher.read().removeprefix("sent ")) for _ in range(100)]
        expect_service(healthy)
    assert sum(copies[-8:]) < len(slow)


# These have nothing queued. The memory is in the one message that each is being sent.
def clients_stuck_in_a_large_message_are_reset():
    stuck = [Client(f"sub stuck.{n}", has_small_window=True) for n in range(150)]
    healthy, publisher = Client("sub good"), Client()
    for n in range(len(stuck)):
        publisher.send(f"pub stuck.{n} - " + "s" * MAX_BODY)
        publisher.expect("sent 1")
        expect_service(healthy)

    whole = 0
    for n, client in enumerate(stuck):
        with contextlib.suppress(ConnectionResetError):
            client.expect(f"msg - stuck.{n} - " + "s" * MAX_BODY)
            whole += 1
    assert 20 <= whole < len(stuck), whole


def clients_that_leave_their_responses_unread_are_cut_off():
    healthy = Client("sub good")
    deaf = [Client(has_small_window=True) for _ in range(8)]
    for _ in range(40):
        for client in deaf:
            client.send(*["ping"] * 10_000)
        time.sleep(0.05)  # They get no response to wait for.
        expect_service(healthy)


# There isn't the memory to remove all of these clients' patterns in one change.
def large_clients_that_become_too_slow_together_are_all_dismissed():
    slow = [Client("sub all", has_small_window=True) for _ in range(15)]
    for at, client in enumerate(slow):
        names = [f"{at:02}-{n:04}" + ".wwwwwww" * 31 for n in range(9_999)]
        client.do(*(f"join {name} {name}" for name in names))

    publisher = Client()
    for response in ["sent 15"] * 33 + ["sent 0"]:
        publisher.send("pub all - " + "a" * MAX_BODY)
        publisher.expect(response)


def main():
    with new_server() as server:
        for check in [
            many_clients_answer_the_largest_question,
            a_deadline_passes_in_real_time,
            workers_share_a_flood_while_an_auditor_watches,
            a_worker_with_a_backlog_can_still_send,
            a_slow_client_gets_every_copy_that_was_counted_and_then_a_goodbye,
            the_quotas_can_be_filled_and_are_freed,
            a_client_that_stops_sending_still_gets_its_responses,
            commands_that_arrived_are_run_even_if_the_client_has_gone,
            a_publisher_that_reads_to_the_end_loses_nothing,
            a_full_bus_refuses_work_until_clients_leave,
        ]:
            run(check)
        a_shutdown_sends_what_was_accepted(server)

    run(a_dead_asker_loses_its_questions)
    run(a_shutdown_does_not_wait_for_a_piped_question)

    for check in [
        the_most_piped_questions_get_their_answers,
        slow_clients_are_cut_off_before_a_healthy_one_is_refused,
        many_slow_clients_that_share_a_backlog_are_cut_off,
        clients_stuck_in_a_large_message_are_reset,
        clients_that_leave_their_responses_unread_are_cut_off,
    ]:
        with new_server():
            run(check)

    with new_server(memory="576M"):
        run(large_clients_that_become_too_slow_together_are_all_dismissed)


main()
