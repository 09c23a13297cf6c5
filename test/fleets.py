# Times other clients' commands while something else keeps the bus busy.
import contextlib
import socket
import struct
import threading
import time
from concurrent.futures import ThreadPoolExecutor

from harness import Client, new_server, publish, status


def expect_soon(client, line, *responses):
    start = time.monotonic()
    client.send(line)
    client.expect(*responses)
    assert time.monotonic() - start < 2, f"{line} took {time.monotonic() - start:.0f} s"


def await_status(client, wanted, group="w"):
    deadline = time.monotonic() + 120
    while True:
        start = time.monotonic()
        seen = status(client, group)
        assert time.monotonic() - start < 2, f"status took {time.monotonic() - start:.0f} s"
        if seen == wanted:
            return
        assert start < deadline, f"it's still {seen}"


# Meanwhile a new client keeps coming to a group with a backlog of its own, and working there.
@contextlib.contextmanager
def bystander():
    def visit():
        while not is_over.wait(0.05):
            client = Client()
            expect_soon(client, "work 0 other other", "ok")
            expect_soon(client, "join solo solo", "ok")
            expect_soon(client, "pub solo -", "msg solo solo -", "sent 1")
            expect_soon(client, "ack solo", "ok")
            expect_soon(client, "leave other", "ok")
            expect_soon(client, "leave solo", "ok")

    is_over, keeper = threading.Event(), Client("work 0 other other")
    assert publish(keeper, (f"other {n}" for n in range(2000))) == {"sent 1"}
    with ThreadPoolExecutor() as pool:
        visits = pool.submit(visit)
        try:
            yield
        finally:
            is_over.set()
        visits.result()


def close(client):
    client.lines.close()
    client.socket.close()


def reset(client):
    client.socket.setsockopt(socket.SOL_SOCKET, socket.SO_LINGER, struct.pack("ii", 1, 0))
    close(client)


WAYS_TO_GO = {
    "close": lambda client, _: close(client),
    "reset": lambda client, _: reset(client),
    "bad line": lambda client, _: client.send("goodbye"),
    "leave": lambda client, groups: client.send(*(f"leave {group}" for group in groups)),
}


# A paused fleet comes to groups that are full of jobs, and all but one worker go again. That one
# then has to get every job, in order.
def expect_fleet_to_freeze_nobody(worker_count, way, job_count, key_count, group_count=1):
    print(f"{worker_count} workers, {way}, {job_count} jobs, {key_count} keys, {group_count} groups")
    groups, jobs = [f"g{n}" for n in range(group_count)], [f"j {n % key_count:x} {n}" for n in range(job_count)]
    with new_server("2G"):
        publisher, stayer = Client(), Client(*(f"work 0 {group} j" for group in groups))
        assert publish(publisher, jobs) == {f"sent {group_count}"}
        workers = [Client() for _ in range(worker_count)]
        with bystander():
            for worker in workers:
                worker.send(*(f"work 0 {group} j" for group in groups))
            for group in groups:
                await_status(publisher, f"group {worker_count + 1} 0 {job_count}", group)

            for worker in workers:
                WAYS_TO_GO[way](worker, groups)
            for group in groups:
                await_status(publisher, f"group 1 0 {job_count}", group)

        stayer.send(f"work 1000000 {groups[-1]} j")
        stayer.expect(*(f"msg {groups[-1]} {job}" for job in jobs), "ok")


# Each asker has 10,000 questions waiting among jobs, and they all end at about the same time. The
# jobs then have to be all that's left.
def expect_questions_to_freeze_nobody(asker_count, way, worker_count, group_count=1):
    print(f"{asker_count} askers, {way}, {worker_count} workers, {group_count} groups")
    groups = [f"g{n}" for n in range(group_count)]
    with new_server("2G"):
        _workers = [Client(*(f"work 0 {group} j" for group in groups)) for _ in range(worker_count)]
        publisher, askers = Client(), [Client("sub big") for _ in range(asker_count)]
        start, due = time.monotonic(), None
        for batch in range(20):
            assert publish(publisher, (f"j a{batch}.{n}" for n in range(500))) == {f"sent {group_count}"}
            for at, asker in enumerate(askers):
                ms = 600_000
                if way in ["deadline", "unread"]:  # The first batch shows how long they'll all take.
                    due = due or start + 2 + (time.monotonic() - start) * 30 * (asker_count + 1)
                    ms = max(round((due - time.monotonic()) * 1000), 1)
                asker.send(*(f"ask {ms} j q{at}.{batch}.{n}" for n in range(500)))
                for _ in range(500):
                    while not (line := asker.read()).startswith("asked"):
                        assert line.startswith("closed"), line

        if way == "unread":
            publish(publisher, ["big - " + "b" * 1_000_000] * 20)

        with bystander():
            if way in WAYS_TO_GO:
                for asker in askers:
                    WAYS_TO_GO[way](asker, [])
            for group in groups:
                await_status(publisher, f"group {worker_count} 0 10000", group)


# What may make a client costly to take off, given its place in the fleet.
LOADS = {
    "patterns": lambda at: [f"sub device.{at}.{n}" for n in range(2000)],
    "own groups": lambda at: [f"join own.{at}.{n} own.{at}.{n}" for n in range(1000)],
    "shared groups": lambda at: [f"join shared.{n} shared.{n}" for n in range(1000)],
    "few groups": lambda at: [f"join own.{at}.{n} own.{at}.{n}" for n in range(240)],
    "short backlogs": lambda at: [f"work 0 short.{n} short" for n in range(200)],
    "questions": lambda at: [f"ask 600000 unanswered - {n}" for n in range(2000)],
}


# A fleet goes, with that load besides its group and its lone subscription. From then on nothing may
# count it as a hearer or a member, and the worker that stays has to get every job.
def expect_fleet_to_be_handed_nothing(worker_count, load, way):
    print(f"{worker_count} workers, {load}, {way}")
    jobs = [f"jobs {'-' if n % 2 else n} {n}" for n in range(1000)]
    with new_server("2G"):
        stayer, publisher = Client("join w jobs"), Client()
        _paused = Client("work 0 unanswered unanswered")
        workers = [Client("join w jobs", "sub health", "work 0 paused health") for _ in range(worker_count)]
        for at, worker in enumerate(workers):
            lines = LOADS[load](at)
            worker.send(*lines)
            assert all(worker.read().startswith(("ok", "asked")) for _ in lines)
        publish(publisher, [f"short {n}" for n in range(100)] + ["health -"])
        for worker in workers:
            worker.expect("msg - health -")

        for worker in workers:
            if way == "shut":
                worker.socket.shutdown(socket.SHUT_WR)
            else:
                WAYS_TO_GO[way](worker, [])
        time.sleep(0.05)
        for subject in ["health", "short", "shared.999", f"own.{worker_count - 1}.999"]:
            expect_soon(publisher, f"ask 1000 {subject} -", "unheard")
        expect_soon(publisher, "status w", "group 1 0 0")
        assert publish(publisher, jobs) == {"sent 1"}
        stayer.send("ping")
        stayer.expect(*(f"msg w {job}" for job in jobs), "pong")
        for worker in workers:
            if way in ["shut", "bad line"]:
                assert worker.lines.read() == (b"" if way == "shut" else b"bye bad_command\n")
