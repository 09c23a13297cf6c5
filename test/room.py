#!/usr/bin/env python3
# Checks that subscriptions and open questions leave room for messages in the built server's memory.
import itertools
import time

from harness import MAX_BODY, Client, new_server, run, starry

FULL = "error out_of_memory"


# Each of `hearers` reads a line for each question that's accepted.
def responses_to(client, commands, hearers=()):
    responses = []
    for start in range(0, len(commands), 500):
        some = commands[start : start + 500]
        client.send(*some)
        for _ in some:
            responses.append(client.read())
            if responses[-1].startswith("asked"):
                assert all(each.read().startswith("question") for each in hearers)
    return responses


# Adds clients until one is refused, and then one more. Keep the result, or they disconnect.
def fill(command_for, hearers=(), per_client=10_000):
    clients, numbers, refused = [], itertools.count(), 0
    while refused < 2:
        assert len(clients) < 200, "the bus never filled"
        clients.append(Client())
        commands = [command_for(next(numbers)) for _ in range(per_client)]
        responses = responses_to(clients[-1], commands, hearers)
        assert all(each in ["ok", FULL] or each.startswith("asked") for each in responses)
        refused += FULL in responses
    return clients


def longest(text):
    return str(text).ljust(255, "w")


def short_group(n):
    return f"join g{n} device.{n}"


def long_pattern(n):
    return f"sub {longest(n)}"


def costliest_group(n):
    return f"join {longest(n)} {longest(starry(n))}"


def a_bus_full_of_subscriptions_still_serves():
    for command_for in [short_group, long_pattern]:
        with new_server():
            worker, auditor, publisher = Client("join w jobs"), Client("sub jobs"), Client()
            assert responses_to(publisher, ["ask 600000 jobs -"], [worker, auditor]) == ["asked 1 2"]
            _others = fill(command_for)
            publisher.send("pub jobs - hi")
            publisher.expect("sent 2")
            worker.expect("msg w jobs - hi")
            auditor.expect("msg - jobs - hi")
            worker.do("reply 1 done", "join w jobs")
            auditor.do("sub jobs")
            publisher.send("ask 600000 jobs -")
            publisher.expect("answer 1 done", "asked 2 2")


# Whatever `fill_up` makes clients hold, there's then room for 1,000 questions. Once questions have
# filled the bus too, there's room for a backlog and the largest message and reply.
def expect_room_after(fill_up, memory="128M", body_size=MAX_BODY):
    with new_server(memory):
        hearer, publisher = Client("sub q"), Client()
        slow = Client("join w jobs", has_small_window=True)
        others = fill_up()
        asked = responses_to(publisher, ["ask 600000 q - hi"] * 1000, [hearer])
        assert asked == [f"asked {n + 1} 1" for n in range(1000)], asked[-1]
        others += fill(lambda _: "ask 600000 q - hi", [hearer])
        expect_room_for_messages(publisher, hearer, slow, body_size)
        for client in others:
            client.send("ping")
            client.expect("pong")


# The publisher's question 1 has to be open. `slow` falls 4 MiB behind, and nobody is cut off.
def expect_room_for_messages(publisher, hearer, slow, body_size=MAX_BODY):
    job, count = "jobs - " + "j" * body_size, round((4 << 20) / (64 + body_size))
    assert set(responses_to(publisher, ["pub " + job] * count)) == {"sent 1"}
    newcomer = Client()
    assert set(responses_to(newcomer, [f"sub new.{n}" for n in range(1000)])) <= {"ok", FULL}

    largest = "x" * MAX_BODY
    publisher.send("pub q - " + largest, "ask 100 nobody -")
    publisher.expect("sent 1", "unheard")
    hearer.expect("msg - q - " + largest)
    hearer.do("reply 1 " + largest, "sub q")
    publisher.expect("answer 1 " + largest)
    slow.expect(*["msg w " + job] * count)
    slow.do("join w jobs")


def every_kind_of_subscription_leaves_room():
    def large_group(n):
        return f"join {longest(n)} " + " ".join(starry(n * 10_000 + at) for at in range(10_000))

    for command_for, per_client in [
        (short_group, 10_000),
        (long_pattern, 10_000),
        (costliest_group, 10_000),
        (large_group, 1),
        (lambda n: f"sub {n}", 10_000),
        (lambda n: f"sub {starry(n)}", 1025),
        (lambda n: f"sub {starry(n // 9)}{n}", 10_000),
        (lambda n: f"join {longest(n)} shared", 10_000),
        (lambda n: long_pattern(n % 8193), 8193),
        (lambda n: short_group(n % 8193), 8193),
    ]:
        expect_room_after(lambda: fill(command_for, per_client=per_client))


# Each client gives up all of its patterns but one, which keeps their tables from being freed.
def leave_gaps(client_count):
    clients = []
    for at in range(client_count):
        patterns = [f"{starry(at, word_count=7)}{n}" for n in range(8193)]
        clients.append(Client(*(f"sub {each}" for each in patterns)))
        clients[-1].do(*(f"unsub {each}" for each in patterns[1:]))
    return clients


# Two clients' groups share pages of memory, so little is freed when one of them goes.
def leave_half_empty_pages():
    stays, goes = Client(), Client()
    for n in range(0, 20_000, 2):
        stays.do(costliest_group(n))
        goes.do(costliest_group(n + 1))
    goes.send("goodbye")
    goes.expect("bye bad_command")
    return [stays]


# With some of these counts, the tables of groups are due to double just as memory runs short.
def memory_that_is_given_up_but_not_freed_leaves_room():
    expect_room_after(lambda: leave_half_empty_pages() + fill(short_group))
    for client_count in [6, 8, 10, 12, 14]:
        expect_room_after(lambda: leave_gaps(client_count) + fill(short_group), body_size=10)


# The backlog is shared, so it seems to account for the memory that the gaps really hold.
def a_backlog_does_not_hide_memory_that_was_not_freed():
    def fill_up():
        clients = leave_gaps(12)
        slow = [Client("sub news", has_small_window=True) for _ in range(20)]
        assert responses_to(Client(), ["pub news - " + "n" * MAX_BODY]) == [f"sent {len(slow)}"]
        return clients + fill(long_pattern)

    expect_room_after(fill_up)


def there_is_room_for_a_backlog_of_any_messages():
    for body_size in [10, 1025, 66_000]:
        expect_room_after(lambda: fill(costliest_group), body_size=body_size)


def there_is_room_for_copies_that_wait_in_a_group():
    for body_size in [1, 1025, MAX_BODY]:
        with new_server():
            hearer, worker, publisher = Client("sub q"), Client("work 0 w jobs"), Client()
            _others = fill(costliest_group) + fill(lambda _: "ask 600000 q - hi", [hearer])
            job, count = "jobs - " + "j" * body_size, round((4 << 20) / (64 + body_size))
            assert set(responses_to(publisher, ["pub " + job] * count)) == {"sent 1"}
            assert responses_to(publisher, ["pub jobs - " + "x" * MAX_BODY]) == ["sent 1"]
            assert responses_to(publisher, ["work 1 w jobs"]) == [FULL]
            worker.send("status w", f"work {count} w jobs")
            worker.expect(f"group 1 0 {count + 1}", *["msg w " + job] * count, "ok")


def there_is_room_for_a_copy_to_wait_in_every_group():
    with new_server():
        hearer, publisher = Client("sub q"), Client()
        workers = fill(lambda n: f"work 0 g{n} device.{n}")
        responses = responses_to(publisher, [f"pub device.{n} - on" for n in range(40_000)])
        assert responses.count("sent 1") > 37_000
        assert responses_to(publisher, ["pub q - " + "x" * MAX_BODY]) == ["sent 1"]
        hearer.expect("msg - q - " + "x" * MAX_BODY)
        assert {responses_to(worker, ["ping"])[0] for worker in workers} == {"pong"}


def questions_that_have_waited_leave_room():
    for group_count in [1, 5]:
        with new_server():
            hearer, publisher = Client("sub q"), Client()
            slow = Client("join w jobs", has_small_window=True)
            assert responses_to(publisher, ["ask 600000 q -"], [hearer]) == ["asked 1 1"]
            names = [longest(n) for n in range(group_count)]
            worker, askers, responses = Client(*(f"work 0 {name} all" for name in names)), [], []
            while FULL not in responses:
                askers.append(Client())
                responses = responses_to(askers[-1], ["ask 600000 all -"] * 1000)
                for name in names:
                    worker.send(f"work 1000000 {name} all")
                    assert len(list(iter(worker.read, "ok"))) == 1000 - responses.count(FULL)
                    worker.do(f"work 0 {name} all")
            expect_room_for_messages(publisher, hearer, slow)


def questions_leave_room_however_many_hear_them():
    for hearer_count in [1, 33]:
        with new_server():
            hearer, publisher = Client("sub q"), Client()
            slow = Client("join w jobs", has_small_window=True)
            assert responses_to(publisher, ["ask 600000 q -"], [hearer]) == ["asked 1 1"]
            crowd = [Client("sub all") for _ in range(hearer_count)]
            _others = fill(lambda _: "ask 600000 all -", crowd)
            assert responses_to(Client(), ["sub new", "join new new"]) == [FULL, FULL]
            expect_room_for_messages(publisher, hearer, slow)


# These share their backlog, so it takes far less memory than they're owed.
def filling_the_bus_beside_a_backlog_cuts_nobody_off():
    with new_server():
        slow = [Client("sub news", has_small_window=True) for _ in range(10)]
        publisher, news = Client(), "news - " + "n" * MAX_BODY
        assert responses_to(publisher, ["pub " + news] * 4) == ["sent 10"] * 4
        _others = fill(costliest_group)
        assert responses_to(publisher, ["pub " + news]) == ["sent 10"]
        for client in slow:
            client.expect(*["msg - " + news] * 5)
            client.do("sub news")


# This backlog fits, but it's more than would be spared if a command needed its memory.
def commands_that_keep_nothing_cut_nobody_off():
    with new_server():
        hearer, publisher = Client("sub q"), Client()
        slow = Client("join w jobs", has_small_window=True)
        hoarders = make_costliest_groups(2)
        assert responses_to(publisher, ["ask 600000 q -"] * 1000, [hearer])[-1] == "asked 1000 1"
        job = "jobs - " + "j" * MAX_BODY
        assert responses_to(publisher, ["pub " + job] * 12) == ["sent 1"] * 12

        hearer.send("ask 100 nobody -", "sub q", "join w other")
        hearer.expect("unheard", "ok", "error patterns_differ")
        hearer.send("join large " + " ".join(longest(n) for n in range(2000)))
        hearer.expect(FULL)
        assert responses_to(hoarders[0], ["sub new", "join new new"]) == ["error over_quota"] * 2
        slow.expect(*["msg w " + job] * 12)
        slow.do("join w jobs")


def slow_clients_are_cut_off_before_a_subscription_is_refused():
    for hoarder_count in [0, 2]:
        with new_server():
            _hoarders = make_costliest_groups(hoarder_count)
            slow = [Client(f"sub slow.{n}") for n in range(6)]
            healthy, publisher, responses = Client(), Client(), set()
            commands = [f"pub slow.{n % len(slow)} - " + "s" * 1000 for n in range(600)]
            for n in range(250):
                responses.update(responses_to(publisher, commands))
                healthy.do(f"sub good.{n}")
            assert responses == {"sent 0", "sent 1"}, responses


def make_costliest_groups(client_count):
    return [
        Client(*(costliest_group(at * 10_000 + n) for n in range(10_000)))
        for at in range(client_count)
    ]


# Each of the clients that `fill` returned asks for its groups to be kept, and goes.
def abandon(clients, name_for, ms):
    for at, client in enumerate(clients):
        commands = [f"keep {ms} {name_for(at * 10_000 + n)}" for n in range(10_000)]
        assert set(responses_to(client, commands)) <= {"ok", "error not_a_member"}
    for client in clients:
        client.send("goodbye")
        client.expect("bye bad_command")


def groups_with_no_members_leave_room_and_can_be_taken_over():
    for command_for in [short_group, costliest_group]:
        with new_server():
            hearer, publisher = Client("sub q"), Client()
            slow = Client("join w jobs", has_small_window=True)
            assert responses_to(publisher, ["ask 600000 q -"], [hearer]) == ["asked 1 1"]
            abandon(fill(command_for), lambda n: command_for(n).split()[1], 60_000)
            _others = fill(long_pattern) + fill(lambda _: "ask 600000 q - hi", [hearer])
            _heirs = [Client(*(command_for(at * 10_000 + n) for n in range(10_000))) for at in range(2)]
            expect_room_for_messages(publisher, hearer, slow)


def groups_that_have_ended_give_their_room_back():
    with new_server():
        abandon(fill(costliest_group), longest, 1000)
        time.sleep(1)
        Client(*(long_pattern(n) for n in range(10_000)))


def more_memory_holds_more():
    expect_room_after(lambda: make_costliest_groups(5) + fill(short_group), memory="256M")


# With over 256 copies waiting, it comes in steps.
def a_worker_that_comes_in_steps_leaves_room_for_questions():
    with new_server():
        _worker, hearer, publisher = Client("work 0 w jobs"), Client("sub all"), Client()
        assert set(responses_to(publisher, ["pub jobs - x"] * 300)) == {"sent 1"}
        _askers = fill(lambda _: "ask 600000 all - x", [hearer])
        assert responses_to(Client(), ["work 0 w jobs", "status w"]) == [FULL, "group 1 0 300"]


def main():
    run(a_bus_full_of_subscriptions_still_serves)
    run(every_kind_of_subscription_leaves_room)
    run(memory_that_is_given_up_but_not_freed_leaves_room)
    run(a_backlog_does_not_hide_memory_that_was_not_freed)
    run(there_is_room_for_a_backlog_of_any_messages)
    run(there_is_room_for_copies_that_wait_in_a_group)
    run(there_is_room_for_a_copy_to_wait_in_every_group)
    run(questions_that_have_waited_leave_room)
    run(questions_leave_room_however_many_hear_them)
    run(filling_the_bus_beside_a_backlog_cuts_nobody_off)
    run(commands_that_keep_nothing_cut_nobody_off)
    run(slow_clients_are_cut_off_before_a_subscription_is_refused)
    run(groups_with_no_members_leave_room_and_can_be_taken_over)
    run(groups_that_have_ended_give_their_room_back)
    run(a_worker_that_comes_in_steps_leaves_room_for_questions)
    run(more_memory_holds_more)


main()
