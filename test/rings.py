# Workers that publish jobs for each other.
import selectors
import time
from concurrent.futures import ThreadPoolExecutor

from flood import one_core
from harness import Client, new_server, publish

READ, WRITE = selectors.EVENT_READ, selectors.EVENT_WRITE


# After each read it sends, in one write, `lines` and an ack for each job that it read.
class Worker:
    def __init__(self, group, *lines, limit=100):
        self.client = Client(f"{'join' if limit is None else f'work {limit}'} {group} {group}")
        self.reaction = "".join(line + "\n" for line in [*lines, f"ack {group}"]).encode()
        self.jobs, self.partial, self.unsent = 0, b"", bytearray()

    def read(self):
        received = self.client.socket.recv(1 << 18)
        whole, _, self.partial = (self.partial + received).rpartition(b"\n")
        assert received and b"bye" not in whole and b"error" not in whole, f"{whole[-40:]} after {self.jobs} jobs"
        count = whole.count(b"msg ") + whole.count(b"question ")
        self.jobs += count
        self.unsent += self.reaction * count

    def write(self):
        del self.unsent[: self.client.socket.send(self.unsent)]


def work_until(workers, is_done):
    with selectors.DefaultSelector() as selector:
        for worker in workers:
            worker.client.socket.settimeout(0)
            selector.register(worker.client.socket, READ | WRITE, worker)
        while not is_done():
            for key, events in selector.select(0.01):
                worker = key.data
                if events & READ:
                    worker.read()
                try:
                    worker.write()
                except BlockingIOError:
                    pass
                selector.modify(key.fileobj, READ | WRITE if worker.unsent else READ, worker)


# Returns how many jobs they do.
def work_for(workers, seconds):
    before, end = sum(worker.jobs for worker in workers), time.monotonic() + seconds
    work_until(workers, lambda: time.monotonic() > end)
    return sum(worker.jobs for worker in workers) - before


# Each group feeds the next, and starts with `job_count` jobs. Returns how many they do in two
# seconds. After that each worker has to get another, and an outsider has to get 1,000 more jobs in
# within two seconds.
def jobs_done_by_ring(group_count, size, job_count, limit=100, body="x"):
    groups = [f"g{n}" for n in range(group_count)]
    with ThreadPoolExecutor() as pool, new_server("2G"):
        pairs = zip(groups, groups[1:] + groups[:1])
        workers = [Worker(own, f"pub {fed} - {body}", limit=limit) for own, fed in pairs for _ in range(size)]
        outsider = Client()
        assert publish(outsider, [f"{group} - {body}" for group in groups] * job_count) == {"sent 1"}
        done = work_for(workers, 2)

        counts, end = [(worker, worker.jobs) for worker in workers], time.monotonic() + 5
        work_until(workers, lambda: all(each.jobs > jobs for each, jobs in counts) or time.monotonic() > end)
        assert all(each.jobs > jobs for each, jobs in counts), "a worker stalled"

        responses, end = pool.submit(publish, outsider, [f"g0 - {body}"] * 1000), time.monotonic() + 2
        work_until(workers, lambda: responses.done() or time.monotonic() > end)
        assert responses.done() and responses.result() == {"sent 1"}, "the outsider was held up"
        return done


# Eight workers turn each of their jobs into ten large ones for a ninth, until it has had three times
# what may wait for it. They start with `backlog` jobs. For each of its own, it sends `lines`.
def expect_worker_to_outlast_workers(backlog, *lines, limit=200):
    print(f"a backlog of {backlog}, limit {limit}, {lines}")
    with one_core(max), new_server("1G"):
        feeders = [Worker("first", *["pub second - " + "j" * 1000] * 10) for _ in range(8)]
        worker, last = Worker("second", *lines, limit=limit), Worker("third")
        assert publish(Client(), ["first -"] * backlog) == {"sent 1"}
        end = time.monotonic() + 60
        work_until([*feeders, worker, last], lambda: worker.jobs >= 100_000 or time.monotonic() > end)
        assert worker.jobs >= 100_000, f"it only got {worker.jobs}"
