# Workers that publish jobs for each other.
import selectors
import time

from harness import Client

READ, WRITE = selectors.EVENT_READ, selectors.EVENT_WRITE


# After each read it sends, in one write, `lines` and an ack for each job that it read.
class Worker:
    def __init__(self, group, *lines, limit=100):
        self.client = Client(f"{'join' if limit is None else f'work {limit}'} {group} {group}")
        self.reaction = "".join(line + "\n" for line in [*lines, f"ack {group}"]).encode()
        self.jobs, self.partial, self.unsent = 0, b"", bytearray()

    def read(self):
        received = self.client.socket.recv(1 << 18)
        whole, _, self.partial = (self.partial + received).rpartition(b"\n")
        assert received and b"bye" not in whole and b"error" not in whole, f"{whole[-40:]} after {self.jobs} jobs"
        count = whole.count(b"msg ") + whole.count(b"question ")
        self.jobs += count
        self.unsent += self.reaction * count

    def write(self):
        del self.unsent[: self.client.socket.send(self.unsent)]


def work_until(workers, is_done):
    with selectors.DefaultSelector() as selector:
        for worker in workers:
            worker.client.socket.settimeout(0)
            selector.register(worker.client.socket, READ | WRITE, worker)
        while not is_done():
            for key, events in selector.select(0.01):
                worker = key.data
                if events & READ:
                    worker.read()
                try:
                    worker.write()
                except BlockingIOError:
                    pass
                selector.modify(key.fileobj, READ | WRITE if worker.unsent else READ, worker)


# Returns how many jobs they do.
def work_for(workers, seconds):
    before, end = sum(worker.jobs for worker in workers), time.monotonic() + seconds
    work_until(workers, lambda: time.monotonic() > end)
    return sum(worker.jobs for worker in workers) - before
