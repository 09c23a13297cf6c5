# What the scripts share. They're given the program's path in PROGRAM, and a free port in PORT.
import contextlib
import os
import socket
import subprocess
import time

PORT = int(os.environ["PORT"])
MAX_BODY = 1 << 20


class Client:
    def __init__(self, *commands, has_small_window=False):
        self.socket = socket.socket()
        self.socket.settimeout(30)
        if has_small_window:  # Then less of its backlog fits in the system's buffers.
            self.socket.setsockopt(socket.SOL_SOCKET, socket.SO_RCVBUF, 4096)
            self.socket.setsockopt(socket.IPPROTO_TCP, socket.TCP_MAXSEG, 1024)
        self.socket.connect(("127.0.0.1", PORT))
        self.lines = self.socket.makefile("rb")
        self.do(*commands)

    # Runs commands that have to succeed, a few at a time. If thousands of short responses overflow
    # a small window, the client's system drops packets, and TCP can stall in both directions.
    def do(self, *commands):
        for start in range(0, len(commands), 100):
            some = commands[start : start + 100]
            self.send(*some)
            self.expect(*["ok"] * len(some))

    def send(self, *lines):
        self.socket.sendall("".join(line + "\n" for line in lines).encode())

    def read(self):
        line = self.lines.readline()
        assert line.endswith(b"\n"), "the connection ended"
        return line[:-1].decode()

    def expect(self, *lines):
        for wanted in lines:
            line = self.read()
            assert line == wanted, f"got {line[:80]!r}, and not {wanted[:80]!r}"

    def expect_end(self):
        assert self.lines.read() == b""


@contextlib.contextmanager
def new_server(memory="128M"):
    command = [os.environ["PROGRAM"], "--listen", f"127.0.0.1:{PORT}"]
    server = subprocess.Popen(command, stdout=subprocess.PIPE, env={**os.environ, "STET_MEMORY": memory})
    try:
        assert server.stdout.readline().startswith(b"listening on")
        yield server
    finally:
        server.kill()
        server.wait()


# Each number puts the stars in different places.
def starry(number, word_count=32):
    return ".".join("*" if number >> at & 1 else "z" for at in range(word_count - 1)) + ".z"


# Returns the set of responses.
def publish(publisher, jobs, at_once=500):
    jobs, responses = list(jobs), set()
    for start in range(0, len(jobs), at_once):
        some = jobs[start : start + at_once]
        publisher.send(*("pub " + job for job in some))
        responses.update(publisher.read() for _ in some)
    return responses


def status(client, group="w"):
    client.send(f"status {group}")
    return client.read()


def run(check):
    start = time.monotonic()
    check()
    print(f"{check.__name__}: {time.monotonic() - start:.1f} s")
