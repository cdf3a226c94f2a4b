"""Starts the built server and talks to it, for the scripts in test/ and slow/."""
import os
import socket
import subprocess
import time
from concurrent.futures import ThreadPoolExecutor
from contextlib import contextmanager
from dataclasses import dataclass


@contextmanager
def running_server(data="data", memory=None, program=None, port=None):
    """`stet test --scripts` supplies the program and the port. Port 0 takes any that's free."""
    program = program or os.environ["PROGRAM"]
    port = os.environ["PORT"] if port is None else port
    command = [program, "--listen", f"127.0.0.1:{port}", "--data", data]
    env = {**os.environ, "STET_MEMORY": memory} if memory else None
    with subprocess.Popen(command, stdout=subprocess.PIPE, text=True, env=env) as process:
        try:
            announcement = process.stdout.readline()
            assert announcement.startswith("listening on")
            yield Server(process, int(announcement.split(":")[-1]))
        finally:
            process.kill()


@dataclass
class Server:
    process: subprocess.Popen
    port: int

    def connect(self):
        return Client(self.port)

    def ask_all(self, requests):
        """Sends many commands at once, so that they share their syncs. Returns the replies in order."""

        def ask_batch(first):
            client, batch = self.connect(), requests[first : first + 200]
            client.send(*batch)
            return [client.read_reply().expect_ok(request) for request in batch]

        with ThreadPoolExecutor(50) as pool:
            batches = pool.map(ask_batch, range(0, len(requests), 200))
            return [reply for batch in batches for reply in batch]

    def report_on_all(self, family, cases, outcome):
        """Takes that many cases, reports the same outcome for each, and returns the attempts' ids."""
        attempts = [job.words[0] for job in self.ask_all([f"NEXT w {family}"] * cases)]
        replies = self.ask_all([f"REPORT {attempt} {outcome}" for attempt in attempts])
        assert replies == [Reply([], None, [])] * cases
        return attempts


@dataclass
class Reply:
    rows: list  # the words of each row
    error: str  # the code after ERR, or None after OK
    words: list  # what follows the OK or the code

    def expect_ok(self, request):
        assert self.error is None, (request[:100], self.error, self.words)
        return self

    def says_memory_is_full(self):
        return self.error == "down" and "memory" in self.words


class Client:
    def __init__(self, port):
        connection = socket.create_connection(("127.0.0.1", port), timeout=120)
        self.stream = connection.makefile("rw", encoding="utf-8")

    def send(self, *requests):
        self.stream.write("".join(request + "\n" for request in requests))
        self.stream.flush()

    def read_reply(self):
        rows = []
        while words := self.stream.readline().split():
            if words[0] == "OK":
                return Reply(rows, None, words[1:])
            if words[0] == "ERR":
                return Reply(rows, words[1], words[2:])
            rows.append(words)
        raise AssertionError("the reply was cut off")

    def try_asking(self, request):
        """Returns the reply, which may be an ERR. Prints how long a slow one took."""
        started = time.monotonic()
        self.send(request)
        reply = self.read_reply()
        if (elapsed := time.monotonic() - started) > 0.2:
            print(f"{request[:30]}: {elapsed:.1f} s")
        return reply

    def ask(self, request):
        """Returns the reply, which has to be an OK."""
        return self.try_asking(request).expect_ok(request)


def values_of(point):
    """Reads words such as ["n=4", "p=3"]."""
    return [int(word.split("=")[1]) for word in point]
