"""Starts the built server and talks to it, for the scripts beside this file."""
import os
import socket
import subprocess
import time
from concurrent.futures import ThreadPoolExecutor
from contextlib import contextmanager

PORT = int(os.environ["PORT"])


@contextmanager
def running_server(data="data", memory=None):
    command = [os.environ["PROGRAM"], "--listen", f"127.0.0.1:{PORT}", "--data", data]
    env = {**os.environ, "STET_MEMORY": memory} if memory else None
    with subprocess.Popen(command, stdout=subprocess.PIPE, env=env) as server:
        try:
            assert server.stdout.readline().startswith(b"listening on")
            yield server
        finally:
            server.kill()


class Client:
    def __init__(self):
        connection = socket.create_connection(("127.0.0.1", PORT), timeout=120)
        self.stream = connection.makefile("rw", encoding="utf-8")

    def send(self, *requests):
        self.stream.write("".join(request + "\n" for request in requests))
        self.stream.flush()

    def read_line(self):
        return self.stream.readline().rstrip()

    def reply_to(self, request):
        """Returns the reply's last line, which has to come."""
        self.send(request)
        while not (line := self.read_line()).startswith(("OK", "ERR")):
            assert line, request
        return line

    def refusal(self, request):
        """Returns the code after the reply's ERR."""
        self.send(request)
        status, code, *_ = self.stream.readline().split()
        assert status == "ERR", request
        return code

    def ask(self, request):
        """Returns the rows of the reply, and the words after its OK."""
        started = time.monotonic()
        self.send(request)
        rows = []
        while not (line := self.stream.readline()).startswith("OK"):
            assert line and not line.startswith("ERR"), (request, line)
            rows.append(line.split())
        if (elapsed := time.monotonic() - started) > 0.2:
            print(f"{request[:30]}: {elapsed:.1f} s")
        return rows, line.split()[1:]


def send_all(requests):
    """Sends many commands at once, so that they share their syncs. Returns their replies in order."""

    def send_batch(first):
        client, batch = Client(), requests[first : first + 200]
        client.send(*batch)
        return [client.read_line() for _ in batch]

    with ThreadPoolExecutor(50) as pool:
        batches = pool.map(send_batch, range(0, len(requests), 200))
        return [reply for batch in batches for reply in batch]


def report_on_all(family, cases, outcome):
    """Takes that many cases, reports the same outcome for each, and returns the attempts' ids."""
    attempts = [reply.split()[1] for reply in send_all([f"NEXT w {family}"] * cases)]
    assert set(send_all([f"REPORT {attempt} {outcome}" for attempt in attempts])) == {"OK"}
    return attempts
