"""Starts the built server and talks to it, for the scripts beside this file."""
import os
import socket
import subprocess
import time
from contextlib import contextmanager

PORT = int(os.environ["PORT"])


@contextmanager
def running_server(data="data"):
    command = [os.environ["PROGRAM"], "--listen", f"127.0.0.1:{PORT}", "--data", data]
    with subprocess.Popen(command, stdout=subprocess.PIPE) as server:
        try:
            assert server.stdout.readline().startswith(b"listening on")
            yield server
        finally:
            server.kill()


class Client:
    def __init__(self):
        connection = socket.create_connection(("127.0.0.1", PORT), timeout=120)
        self.stream = connection.makefile("rw", encoding="utf-8")

    def refusal(self, request):
        """Returns the code after the reply's ERR."""
        self.stream.write(request + "\n")
        self.stream.flush()
        status, code, *_ = self.stream.readline().split()
        assert status == "ERR", request
        return code

    def ask(self, request):
        """Returns the rows of the reply, and the words after its OK."""
        started = time.monotonic()
        self.stream.write(request + "\n")
        self.stream.flush()
        rows = []
        while not (line := self.stream.readline()).startswith("OK"):
            assert line and not line.startswith("ERR"), (request, line)
            rows.append(line.split())
        if (elapsed := time.monotonic() - started) > 0.2:
            print(f"{request[:30]}: {elapsed:.1f} s")
        return rows, line.split()[1:]
