#!/usr/bin/env python3
"""Times WITHDRAW in the largest families, with thousands of results. Storing those takes minutes.

    stet build && slow/withdraw.py tmp/main
"""
import socket
import subprocess
import sys
import tempfile
import time
from concurrent.futures import ThreadPoolExecutor

RESULTS = 3_000


def ask(stream, request):
    """Returns the rows of the reply, and the words after its OK."""
    stream.write(request + "\n")
    stream.flush()
    rows = []
    while not (line := stream.readline()).startswith("OK"):
        assert line and not line.startswith("ERR"), (request, line)
        rows.append(line.split())
    return rows, line.split()[1:]


def check(stream, verdict, sizes):
    """A wrong result settles most cases. The right ones come later, and settle few of them."""
    sign = 1 if verdict == "success" else -1

    def point_of(words):
        return [sign * int(word.split("=")[1]) for word in words]

    # Parameters with one value come first, so that comparing two points takes longest.
    padded = [1] * (16 - len(sizes)) + sizes
    parameters = " ".join(f"p{i}=1..{size}" for i, size in enumerate(padded))
    ask(stream, f"QUEUE f monotone a 99999s 1MB {parameters}")
    jobs = [ask(stream, "NEXT w")[1] for _ in range(10 * RESULTS)]
    jobs.sort(key=lambda job: sum(point_of(job[5:])))
    wrong, right = jobs[-1], jobs[:RESULTS]
    for job in [wrong, *right]:
        ask(stream, f"REPORT {job[0]} {verdict}")

    started = time.monotonic()
    ask(stream, f"WITHDRAW {wrong[0]} {verdict} a bug")
    elapsed = time.monotonic() - started
    print(f"{verdict} {sizes}: {elapsed:.1f} s")
    assert elapsed < 10

    results = [point_of(job[5:]) for job in right]
    for _, _, shown, _, *words in ask(stream, "CASES f")[0][::101]:
        point = point_of(words)
        is_implied = any(all(a <= b for a, b in zip(point, result)) for result in results)
        assert shown == (verdict if is_implied else "unknown")


def check_on_new_server(family):
    with tempfile.TemporaryDirectory() as data:
        command = [sys.argv[1], "--listen", "127.0.0.1:0", "--data", data]
        with subprocess.Popen(command, stdout=subprocess.PIPE) as server:
            try:
                port = int(server.stdout.readline().split(b":")[-1])
                connection = socket.create_connection(("127.0.0.1", port), timeout=120)
                check(connection.makefile("rw", encoding="utf-8"), *family)
            finally:
                server.kill()


with ThreadPoolExecutor(3) as pool:
    families = [("success", [50_000, 2]), ("failure", [10] * 5), ("success", [2] * 16)]
    list(pool.map(check_on_new_server, families))
