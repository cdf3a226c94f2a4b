#!/usr/bin/env python3
"""Runs the built server with real sockets: a team of workers, a kill, and the largest families."""
import time
from concurrent.futures import ThreadPoolExecutor

from driver import running_server, values_of


def is_success(n, d):
    return n * d <= 500


def work(server, name):
    """Only one strategy can finish a case, and larger cases need larger budgets."""
    client = server.connect()
    while (job := client.ask(f"NEXT {name}").words) != ["none"]:
        attempt, _, strategy, seconds, megabytes, *point = job
        n, d = values_of(point)
        if int(megabytes) < 8 * d:
            outcome = "out_of_memory"
        elif strategy != "ab"[n % 2] or int(seconds) < n:
            outcome = "out_of_time"
        else:
            outcome = "success" if is_success(n, d) else "failure"
        client.ask(f"REPORT {attempt} {outcome}")


def check_every_case_is_right(server):
    rows = server.connect().ask("CASES team").rows
    assert len(rows) == 1600
    for _, status, verdict, _, *point in rows:
        assert status in ("computed", "skipped")
        assert verdict == ("success" if is_success(*values_of(point)) else "failure")


def check_largest_family(server, name, parameters, size):
    """Two results near opposite corners touch most cases, and contradict each other."""
    client = server.connect()
    assert client.ask(f"QUEUE {name} monotone a 1s 1MB {parameters}").words == [str(size)]
    jobs = [client.ask(f"NEXT w {name}").words for _ in range(200)]
    jobs.sort(key=lambda job: values_of(job[5:]))
    client.ask(f"REPORT {jobs[-1][0]} success")
    client.ask(f"REPORT {jobs[0][0]} failure")
    client.ask(f"PLAN {name} a,b 1..1000000000s 1..1000000000MB")
    assert len(client.ask(f"CASES {name}").rows) == size
    assert len(client.ask(f"BOUNDARY {name}").rows) == 2
    assert len(client.ask(f"CONFLICTS {name}").rows) == 2

    assert client.ask(f"RECHECK {name}").words == ["2"]
    assert len(client.ask(f"RECHECKS {name}").rows) == 2
    assert client.ask(f"NEXT w {name}").words[2] == "b"
    assert client.ask(f"CANCEL {name}").words == ["2"]

    client.ask(f"WITHDRAW {jobs[-1][0]} success ".ljust(8_192, "\x1b"))
    assert client.ask(f"CONFLICTS {name}").rows == []
    client.ask(f"WITHDRAW {jobs[0][0]} failure a bug")
    assert {row[2] for row in client.ask(f"CASES {name}").rows} == {"unknown"}


def check_full_server(server, cases):
    """It takes exactly a million cases, and still takes results once it has them."""
    client = server.connect()
    for first in range(cases, 1_000_000, 100_000):
        client.ask(f"QUEUE more-{first} independent a 1s 1MB n=1..{min(100_000, 1_000_000 - first)}")
    assert client.try_asking("QUEUE extra independent a 1s 1MB n=1").error == "full"
    assert client.try_asking("CASES extra").error == "missing"
    attempt = client.ask(f"NEXT w more-{cases}").words[0]
    client.ask(f"REPORT {attempt} success")
    assert [row[3] for row in client.ask(f"BOUNDARY more-{cases}").rows] == [attempt]


def check_small_worker(server, family):
    """Nearly a million cases are too large for it, and passing over them mustn't hold up others."""
    client = server.connect()
    for _, name, *_ in client.ask("FAMILIES").rows:
        if name != family:
            client.ask(f"PLAN {name} a 1s 2MB")
    assert client.ask("NEXT w memory=1MB").words[1] == family
    client.ask(f"PLAN {family} a 1s 2MB")

    started = time.monotonic()
    for _ in range(100):
        assert client.ask("NEXT w memory=1MB").words == ["none"]
    assert time.monotonic() - started < 10


def check_longest_reports(server):
    """Each escape takes three bytes once it's stored, so this makes the largest attempt."""
    client = server.connect()
    client.ask("QUEUE notes independent a 1s 1MB n=1")
    attempt = client.ask("NEXT w notes").words[0]
    for outcome in ["crashed", "out_of_time", "out_of_memory", "success", "failure"]:
        start = f"REPORT {attempt} {outcome} "
        client.ask(start.ljust(100_000, "\x1b"))
        _, _, stored, _, *note = client.ask("CASE notes n=1").rows[-1]
        assert (stored, note) == (outcome, ["\ufffd" * (8_192 - len(start)), "[cut]"])


def check_most_families(server):
    def queue(numbers):
        client = server.connect()
        for i in numbers:
            client.ask(f"QUEUE f{i} independent a 1s 1MB n=1")

    with ThreadPoolExecutor(20) as pool:
        list(pool.map(queue, [range(first, 10_000, 20) for first in range(20)]))
    client = server.connect()
    assert client.try_asking("QUEUE extra independent a 1s 1MB n=1").error == "full"
    assert len(client.ask("FAMILIES").rows) == 10_000
    client.ask("PLAN f0 a 1s 2MB")
    assert client.ask("NEXT w memory=1MB").words[1] == "f1"


with running_server("long-notes") as server:
    check_longest_reports(server)

with running_server("many-families") as server:
    check_most_families(server)

with running_server() as server:
    server.connect().ask("QUEUE team monotone a,b 1..64s 64..512MB n=1..40 d=1..40")
    with ThreadPoolExecutor(32) as pool:
        list(pool.map(lambda i: work(server, f"worker-{i}"), range(32)))
    check_every_case_is_right(server)

with running_server() as server:  # The first one was killed.
    check_every_case_is_right(server)
    check_largest_family(server, "long", "n=1..100000", 100_000)

    # The longest name, the most parameters and the largest values make the largest rows.
    top = 2**63 - 1
    sizes = [10] * 5 + [1] * 11
    wide = " ".join(f"{i:x>64}={top - size + 1}..{top}" for i, size in enumerate(sizes))
    check_largest_family(server, "w" * 64, wide, 100_000)
    check_full_server(server, 201_600)
    check_small_worker(server, "more-901600")

    server.process.terminate()
    assert server.process.wait(30) == 0
