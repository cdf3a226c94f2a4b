#!/usr/bin/env python3
"""Runs the built server with real sockets: a team of workers, a kill, and the largest families."""
import time
from concurrent.futures import ThreadPoolExecutor

from driver import Client, running_server


def values_of(words):
    return [int(word.split("=")[1]) for word in words]


def is_success(n, d):
    return n * d <= 500


def work(name):
    """Only one strategy can finish a case, and larger cases need larger budgets."""
    client = Client()
    while (job := client.ask(f"NEXT {name}")[1]) != ["none"]:
        attempt, _, strategy, seconds, megabytes, *point = job
        n, d = values_of(point)
        if int(megabytes) < 8 * d:
            outcome = "out_of_memory"
        elif strategy != "ab"[n % 2] or int(seconds) < n:
            outcome = "out_of_time"
        else:
            outcome = "success" if is_success(n, d) else "failure"
        client.ask(f"REPORT {attempt} {outcome}")


def check_every_case_is_right():
    rows, _ = Client().ask("CASES team")
    assert len(rows) == 1600
    for _, status, verdict, _, *point in rows:
        assert status in ("computed", "skipped")
        assert verdict == ("success" if is_success(*values_of(point)) else "failure")


def check_largest_family(name, parameters, size):
    """Two results near opposite corners touch most cases, and contradict each other."""
    client = Client()
    assert client.ask(f"QUEUE {name} monotone a 1s 1MB {parameters}")[1] == [str(size)]
    jobs = [client.ask(f"NEXT w {name}")[1] for _ in range(200)]
    jobs.sort(key=lambda job: values_of(job[5:]))
    client.ask(f"REPORT {jobs[-1][0]} success")
    client.ask(f"REPORT {jobs[0][0]} failure")
    client.ask(f"PLAN {name} a,b 1..1000000000s 1..1000000000MB")
    assert len(client.ask(f"CASES {name}")[0]) == size
    assert len(client.ask(f"BOUNDARY {name}")[0]) == 2
    assert len(client.ask(f"CONFLICTS {name}")[0]) == 2

    assert client.ask(f"RECHECK {name}")[1] == ["2"]
    assert len(client.ask(f"RECHECKS {name}")[0]) == 2
    assert client.ask(f"NEXT w {name}")[1][2] == "b"
    assert client.ask(f"CANCEL {name}")[1] == ["2"]

    client.ask(f"WITHDRAW {jobs[-1][0]} success ".ljust(8_192, "\x1b"))
    assert client.ask(f"CONFLICTS {name}")[0] == []
    client.ask(f"WITHDRAW {jobs[0][0]} failure a bug")
    assert {row[2] for row in client.ask(f"CASES {name}")[0]} == {"unknown"}


def check_full_server(cases):
    """It takes exactly a million cases, and still takes results once it has them."""
    client = Client()
    for first in range(cases, 1_000_000, 100_000):
        client.ask(f"QUEUE more-{first} independent a 1s 1MB n=1..{min(100_000, 1_000_000 - first)}")
    assert client.refusal("QUEUE extra independent a 1s 1MB n=1") == "full"
    assert client.refusal("CASES extra") == "missing"
    attempt = client.ask(f"NEXT w more-{cases}")[1][0]
    client.ask(f"REPORT {attempt} success")
    assert [row[3] for row in client.ask(f"BOUNDARY more-{cases}")[0]] == [attempt]


def check_small_worker(family):
    """Nearly a million cases are too large for it, and passing over them mustn't hold up others."""
    client = Client()
    for _, name, *_ in client.ask("FAMILIES")[0]:
        if name != family:
            client.ask(f"PLAN {name} a 1s 2MB")
    assert client.ask("NEXT w memory=1MB")[1][1] == family
    client.ask(f"PLAN {family} a 1s 2MB")

    started = time.monotonic()
    for _ in range(100):
        assert client.ask("NEXT w memory=1MB")[1] == ["none"]
    assert time.monotonic() - started < 10


def check_longest_reports():
    """Each escape takes three bytes once it's stored, so this makes the largest attempt."""
    client = Client()
    client.ask("QUEUE notes independent a 1s 1MB n=1")
    attempt = client.ask("NEXT w notes")[1][0]
    for outcome in ["crashed", "out_of_time", "out_of_memory", "success", "failure"]:
        start = f"REPORT {attempt} {outcome} "
        client.ask(start.ljust(100_000, "\x1b"))
        _, _, stored, _, *note = client.ask("CASE notes n=1")[0][-1]
        assert (stored, note) == (outcome, ["\ufffd" * (8_192 - len(start)), "[cut]"])


def check_most_families():
    def queue(numbers):
        client = Client()
        for i in numbers:
            client.ask(f"QUEUE f{i} independent a 1s 1MB n=1")

    with ThreadPoolExecutor(20) as pool:
        list(pool.map(queue, [range(first, 10_000, 20) for first in range(20)]))
    client = Client()
    assert client.refusal("QUEUE extra independent a 1s 1MB n=1") == "full"
    assert len(client.ask("FAMILIES")[0]) == 10_000
    client.ask("PLAN f0 a 1s 2MB")
    assert client.ask("NEXT w memory=1MB")[1][1] == "f1"


with running_server("long-notes"):
    check_longest_reports()

with running_server("many-families"):
    check_most_families()

with running_server():
    Client().ask("QUEUE team monotone a,b 1..64s 64..512MB n=1..40 d=1..40")
    with ThreadPoolExecutor(32) as pool:
        list(pool.map(work, [f"worker-{i}" for i in range(32)]))
    check_every_case_is_right()

with running_server() as server:  # The first one was killed.
    check_every_case_is_right()
    check_largest_family("long", "n=1..100000", 100_000)

    # The longest name, the most parameters and the largest values make the largest rows.
    top = 2**63 - 1
    sizes = [10] * 5 + [1] * 11
    wide = " ".join(f"{i:x>64}={top - size + 1}..{top}" for i, size in enumerate(sizes))
    check_largest_family("w" * 64, wide, 100_000)
    check_full_server(201_600)
    check_small_worker("more-901600")

    server.terminate()
    assert server.wait(30) == 0
