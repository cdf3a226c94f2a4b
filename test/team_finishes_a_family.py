#!/usr/bin/env python3
"""Checks that 32 workers at once get every case of a family right, and that this survives a kill."""
from concurrent.futures import ThreadPoolExecutor

from driver import running_server, values_of


def is_success(n, d):
    return n * d <= 500


def work(server, name):
    """Only one strategy can finish a case, and larger cases need larger budgets."""
    client = server.connect()
    while (job := client.ask(f"NEXT {name}").words) != ["none"]:
        attempt, _, strategy, seconds, megabytes, *point = job
        n, d = values_of(point)
        if int(megabytes) < 8 * d:
            outcome = "out_of_memory"
        elif strategy != "ab"[n % 2] or int(seconds) < n:
            outcome = "out_of_time"
        else:
            outcome = "success" if is_success(n, d) else "failure"
        client.ask(f"REPORT {attempt} {outcome}")


def check_every_case_is_right(server):
    rows = server.connect().ask("CASES team").rows
    assert len(rows) == 1600
    for _, status, verdict, _, *point in rows:
        assert status in ("computed", "skipped")
        assert verdict == ("success" if is_success(*values_of(point)) else "failure")


with running_server() as server:
    server.connect().ask("QUEUE team monotone a,b 1..64s 64..512MB n=1..40 d=1..40")
    with ThreadPoolExecutor(32) as pool:
        list(pool.map(lambda i: work(server, f"worker-{i}"), range(32)))
    check_every_case_is_right(server)

with running_server() as server:  # The first one was killed.
    check_every_case_is_right(server)
