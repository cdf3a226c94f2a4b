#!/usr/bin/env python3
"""Times WITHDRAW in the largest families, with thousands of results. Storing those takes minutes.

    stet build && slow/withdraw.py tmp/main
"""
import sys
import tempfile
import time
from concurrent.futures import ThreadPoolExecutor
from pathlib import Path

sys.path.insert(0, str(Path(__file__).resolve().parent.parent / "test"))
from driver import running_server, values_of

RESULTS = 3_000


def check(client, verdict, sizes):
    """A wrong result settles most cases. The right ones come later, and settle few of them."""
    sign = 1 if verdict == "success" else -1

    def point_of(words):
        return [sign * value for value in values_of(words)]

    # Parameters with one value come first, so that comparing two points takes longest.
    padded = [1] * (16 - len(sizes)) + sizes
    parameters = " ".join(f"p{i}=1..{size}" for i, size in enumerate(padded))
    client.ask(f"QUEUE f monotone a 99999s 1MB {parameters}")
    jobs = [client.ask("NEXT w").words for _ in range(10 * RESULTS)]
    jobs.sort(key=lambda job: sum(point_of(job[5:])))
    wrong, right = jobs[-1], jobs[:RESULTS]
    for job in [wrong, *right]:
        client.ask(f"REPORT {job[0]} {verdict}")

    started = time.monotonic()
    client.ask(f"WITHDRAW {wrong[0]} {verdict} a bug")
    elapsed = time.monotonic() - started
    print(f"{verdict} {sizes}: {elapsed:.1f} s")
    assert elapsed < 10

    results = [point_of(job[5:]) for job in right]
    for _, _, shown, _, *words in client.ask("CASES f").rows[::101]:
        point = point_of(words)
        is_implied = any(all(a <= b for a, b in zip(point, result)) for result in results)
        assert shown == (verdict if is_implied else "unknown")


def check_on_new_server(family):
    with tempfile.TemporaryDirectory() as data:
        with running_server(data, program=sys.argv[1], port=0) as server:
            check(server.connect(), *family)


with ThreadPoolExecutor(3) as pool:
    families = [("success", [50_000, 2]), ("failure", [10] * 5), ("success", [2] * 16)]
    list(pool.map(check_on_new_server, families))
