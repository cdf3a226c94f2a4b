#!/usr/bin/env python3
"""Times withdrawals, and the NEXTs of small workers, in the largest families."""
import time

from driver import Reply, running_server


def check_many_withdrawals(server):
    client = server.connect()
    client.ask("QUEUE f independent a 99999s 1MB n=1..400 d=1..250")
    attempts = server.report_on_all("f", 100_000, "success")

    started = time.monotonic()
    for attempt in attempts[::100]:
        client.ask(f"WITHDRAW {attempt} success bug")
        assert time.monotonic() - started < 5
    print(f"1,000 withdrawals: {time.monotonic() - started:.2f} s")
    assert client.ask("FAMILIES").rows[0][6:9] == ["computed=99000", "skipped=0", "waiting=1000"]


def check_outgrown_cases(server):
    """Every case has run out of the small workers' memory."""
    server.connect().ask("QUEUE f independent a 1..8s 512..8192MB n=1..100000")
    server.report_on_all("f", 100_000, "out_of_memory")
    workers, large = [server.connect() for _ in range(100)], server.connect()

    for family, point in [("f", "n=50001"), ("", "n=25001")]:
        started = time.monotonic()
        for worker in workers:
            worker.send(f"NEXT w {family} memory=512MB")
        assert large.ask(f"NEXT big {family}").words[2:] == ["a", "1", "1024", point]
        assert [worker.read_reply() for worker in workers] == [Reply([], None, ["none"])] * 100
        elapsed = time.monotonic() - started
        print(f"100 small workers and a large one: {elapsed:.2f} s")
        assert elapsed < 0.5


def check_large_families(server):
    """A million cases are in families whose first amount is more than the worker has."""
    client = server.connect()
    for number in range(9):
        client.ask(f"QUEUE f{number} independent a 1s 2MB n=1..100000")
    client.ask("QUEUE f9 independent a 1s 1MB n=1..100000")
    assert client.ask("NEXT w memory=1MB").words[1] == "f9"
    client.ask("PLAN f9 a 1s 2MB")

    started = time.monotonic()
    for _ in range(100):
        assert client.ask("NEXT w memory=1MB").words == ["none"]
    assert time.monotonic() - started < 10


with running_server("outgrown-cases") as server:
    check_outgrown_cases(server)

with running_server("large-families") as server:
    check_large_families(server)

with running_server("withdrawals") as server:
    check_many_withdrawals(server)
