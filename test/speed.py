#!/usr/bin/env python3
"""Times requests in the largest families, once every case has been tried."""
import time

from driver import Client, report_on_all, running_server


def check_many_withdrawals():
    client = Client()
    client.ask("QUEUE f independent a 99999s 1MB n=1..400 d=1..250")
    attempts = report_on_all("f", 100_000, "success")

    started = time.monotonic()
    for attempt in attempts[::100]:
        client.ask(f"WITHDRAW {attempt} success bug")
        assert time.monotonic() - started < 5
    print(f"1,000 withdrawals: {time.monotonic() - started:.2f} s")
    assert client.ask("FAMILIES")[0][0][6:9] == ["computed=99000", "skipped=0", "waiting=1000"]


def check_small_workers():
    Client().ask("QUEUE f independent a 1..8s 512..8192MB n=1..100000")
    report_on_all("f", 100_000, "out_of_memory")
    workers, large = [Client() for _ in range(100)], Client()

    for family, point in [("f", "n=50001"), ("", "n=25001")]:
        started = time.monotonic()
        for worker in workers:
            worker.send(f"NEXT w {family} memory=512MB")
        assert large.ask(f"NEXT big {family}")[1][2:] == ["a", "1", "1024", point]
        assert [worker.read_line() for worker in workers] == ["OK none"] * 100
        elapsed = time.monotonic() - started
        print(f"100 small workers and a large one: {elapsed:.2f} s")
        assert elapsed < 0.5


with running_server("small-workers"):
    check_small_workers()

with running_server("withdrawals"):
    check_many_withdrawals()
