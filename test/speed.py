#!/usr/bin/env python3
"""Times requests in the largest families, once every case has been tried."""
import time

from driver import Client, report_on_all, running_server


def check_many_withdrawals():
    client = Client()
    client.ask("QUEUE f independent a 99999s 1MB n=1..400 d=1..250")
    attempts = report_on_all("f", 100_000, "success")

    started = time.monotonic()
    for attempt in attempts[::100]:
        client.ask(f"WITHDRAW {attempt} success bug")
        assert time.monotonic() - started < 5
    print(f"1,000 withdrawals: {time.monotonic() - started:.2f} s")
    assert client.ask("FAMILIES")[0][0][6:9] == ["computed=99000", "skipped=0", "waiting=1000"]


with running_server("withdrawals"):
    check_many_withdrawals()
