#!/usr/bin/env python3
"""Gives the largest families to servers that have little memory."""
from driver import Client, running_server


def queue_large(client, number):
    return client.reply_to(f"QUEUE f{number} monotone a 1s 1MB n=1..100000")


def take_fifteenth(client):
    attempt, *_, point = [client.ask("NEXT w f0")[1] for _ in range(15)][-1]
    assert point == "n=93751"
    return attempt


def counts(client):
    return " ".join(client.ask("FAMILIES")[0][0][6:8])


def check_ten_families(memory):
    with running_server(memory, memory):
        client = Client()
        replies = [queue_large(client, number) for number in range(10)]
        assert all(reply == "OK 100000" or reply.startswith("ERR full ") for reply in replies)
        taken = [f"f{number}" for number, reply in enumerate(replies) if reply == "OK 100000"]
        assert [row[1] for row in client.ask("FAMILIES")[0]] == taken
        if "f0" in taken:
            attempt = take_fifteenth(client)
            client.ask(f"REPORT {attempt} success")
            assert counts(client) == "computed=1 skipped=93750"
            client.ask(f"WITHDRAW {attempt} success bug")
            assert counts(client) == "computed=0 skipped=0"
        return len(taken)


def check_restart_with_less():
    with running_server(memory="1GB"):
        client = Client()
        assert [queue_large(client, number) for number in range(2)] == ["OK 100000"] * 2
        report = f"REPORT {take_fifteenth(client)} success"

    with running_server(memory="256MB"):
        client = Client()
        reply = client.reply_to(report)
        assert reply == "OK" or (reply.startswith("ERR down ") and "memory" in reply)
        stored = "computed=1 skipped=93750" if reply == "OK" else "computed=0 skipped=0"
        assert counts(client) == stored

    with running_server(memory="1GB"):
        client = Client()
        assert counts(client) == stored
        client.ask(report)
        assert counts(client) == "computed=1 skipped=93750"


check_restart_with_less()
check_ten_families("200MB")
check_ten_families("256MB")
assert check_ten_families("512MB") > 0
assert check_ten_families("1GB") == 10
