#!/usr/bin/env python3
"""Checks that a server with little memory either refuses a large family, or can store its results."""
from driver import running_server


def is_taken(client, number):
    reply = client.try_asking(f"QUEUE f{number} monotone a 1s 1MB n=1..100000")
    assert reply.error == "full" or (reply.error, reply.words) == (None, ["100000"]), reply
    return reply.error is None


def take_fifteenth(client):
    attempt, *_, point = [client.ask("NEXT w f0").words for _ in range(15)][-1]
    assert point == "n=93751"
    return attempt


def counts(client):
    return " ".join(client.ask("FAMILIES").rows[0][6:8])


def check_ten_families(memory):
    with running_server(memory, memory) as server:
        client = server.connect()
        taken = [f"f{number}" for number in range(10) if is_taken(client, number)]
        assert [row[1] for row in client.ask("FAMILIES").rows] == taken
        if "f0" in taken:
            attempt = take_fifteenth(client)
            client.ask(f"REPORT {attempt} success")
            assert counts(client) == "computed=1 skipped=93750"
            client.ask(f"WITHDRAW {attempt} success bug")
            assert counts(client) == "computed=0 skipped=0"
        return len(taken)


def check_restart_with_less():
    with running_server(memory="1GB") as server:
        client = server.connect()
        assert is_taken(client, 0) and is_taken(client, 1)
        report = f"REPORT {take_fifteenth(client)} success"

    with running_server(memory="256MB") as server:
        client = server.connect()
        reply = client.try_asking(report)
        assert reply.error is None or reply.says_memory_is_full(), reply
        stored = "computed=0 skipped=0" if reply.error else "computed=1 skipped=93750"
        assert counts(client) == stored

    with running_server(memory="1GB") as server:
        client = server.connect()
        assert counts(client) == stored
        client.ask(report)
        assert counts(client) == "computed=1 skipped=93750"


check_restart_with_less()
check_ten_families("200MB")
check_ten_families("256MB")
assert check_ten_families("512MB") > 0
assert check_ten_families("1GB") == 10
