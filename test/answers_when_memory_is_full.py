#!/usr/bin/env python3
"""Fills small servers in several ways, and checks what they still owe their callers.

They have 64 MB, unless an argument gives another number. Run it with `stet test --thorough --scripts`,
since a build that isn't optimized can't answer at all after the last restart.
"""
import itertools
import sys

from driver import running_server, values_of

MEMORY = int(sys.argv[1]) if sys.argv[1:] else 64
LONG_NAME = "w" * 64


def narrow(cases):
    return f"n=1..{cases}"


def wide(cases):
    """The most parameters and the largest values make the largest rows."""
    return " ".join([f"n=1..{cases}"] + [f"{i:x>64}={2**63 - 1}" for i in range(15)])


def is_taken(client, request):
    reply = client.try_asking(request)
    assert reply.error in (None, "full"), reply
    return reply.error is None


def queue_largest(client, name, plan, parameters, cases=100_000):
    """Returns the size of the largest such family that the server takes, to within 5%."""
    cases = min(cases, 100_000)
    while not is_taken(client, f"QUEUE {name} monotone {plan} {parameters(cases)}"):
        cases = cases * 19 // 20
    return cases


def queue_until_full(client):
    names = (f"pad{i}" for i in itertools.count())
    for cases in [10_000, 1_000, 100]:
        while is_taken(client, f"QUEUE {next(names)} independent a 1s 1MB n=1..{cases}"):
            pass


def take_ends(server, name, count):
    """Takes that many cases, and returns the attempts at the smallest and the largest of them."""
    jobs = [reply.words for reply in server.ask_all([f"NEXT w {name}"] * count)]
    jobs.sort(key=lambda job: values_of(job[5:]))
    return jobs[0][0], jobs[-1][0]


def check_room_for_results(server, name, parameters, tries):
    """However many families it takes, it can still change nearly every case of the largest."""
    client = server.connect()
    strategies = ",".join(f"{i:x>64}" for i in range(tries + 1))
    most = MEMORY * 50 if tries else 100_000  # The attempts need room too.
    cases = queue_largest(client, name, f"{strategies} 99999s 1MB", parameters, most)
    for _ in range(tries):
        server.report_on_all(name, cases, "out_of_time")
    smallest, largest = take_ends(server, name, 127)
    queue_until_full(client)

    client.ask(f"REPORT {largest} success")
    client.ask(f"REPORT {smallest} failure")
    client.ask(f"WITHDRAW {largest} success bug")
    assert client.ask("CASES " + name).rows[-1][1:3] == ["skipped", "failure"]


def check_queues_at_once(server):
    """They mustn't all count on the same free memory, and leave no room for a result."""
    cases = queue_largest(server.connect(), "f", "a 99999s 1MB", narrow, MEMORY * 150)
    _, largest = take_ends(server, "f", 127)
    clients = [server.connect() for _ in range(40)]
    for number, client in enumerate(clients):
        client.send(f"QUEUE g{number} independent a 1s 1MB n=1..{cases // 2}")
    replies = [client.read_reply() for client in clients]
    assert {reply.error for reply in replies} == {None, "full"}
    assert all(reply.error or reply.words == [str(cases // 2)] for reply in replies)
    server.connect().ask(f"REPORT {largest} success")


def check_every_request_is_answered(client, attempt):
    """Each request either works, or is told that memory is full and changes nothing."""
    for request in [
        "QUEUE g monotone a 1s 1MB n=1..100000",
        "QUEUE h independent a 1s 1MB n=1",
        "NEXT w",
        f"ALIVE {attempt}",
        f"REPORT {attempt} success {'x' * 9_000}",
        f"WITHDRAW {attempt} success bug",
        "PLAN f a,b 1..99s 1MB",
        "RECHECK f",
        "CANCEL f",
        "FAMILIES",
        "CASES f",
        "CASE f n=1",
        "BOUNDARY f",
        "CONFLICTS f",
        "RECHECKS f",
    ]:
        before = client.ask("FAMILIES")
        reply = client.try_asking(request)
        if reply.error is None:
            continue
        if request.startswith("QUEUE"):
            assert reply.error == "full", reply
        elif not (request.startswith("WITHDRAW") and reply.error == "missing"):
            assert reply.says_memory_is_full(), (request, reply)
        assert client.ask("FAMILIES") == before


def fill_with_attempts(server):
    """Long notes fill it fastest. Returns a running attempt that can settle half of the family f."""
    client = server.connect()
    queue_largest(client, "f", "a 99999s 1MB", narrow, MEMORY * 150)
    attempt = client.ask("NEXT w f").words[0]
    client.ask(f"QUEUE notes independent a 99999s 1MB n=1..{MEMORY * 50}")
    while True:
        reply = client.try_asking("NEXT w notes")
        if reply.error is None:
            reply = client.try_asking(f"REPORT {reply.words[0]} success ".ljust(8_192, "\x1b"))
        if reply.error is not None:
            assert reply.says_memory_is_full(), reply
            return attempt


families = [("f", narrow, 0), (LONG_NAME, narrow, 0), (LONG_NAME, wide, 0), (LONG_NAME, wide, 3)]
for number, family in enumerate(families):
    with running_server(f"results-{number}", f"{MEMORY}MB") as server:
        check_room_for_results(server, *family)

with running_server("at-once", f"{MEMORY}MB") as server:
    check_queues_at_once(server)

with running_server(memory=f"{MEMORY}MB") as server:
    attempt = fill_with_attempts(server)
    check_every_request_is_answered(server.connect(), attempt)

with running_server(memory=f"{MEMORY * 9 // 10}MB") as server:
    check_every_request_is_answered(server.connect(), attempt)
