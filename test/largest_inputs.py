#!/usr/bin/env python3
"""Checks the limits: the longest reports, the most families and cases, and the largest families."""
from concurrent.futures import ThreadPoolExecutor

from driver import running_server, values_of


def check_largest_family(server, name, parameters, size):
    """Two results near opposite corners touch most cases, and contradict each other."""
    client = server.connect()
    assert client.ask(f"QUEUE {name} monotone a 1s 1MB {parameters}").words == [str(size)]
    jobs = [client.ask(f"NEXT w {name}").words for _ in range(200)]
    jobs.sort(key=lambda job: values_of(job[5:]))
    client.ask(f"REPORT {jobs[-1][0]} success")
    client.ask(f"REPORT {jobs[0][0]} failure")
    client.ask(f"PLAN {name} a,b 1..1000000000s 1..1000000000MB")
    assert len(client.ask(f"CASES {name}").rows) == size
    assert len(client.ask(f"BOUNDARY {name}").rows) == 2
    assert len(client.ask(f"CONFLICTS {name}").rows) == 2

    assert client.ask(f"RECHECK {name}").words == ["2"]
    assert len(client.ask(f"RECHECKS {name}").rows) == 2
    assert client.ask(f"NEXT w {name}").words[2] == "b"
    assert client.ask(f"CANCEL {name}").words == ["2"]

    client.ask(f"WITHDRAW {jobs[-1][0]} success ".ljust(8_192, "\x1b"))
    assert client.ask(f"CONFLICTS {name}").rows == []
    client.ask(f"WITHDRAW {jobs[0][0]} failure a bug")
    assert {row[2] for row in client.ask(f"CASES {name}").rows} == {"unknown"}


def check_most_cases(server, cases):
    """It takes exactly a million cases, and still takes results and plans once it has them."""
    client = server.connect()
    for first in range(cases, 1_000_000, 100_000):
        client.ask(f"QUEUE more-{first} independent a 1s 1MB n=1..{min(100_000, 1_000_000 - first)}")
    assert client.try_asking("QUEUE extra independent a 1s 1MB n=1").error == "full"
    assert client.try_asking("CASES extra").error == "missing"
    attempt = client.ask(f"NEXT w more-{cases}").words[0]
    client.ask(f"REPORT {attempt} success")
    assert [row[3] for row in client.ask(f"BOUNDARY more-{cases}").rows] == [attempt]
    for _, name, *_ in client.ask("FAMILIES").rows:
        client.ask(f"PLAN {name} a 1s 2MB")


def check_longest_reports(server):
    """Each escape takes three bytes once it's stored, so this makes the largest attempt."""
    client = server.connect()
    client.ask("QUEUE notes independent a 1s 1MB n=1")
    attempt = client.ask("NEXT w notes").words[0]
    for outcome in ["crashed", "out_of_time", "out_of_memory", "success", "failure"]:
        start = f"REPORT {attempt} {outcome} "
        client.ask(start.ljust(100_000, "\x1b"))
        _, _, stored, _, *note = client.ask("CASE notes n=1").rows[-1]
        assert (stored, note) == (outcome, ["\ufffd" * (8_192 - len(start)), "[cut]"])


def check_most_families(server):
    def queue(numbers):
        client = server.connect()
        for i in numbers:
            client.ask(f"QUEUE f{i} independent a 1s 1MB n=1")

    with ThreadPoolExecutor(20) as pool:
        list(pool.map(queue, [range(first, 10_000, 20) for first in range(20)]))
    client = server.connect()
    assert client.try_asking("QUEUE extra independent a 1s 1MB n=1").error == "full"
    assert len(client.ask("FAMILIES").rows) == 10_000
    client.ask("PLAN f0 a 1s 2MB")
    assert client.ask("NEXT w memory=1MB").words[1] == "f1"


with running_server("long-notes") as server:
    check_longest_reports(server)

with running_server("many-families") as server:
    check_most_families(server)

with running_server("many-cases") as server:
    check_largest_family(server, "long", "n=1..100000", 100_000)

    # The longest name, the most parameters and the largest values make the largest rows.
    top = 2**63 - 1
    sizes = [10] * 5 + [1] * 11
    wide = " ".join(f"{i:x>64}={top - size + 1}..{top}" for i, size in enumerate(sizes))
    check_largest_family(server, "w" * 64, wide, 100_000)
    check_most_cases(server, 200_000)

    server.process.terminate()
    assert server.process.wait(30) == 0
