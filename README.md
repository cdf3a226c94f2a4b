# Escalating algebra job queue

This is a TCP server for a research team whose computations may each take a second or a month. You
queue a *family* of cases, which has one case for each combination of some whole-number parameters.
The server hands the cases out, and gives an unfinished one another strategy or a doubled budget. It
skips the cases that other results have settled, and reports the boundary between the successes and
the failures. You can have a result checked again, and withdraw one that's wrong.

The server computes nothing itself. Your team supplies the *workers*, which are programs in any
language that ask for a case, run your algebra system on it and report how that ended.

## Running it
Build the server and start it. It keeps everything in the folder `data`, and saves each change there
before it confirms it.

    stet build
    tmp/main --listen 127.0.0.1:7000 --data data

Then paste this into another terminal. It queues a family of seven cases, works on them until none is
left, and prints the boundary.

```sh
python3 - <<'END'
import socket

server = socket.create_connection(("127.0.0.1", 7000)).makefile("rw")

def ask(request):
    """Returns the words of each line of the reply."""
    print(request, file=server, flush=True)
    lines = [server.readline().split()]
    while lines[-1][0] not in ("OK", "ERR"):
        lines.append(server.readline().split())
    return lines

def compute(n, strategy, seconds):
    """This stands in for your algebra system."""
    if n == 5 and seconds < 2:
        return "out_of_time"
    return "success" if n <= 5 else "failure"

ask("QUEUE ranks monotone groebner,resultant 1..3600s 512..8192MB n=1..7")
while (job := ask("NEXT alice ranks")[0]) != ["OK", "none"]:
    _, attempt, family, strategy, seconds, megabytes, point = job
    outcome = compute(int(point[2:]), strategy, int(seconds))
    ask(f"REPORT {attempt} {outcome}")
    print(f"{point} by {strategy} in {seconds} s: {outcome}")

for _, flag, verdict, attempt, point in ask("BOUNDARY ranks")[:-1]:
    print(f"boundary: {verdict} at {point}")
END
```

It prints the lines below. The results at `n=4` and `n=6` settle four other cases, which never run.

```text
n=4 by groebner in 1 s: success
n=6 by groebner in 1 s: failure
n=5 by groebner in 1 s: out_of_time
n=5 by resultant in 1 s: out_of_time
n=5 by groebner in 2 s: success
boundary: success at n=5
boundary: failure at n=6
```

A real worker also enforces its budgets and sends ALIVE while it computes, as "Working" describes.

### Serving other machines
Set `TOKENS=name:token,…` in the server's environment, with 16 or more random bytes in each token, and
no spaces. It won't listen beyond this machine without them. With TOKENS set, each connection has to
begin with `AUTH token`, wherever the server listens. Any token allows every command, and nothing is
encrypted, so use a network that you trust or a tunnel. Set TOKENS behind a tunnel too, since its
callers arrive on the loopback address.

### Exit codes
| Code | Meaning |
|-|-|
| 0 | The server was asked to stop, as by SIGTERM, and stopped cleanly. |
| 1 | Something else failed. For example, the port was in use. |
| 2 | An option or a setting is wrong. That includes a TOKENS that's empty, unreadable, or needed and not set. |
| 3 | Another server is using the data. |
| 4 | The data is damaged. |

One kind of damage isn't noticed. If the server didn't stop cleanly and its data file has been cut
short, it carries on without the results that were cut off.

## The protocol
A request is one line of words. Its reply ends with a line that begins with `OK`, or with
`ERR code explanation`. A listing has its rows first, and ends with `OK` and their number. A
rejected request changes nothing.

After `ERR down`, or no reply, the request may or may not have been saved, so send it again later.
If the first one did get through, then:
- A QUEUE gets `ERR exists`.
- A NEXT gets another attempt. The one whose reply was lost lapses, which costs its case a crash.
- A RECHECK opens another recheck if its first has been answered meanwhile.

### Queuing
`QUEUE family rule strategies seconds megabytes parameter…` queues every combination of the
parameters' values, and replies with the number of cases.
- The **rule** is `monotone` or `independent`. `monotone` declares that success at a point implies
  success wherever no parameter is larger, and so that failure implies failure wherever none is
  smaller.
- The **strategies** are names that your workers understand. They take turns on each case.
- The **budgets** give the first amount and the largest, as in `1..3600s 512..8192MB`. When a
  strategy runs out of one on a case, its next attempt gets twice as much. It's dropped for that
  case when it runs out of the largest, or has crashed three times with all the memory that it was
  due, counting lapsed leases.
- A **parameter** has rising whole numbers, as in `n=1..40` or `p=2,3,5..7`.

`PLAN family strategies seconds megabytes` replaces those three, and forgives crashes and lapses.
Cases carry on from the budgets that they've already tried, so use it to revive the exhausted ones.

### Working
| Request | Reply |
|-|-|
| `NEXT worker [family] [memory=12000MB]` | `OK id family strategy seconds megabytes point`, or `OK none` if no case that it can be given is waiting now |
| `ALIVE id` | `OK continue`, or `OK stop` and the reason: `settled`, `overdue` or `reported` |
| `REPORT id outcome [note]` | `OK`. The outcome is `success`, `failure`, `out_of_time`, `out_of_memory` or `crashed` |

A worker enforces its own budgets, and the seconds are by the wall clock. It should send ALIVE about
once a minute, on any connection. After five minutes of silence, its lease on the case lapses.
`settled` means that the answer is no longer needed. `overdue` means that it's five minutes past its
budget, and should report `out_of_time`. A report is accepted however late it is.

`overdue` goes by the server's clock. A clock that jumps ahead can make an attempt overdue, which uses
up its budget once it reports. One that's set back lets a hung worker carry on for that much longer.

`memory=` says how much the worker has, for that request alone. It's a whole number from 1 to
1000000000 and then `MB`, and anything else gets `ERR budget`. A larger memory budget is lowered to
that amount, which is then the attempt's budget, and is what's doubled if it runs out. The worker gets
no case of a family whose first amount is larger, and no strategy that has already run out of that much
on the case. It gets another of the case's strategies if one may go, or else the next case in the
queue. The case that it passed over stays `waiting`, and no listing shows that it's waiting for a
larger worker. Rechecks work the same way.

An attempt is *lowered* if its worker's memory made its budget less than was due. A crash on one never
counts toward dropping its strategy. But once a strategy has three crashes on a case, lowered or not,
it gets no more lowered budgets there, and waits for a worker with the amount due.

A lapse counts as one crash of that strategy on that case, since the case may have killed its worker.
It changes no budget and adds no report, and the case goes back in the queue unless it's now
exhausted. The crash is taken back if the attempt later gets `OK continue`, or has a report accepted.
`OK stop settled` ends a lease without a lapse.

A note can be any text on one line, and a character that's unsafe to print is stored as U+FFFD. A
REPORT may have up to 100,000 bytes, so long as its outcome ends within the first 8,192. If it has
more than 8,192, its note is the characters that lie wholly within those, and then the word `[cut]`.

### Withdrawing
`WITHDRAW id verdict reason` withdraws that attempt's `success` or `failure`, and gets `OK`. The
reason is one or more words, and is cleaned as a note is. A verdict that the attempt hasn't reported
gets `ERR missing`, and any other word gets `ERR outcome`.

The report stays on record, but from then on every status, verdict, boundary, conflict and count is
what the *standing* results give, which are those that haven't been withdrawn. A case that's no longer
settled carries on with the tries, budgets and crashes that it had. A withdrawal is final, so repeating
the REPORT or the WITHDRAW changes nothing. Another attempt's answer at that case counts as usual.

### Rechecking
| Request | What it does |
|-|-|
| `RECHECK family point` | Opens a recheck of that case, whatever its status |
| `RECHECK family` | Opens one for each case that BOUNDARY lists now |
| `CANCEL family [point]` | Ends the family's open rechecks, or just that one |

Each replies `OK` and the number that it opened or ended. While its recheck is open, a case is handed
out even if it's settled, ahead of every case that has none, and ALIVE doesn't answer `settled`. A
strategy that has answered the case, even if that was withdrawn, goes only when the others have
nothing left to try. Budgets, crashes, leases and PLAN carry on as for any unfinished case.

A recheck changes no status or verdict by itself. It ends when a new success or failure is stored for
that very case, which is an ordinary result, and is flagged if it contradicts another. A withdrawal
neither opens nor ends one.

### Reading
| Request | Rows |
|-|-|
| `FAMILIES` | `family name rule plan`, and how many cases have each status or are contradicted |
| `CASES family` | `case status verdict tries point` |
| `CASE family point` | That row, then any `implied_by result`, and then each `attempt id running/ended worker strategy seconds megabytes time` with each `report id outcome time note`. A withdrawn report is followed by `withdrawn id verdict time reason` |
| `BOUNDARY family` | `boundary consistent/contradicted result` |
| `CONFLICTS family` | `conflict result against result`, for each result that's contradicted |
| `RECHECKS family` | `recheck waiting/running/exhausted point`, for each open one, in the order of CASES |

A point is written `n=4 p=3`, and a result is `success id point` or `failure id point`. A status is
`computed`, `skipped`, `waiting`, `running` or `exhausted`, which means that the plan has nothing
left to try. A verdict is `success`, `failure`, `unknown` or `conflict`.

A monotone family's boundary is its largest successes and smallest failures. An independent one's is
the results next to a case that isn't known to have the same verdict, as one with a `conflict` isn't.

### Limits
A family has up to 100,000 cases, 16 parameters and 16 strategies, and the server holds up to 10,000
families and a million cases. A name has up to 64 bytes, and any line but a REPORT 8,192.

Everything is kept in memory. The server has the machine's or its container's, unless `STET_MEMORY`
gives an amount, as in `STET_MEMORY=1GB`.
- **A case** counts as 350 bytes, plus 3 for each byte of its family's name and 8 for each parameter.
- **An attempt** takes about 220 bytes, plus its notes. A strategy's first on a case takes about 300
  more.
- **A QUEUE gets `ERR full`** unless the memory in use, its new cases and a reserve fit in 70% of the
  server's memory. The reserve is for one change to every case of a family, as a report or a
  withdrawal may make. That's 4 MB, six times the family's cases and 1,000 bytes for each of its
  attempts, for whichever needs most among the new family and the monotone ones. So 1 GB holds ten
  families of 100,000 cases, 512 MB holds four, and 256 MB none.
- **Any other request that runs out of memory** gets an `ERR down` that says memory is full. That can
  happen once attempts have used up the reserve, or after a restart with less memory, and to most
  writes once three quarters of it is in use. Restart the server with more, and send it again. One
  that's restarted with little more memory than its data takes may not answer at all.

Each connection is allowed 160 KB, since it may be sending the longest REPORT, and together they may
have half of the memory. So a server with 1 GB takes about 3,000 at once, though the reserve doesn't
allow for that many long reports. A low limit on open files lowers that number. A caller that there's
no room for gets `ERR busy`, and a worker that gets that for five minutes loses its lease.

Writes go one at a time, so the others wait for a slow one.
- **In an independent family** of any size, storing or withdrawing a result takes under a millisecond,
  besides the wait for the disk.
- **Storing a result in a monotone family** takes about 5 ms with 5,000 cases. With 100,000 it takes
  about 40 ms, or a few seconds if it settles most of them.
- **Withdrawing one** there takes up to about 2 s with 3,000 other results. With 16 parameters and
  about 80,000 results, it can take 12 s.
- **Opening or cancelling 100,000 rechecks** takes up to about 2 s.
- **A NEXT with `memory=`** passes over a family that's too large all at once, and takes up to about
  50 ms with 10,000 families. It does the same for the cases that need more than it has, however many
  there are. But it passes over rechecks one by one, which takes about 300 ms for each 100,000.

The queue goes from the middle of a family outward by halving, so that early results settle many
cases. That saves little where parameters have only two values. With twelve of those, and success
wherever at most ten are 1, all 4,096 cases are computed, though far fewer would imply the rest.

## What's proved, and what's only tested
These promises are proved, for any sequence of commands:
1. **Running out of budget is never an answer.** Only a report of `success` or `failure`, or a
   WITHDRAW, changes a verdict.
2. **A case is skipped only when a standing result implies its outcome** under its family's rule. If
   that rule is true and the result is right, so is what's inferred.
3. **Contradictory results are both kept and flagged.** A case is flagged only if standing results
   imply both verdicts for it, and CONFLICTS finds exactly those cases.
4. **No command changes or removes a stored report.** A result counts wherever the rule takes it until
   a WITHDRAW names it, and then it counts nowhere.
5. **A monotone family's boundary is exact.** BOUNDARY finds the cases with the largest standing
   successes and the smallest standing failures, and no others.

These are proved about handing out work:
- An unsettled case that no worker has a lease on is waiting, unless its plan has nothing left to try.
- NEXT gives a case whenever one that fits the worker is waiting in the families that it asked for, and
  rechecks go first. It never gives one that's leased, or one that's settled and has no open recheck.
- An attempt's budgets are within the plan and the worker's memory. They're larger than any that's been
  reported to run out for that strategy and case, and double the largest as far as those limits allow.
- A lapse uses up no budget, and an attempt never counts as two crashes at once. A crash on a lowered
  attempt never drops a strategy.

It's also proved that if TOKENS is set at all, no request runs before its connection has passed the
check of its token. `stet prove --list-claims` lists every claim.

The proofs are about the code that carries out a request, and say nothing of a request that panics or
runs out of memory. They assume that the store's tables work, that each case was given the right
point, and that the data on disk is what this program wrote.

Take everything else as only tested. In particular, these are only tested:
- Requests are read, tokens are checked and replies are written correctly.
- Confirmed writes survive crashes and power failures.
- A family has each combination of its parameters once, and an independent one's boundary is right.
- The queue and the strategies go in the usual order, and no case goes round small workers forever.
- RECHECK and CANCEL pick the right cases, and the first result that arrived takes a withdrawn one's
  place.
- Leases lapse at the right time, so a worker that keeps calling in keeps its case.
- The limits hold, a request that runs out of memory is told so and changes nothing, and a QUEUE leaves
  room for a result. The times above are only measured.

## Changing it
NOTES.md has the rules that must always hold, and the finer ones that this page leaves out. Check a
change with these two commands:

    stet prove --thorough
    stet test --thorough --scripts

A request goes from src/talk.stet through src/protocol.stet to src/commands.stet or src/queries.stet.
Those work on the tables in src/state.stet, which lists its parts. src/promises.stet derives most of
the promises above from src/validity.stet, which every change is proved to keep.

The tests in src/scenes/ run the whole program on a simulated network, disk and clock, and
src/queue_model.tests compares it with a plain model. The scripts in test/ run the built program at
its real size. slow/withdraw.py takes minutes, so run that one by hand.
