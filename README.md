# Escalating algebra job queue

A TCP server for computations that may take a second or a month. You queue a family of cases, and
workers call in for them. An unfinished case comes back with another strategy or a doubled budget, a
case that other results have settled is skipped, and the server reports the boundary between the
successes and the failures. You can have a result checked again, and withdraw one that's wrong.
Everything is on disk before it's confirmed.

    stet build
    tmp/main --listen 127.0.0.1:7000 --data data

To serve other machines, set `TOKENS=name:token,…` in its environment, with 16 or more random bytes
in each token, and no spaces. It won't listen beyond this machine without them. With TOKENS set, each
connection has to begin with `AUTH token`, wherever the server listens. Any token allows every
command, and nothing is encrypted, so use a network that you trust or a tunnel. Set TOKENS behind a
tunnel too, since its callers arrive on the loopback address. If TOKENS is empty or can't be read, the
server refuses to start, with exit code 2.

## An example
Connect with any line-based client, such as `nc`. The server's lines are indented here, and `ID1`
and the like stand for the ids that it makes up.

    QUEUE ranks monotone groebner,resultant 1..2592000s 512..65536MB n=1..7
        OK 7
    NEXT alice
        OK ID1 ranks groebner 1 512 n=4
    REPORT ID1 success certificate in ranks/4.txt
        OK
    NEXT alice
        OK ID2 ranks groebner 1 512 n=6
    REPORT ID2 failure
        OK
    NEXT alice
        OK ID3 ranks groebner 1 512 n=5
    REPORT ID3 out_of_time
        OK
    NEXT alice
        OK ID4 ranks resultant 1 512 n=5
    REPORT ID4 out_of_memory
        OK
    NEXT alice
        OK ID5 ranks groebner 2 512 n=5
    ALIVE ID5
        OK continue
    BOUNDARY ranks
        boundary consistent success ID1 n=4
        boundary consistent failure ID2 n=6
        OK 2

## The protocol
A request is one line of words. Its reply ends with a line that begins with `OK`, or with
`ERR code explanation`. A listing has its rows first, and ends with `OK` and their number. A
rejected request changes nothing.

After `ERR down`, or no reply, the request may or may not have been saved, so send it again later.
If the first one did get through, then:
- A QUEUE gets `ERR exists`.
- A NEXT gets another attempt. The one whose reply was lost lapses, which costs its case a crash.
- A RECHECK opens another recheck if its first has been answered meanwhile.

### Queuing
`QUEUE family rule strategies seconds megabytes parameter…` queues every combination of the
parameters' values, and replies with the number of cases.
- The **rule** is `monotone` or `independent`. `monotone` declares that success at a point implies
  success wherever no parameter is larger, and so that failure implies failure wherever none is
  smaller.
- The **strategies** are names that your workers understand. They take turns on each case.
- The **budgets** give the first amount and the largest, as in `1..3600s 512..8192MB`. When a
  strategy runs out of one on a case, its next attempt gets twice as much. It's dropped for that
  case when it runs out of the largest, or has crashed three times with all the memory that it was
  due, counting lapsed leases.
- A **parameter** has rising whole numbers, as in `n=1..40` or `p=2,3,5..7`.

`PLAN family strategies seconds megabytes` replaces those three, and forgives crashes and lapses.
Cases carry on from the budgets that they've already tried, so use it to revive the exhausted ones.

### Working
| Request | Reply |
|-|-|
| `NEXT worker [family] [memory=12000MB]` | `OK id family strategy seconds megabytes point`, or `OK none` if no case that it can be given is waiting now |
| `ALIVE id` | `OK continue`, or `OK stop` and the reason: `settled`, `overdue` or `reported` |
| `REPORT id outcome [note]` | `OK`. The outcome is `success`, `failure`, `out_of_time`, `out_of_memory` or `crashed` |

A worker enforces its own budgets, and the seconds are by the wall clock. It should send ALIVE about
once a minute, on any connection. After five minutes of silence, its lease on the case lapses.
`settled` means that the answer is no longer needed. `overdue` means that it's five minutes past its
budget, and should report `out_of_time`. A report is accepted however late it is.

`overdue` goes by the server's clock. A clock that jumps ahead can make an attempt overdue, which uses
up its budget once it reports. One that's set back lets a hung worker carry on for that much longer.

`memory=` says how much the worker has, for that request alone. It's a whole number from 1 to
1000000000 and then `MB`, and anything else gets `ERR budget`. A larger memory budget is lowered to
that amount, which is then the attempt's budget, and is what's doubled if it runs out. The worker gets
no case of a family whose first amount is larger, and no strategy that has already run out of that much
on the case. It gets another of the case's strategies if one may go, or else the next case in the
queue. The case that it passed over stays `waiting`, and no listing shows that it's waiting for a
larger worker. Rechecks work the same way.

An attempt is *lowered* if its worker's memory made its budget less than was due. A crash on one never
counts toward dropping its strategy. But once a strategy has three crashes on a case, lowered or not,
it gets no more lowered budgets there, and waits for a worker with the amount due.

A lapse counts as one crash of that strategy on that case, since the case may have killed its worker.
It changes no budget and adds no report, and the case goes back in the queue unless it's now
exhausted. The crash is taken back if the attempt later gets `OK continue`, or has a report accepted.
`OK stop settled` ends a lease without a lapse.

A note can be any text on one line, and a character that's unsafe to print is stored as U+FFFD. A
REPORT may have up to 100,000 bytes, so long as its outcome ends within the first 8,192. If it has
more than 8,192, its note is the characters that lie wholly within those, and then the word `[cut]`.

### Withdrawing
`WITHDRAW id verdict reason` withdraws that attempt's `success` or `failure`, and gets `OK`. The
reason is one or more words, and is cleaned as a note is. A verdict that the attempt hasn't reported
gets `ERR missing`, and any other word gets `ERR outcome`.

The report stays on record, but from then on every status, verdict, boundary, conflict and count is
what the *standing* results give, which are those that haven't been withdrawn. A case that's no longer
settled carries on with the tries, budgets and crashes that it had. A withdrawal is final, so repeating
the REPORT or the WITHDRAW changes nothing. Another attempt's answer at that case counts as usual.

### Rechecking
| Request | What it does |
|-|-|
| `RECHECK family point` | Opens a recheck of that case, whatever its status |
| `RECHECK family` | Opens one for each case that BOUNDARY lists now |
| `CANCEL family [point]` | Ends the family's open rechecks, or just that one |

Each replies `OK` and the number that it opened or ended. While its recheck is open, a case is handed
out even if it's settled, ahead of every case that has none, and ALIVE doesn't answer `settled`. A
strategy that has answered the case, even if that was withdrawn, goes only when the others have
nothing left to try. Budgets, crashes, leases and PLAN carry on as for any unfinished case.

A recheck changes no status or verdict by itself. It ends when a new success or failure is stored for
that very case, which is an ordinary result, and is flagged if it contradicts another. A withdrawal
neither opens nor ends one.

### Reading
| Request | Rows |
|-|-|
| `FAMILIES` | `family name rule plan`, and how many cases have each status or are contradicted |
| `CASES family` | `case status verdict tries point` |
| `CASE family point` | That row, then any `implied_by result`, and then each `attempt id running/ended worker strategy seconds megabytes time` with each `report id outcome time note`. A withdrawn report is followed by `withdrawn id verdict time reason` |
| `BOUNDARY family` | `boundary consistent/contradicted result` |
| `CONFLICTS family` | `conflict result against result`, for each result that's contradicted |
| `RECHECKS family` | `recheck waiting/running/exhausted point`, for each open one, in the order of CASES |

A point is written `n=4 p=3`, and a result is `success id point` or `failure id point`. A status is
`computed`, `skipped`, `waiting`, `running` or `exhausted`, which means that the plan has nothing
left to try. A verdict is `success`, `failure`, `unknown` or `conflict`.

A monotone family's boundary is its largest successes and smallest failures. An independent one's is
the results next to a case that isn't known to have the same verdict, as one with a `conflict` isn't.

### Limits
A family has up to 100,000 cases, 16 parameters and 16 strategies, and the server holds up to 10,000
families and a million cases. A name has up to 64 bytes, and any line but a REPORT 8,192.

Everything is kept in memory. The server has the machine's or its container's, unless `STET_MEMORY`
gives an amount, as in `STET_MEMORY=1GB`.
- **A case** counts as 350 bytes, plus 3 for each byte of its family's name and 8 for each parameter.
- **An attempt** takes about 220 bytes, plus its notes. A strategy's first on a case takes about 300
  more.
- **A QUEUE gets `ERR full`** unless the memory in use, its new cases and a reserve fit in 70% of the
  server's memory. The reserve is for one change to every case of a family, as a report or a
  withdrawal may make. That's 4 MB, six times the family's cases and 1,000 bytes for each of its
  attempts, for whichever needs most among the new family and the monotone ones. So 1 GB holds ten
  families of 100,000 cases, 512 MB holds four, and 256 MB none.
- **Any other request that runs out of memory** gets an `ERR down` that says memory is full. That can
  happen once attempts have used up the reserve, or after a restart with less memory, and to most
  writes once three quarters of it is in use. Restart the server with more, and send it again.

Each connection is allowed 160 KB, since it may be sending the longest REPORT, and together they may
have half of the memory. So a server with 1 GB takes about 3,000 at once. The reserve doesn't allow for
that many long reports. A low limit on open files lowers the number of connections too. A caller that
there's no room for gets `ERR busy`, and a worker that gets that for five minutes loses its lease.

Recording a result in a monotone family takes about 5 ms with 5,000 cases. With 100,000 it takes
about 40 ms, or a few seconds if it settles most of them, and other writes wait meanwhile.
Withdrawing one takes up to about 2 s there, with 3,000 other results, which slow/withdraw.py times.
With 16 parameters and about 80,000 results it can take 12 s, and other writes wait for it.
Opening or cancelling 100,000 rechecks takes up to about 2 s. In an independent family of any size,
storing or withdrawing a result takes under a millisecond, besides the wait for the disk.

A NEXT with `memory=` passes over a family that's too large all at once, and takes up to about 50 ms
with 10,000 families. It does the same for the cases that need more than it has, however many there
are. But it passes over rechecks one by one, which takes about 300 ms for each 100,000, and other
writes wait meanwhile.

The queue goes from the middle of a family outward by halving, so that early results settle many
cases. That saves little where parameters have only two values. With twelve of those, and success
wherever at most ten are 1, all 4,096 cases are computed, though far fewer would imply the rest.

## What's proved, and what isn't
A new server's state is proved to be valid (src/validity.stet), and every change is proved to keep it
so. Most of the promises below follow from that (src/promises.stet). They're about the code that
carries out a request. Reading the request, passing it to that code and writing the reply are only
tested, except where a promise says otherwise.

**Proved about results:**
- A case is skipped only when a standing result in its family implies its outcome under the declared
  rule. If that rule is true and the result is right, so is what's inferred.
- Only a report of `success` or `failure` stores an answer, and only that or WITHDRAW changes a
  verdict. Running out of budget, a crash, a lapsed lease, ALIVE, PLAN, NEXT, QUEUE, RECHECK and
  CANCEL never do.
- A REPORT's words are parsed as the attempt and the outcome that they name, whatever words follow.
  Reading the line, shortening it and cleaning its note are only tested.
- A report on a known attempt stores its outcome and no other, even if it's late or contradicts another.
- A standing result always counts at its own case, and in a monotone family, at every case that it
  implies. A withdrawn one counts nowhere.
- A stored report or withdrawal, a case's point and a family's rule are never changed or removed.
- Any result can be withdrawn, only by WITHDRAW, which withdraws no other. That changes no case's
  tries, budgets, crashes, workers or recheck. Repeating it, or the report, changes nothing.
- If two standing results are opposite at one case, or by the monotone rule, both of their cases are
  flagged. A case is flagged only if standing results imply both verdicts for it.
- CONFLICTS finds exactly the flagged cases, and pairs every standing result at each with one that
  implies the opposite.
- A monotone BOUNDARY finds exactly the cases with the largest standing successes and the smallest
  standing failures.

**Proved about unfinished cases:**
- A report of `out_of_time`, `out_of_memory` or `crashed` counts once, on its own case and no other.
- A PLAN reaches every case in its family, forgives their crashes and lapses, and remembers the budgets
  that they ran out of.
- Ending silent workers' leases counts a lapse for just the attempts that lose them. ALIVE counts
  none. Neither changes any case's budgets or reported crashes.
- `OK continue` or a new report takes back that attempt's lapse, and no other's. Any other reply to
  ALIVE takes back none.
- A lapse counts once, on its own case and strategy, and only while its attempt has no lease and no
  report. So it's never counted beside that attempt's reported crash.
- An unsettled case that nobody holds a lease on is exhausted if its family's current plan has nothing
  left to try, and is waiting otherwise.
- NEXT picks a case whenever a case or a recheck that fits the worker is waiting in the families that
  were asked for. If it picks none, it changes nothing. Every case fits a worker that names no memory.
  Otherwise the worker needs the family's first amount, and enough for some strategy that hasn't been
  dropped, and that no recheck holds back. That's more than has run out on the case, and after three
  crashes, all that's due.
- The case that NEXT picks is unsettled or has an open recheck, and nobody else holds a lease on it.
- An attempt's budgets are within the current plan, and larger than any that's been reported to run
  out for that strategy and case. Each is double the largest that the case records as too small, as
  far as the plan and the worker's memory allow.
- An attempt has no more memory than its worker named.
- An attempt is recorded as lowered exactly when it gets less than is due, and none is lowered while
  its strategy has three crashes on the case. A crash or a lapse on one never drops a strategy.
- ALIVE decides `settled` exactly when the attempt hasn't reported and its case is computed or
  skipped, with no open recheck. If it decides `continue`, the lease is set to end five minutes later.

**Proved about rechecks:**
- Opening or cancelling one changes nothing else about any case.
- An open one is waiting exactly when nobody holds its case and the plan has something left to try.
- Among the waiting cases that fit the worker, in the families that it asked for, rechecks go first.
- While one is open, it holds back each strategy that has answered the case, even if that was
  withdrawn, until the others have nothing left to try.
- A new success or failure ends its own case's recheck and no other. No other report ends one.

It's also proved that if TOKENS is set at all, on any address, no request is run before the connection
has passed the check of its token. That check itself, and reading the tokens, are only tested.

**Where the proofs stop:**
- They say nothing of a request that panics or runs out of memory.
- They assume that the store's tables work, that each case was given the right point, and that the
  data on disk is what this program wrote.
- The server refuses to start on a damaged file, with one exception. If it didn't stop cleanly and the
  file has been cut short, it carries on without the results that were cut off.

**Checked on every change as well.** A change isn't saved unless:
- It loses no report, withdrawal or case, and changes no family's rule.
- Each case that it changes keeps the verdicts that standing results gave it, and gains none without one.
- Each case's count of workers matches its leases.

**Only tested:**
- That a family has each combination of its parameters once, and an independent one's BOUNDARY.
- The order of the queue and whose turn it is among the strategies, except as above.
- That the result which takes a withdrawn one's place is the first that arrived.
- Which cases RECHECK and CANCEL pick, the number that they reply with, and that NEXT, ALIVE, QUEUE
  and a lapse neither open nor end a recheck.
- That NEXT, QUEUE and a report of an answer use up no budget, and change no count of crashes except
  as above.
- When leases lapse, and so that a worker which keeps calling in keeps its case. That's tested with
  disk faults, a frozen server, restarts and changes of the clock.
- That a request which runs out of memory is told so and changes nothing, and that a QUEUE leaves room
  for a result. Those are tested on the built program, with small servers filled in several ways. One
  that's restarted with little more memory than its data takes may not answer at all.
- How long anything takes, and that a case never goes round small workers forever.
- The limits on families and cases, and that confirmed writes survive crashes and power failures.

The tests include workers that act at the same time, and a plain model of two families whose plans
change, whose workers may be short of memory, and whose results are rechecked and withdrawn. The model
is also played against the whole program, with kills and power failures.
