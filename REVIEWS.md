# Reviews

## 2027-01-07, at 9a92a5c

### Bugs, worst first
**1. A small server that follows README.md's advice on memory can't store a result.** Start it with
`STET_MEMORY=256MB`, which stands for a container of that size, and send:

    QUEUE f0 monotone a 1s 1MB n=1..100000
    QUEUE f1 monotone a 1s 1MB n=1..100000
    NEXT w f0                 15 times, and the last gets ID15, at n=93751
    REPORT ID15 success

- Right answer: `OK`, with the result stored. README.md asks that the cases take under half of the
  server's memory, and says that it's a "nearly full" server that can't save a large change. These
  take 80 MB by its figures, and the whole process 85 MB after a restart, which is a third.
- What it did: it closed the connection with no reply, logged `task stopped: Memory`, and stored
  nothing. Sending the report again, as README.md advises, fails in the same way each time, even
  after a restart. It got `OK` once the server was restarted with 512 MB.
- Likewise: with 200 MB and just `f0`, the report at n=87501. With 256 MB and three such families, the
  one at n=75001. With 256 MB and two families of 16 parameters, a WITHDRAW. The servers that I tried
  with 384 MB or more, and their cases under half of that, stored everything.

**2. An empty TOKENS lets everyone in, with no warning.** Start it with `TOKENS=` in its environment,
as `TOKENS=$(cat missing-file)` gives, listening on the loopback address, as it would behind a tunnel.
Send `QUEUE f monotone a 1s 1MB n=1` as the first line.

- Right answer: `ERR denied`, or a refusal to start, as `TOKENS=" "` and `TOKENS=,` get (exit code 2).
  Rule 9 says that with TOKENS set, nothing runs without a valid token, on any address, and neither
  README.md nor NOTES.md made an exception for an empty one.
- What it did: it answered `OK 1`, and its log said nothing about tokens. Stet's settings count an empty
  variable as unset, so the owner may prefer to state that as the rule.

### For the owner to decide
README.md or NOTES.md names or implies each of these. I saw them all, and they could hurt.
- **A laptop can use up a case that the large server would finish.** Queue
  `f independent a 1s 512..65536MB n=1`, and report `out_of_memory` once. Three attempts from
  `NEXT laptop memory=600MB` then report `crashed`. The case is `exhausted` until a PLAN, and a plain
  NEXT gets `OK none`, though the case never had the 1,024 MB that it was due.
- **A NEXT whose reply is lost costs its case a crash.** Three of them, each left to lapse, exhausted
  a case with one strategy that no worker had ever seen. README.md calls it safe to send any command
  again after no reply, and doesn't mention this cost.
- **Nothing shows that a case is waiting for a larger worker.** After 512 MB has run out,
  `NEXT w memory=512MB` gets `OK none` while CASES says `waiting`. A recheck does the same when only
  the strategy that has already answered would fit. (NOTES.md's open question is about that refusal.)
- **Small workers that keep asking hold up everyone.** With 100,000 cases that had run out of 512 MB,
  and 100 workers sending `NEXT w f memory=512MB` at once, another worker's NEXT took 8.7 s.
- **A data file that's cut short after a kill loses confirmed results.** With its last third gone, the
  server started with 7 of its 20 results, and logged only that it removed 228 bytes. After a clean
  stop it refuses such a file.

### What I tried, and found right
- A model of my own, written from README.md and NOTES.md, against the built program: 1,000 runs of 400
  steps, with up to five families, `memory=`, PLAN, withdrawals, rechecks, every listing and kills. Every
  reply matched, including the queue's order across families.
- 32 workers with different memory, through eight kills and stops. None of 82,749 confirmed reports was
  lost, and no worker got more memory than it named.
- Odd amounts and names, the largest numbers, every Unicode character in a note, lines at each limit
  sent in pieces, lines cut off, pipelining, HTTP and wrong tokens.
- Leases in real time: a lapse, a worker that comes back to a case that's been handed out, and one
  that's overdue. I didn't change the clock.
- A million cases, 100,000 rechecks, writes that the disk refuses, damaged and missing files, and a
  second server on the same data through a link.
- A data folder that's removed or swapped while in use. Writes get `ERR down`, though one that was sent
  at once after a swap was confirmed, and went to the folder that had been moved away.

## 2027-01-07, a second review, at 2c8154e
The code is as it was for the review above, so its findings stand. This one looked elsewhere.

### Bug
**Withdrawing a batch of results from a large independent family takes minutes.** Send:

    QUEUE f independent a 99999s 1MB n=1..400 d=1..250
    NEXT w                      100,000 times
    REPORT ID success           for each of them
    WITHDRAW ID success bug     for every hundredth, one after another, as after finding a bad worker

- Right answer: the 1,000 withdrawals take seconds at most. Each changes just one case, since the
  family is independent, and storing the last 1,000 results took 0.26 s. README.md gives a cost for
  withdrawals only in monotone families.
- What it did: they took 386 s, with two other servers busy on the machine's four cores. On a quiet
  machine each took 0.27 s, which is 4.5 minutes for the batch. The answers were right. Meanwhile
  another worker's ALIVE took up to 0.6 s.
- Each takes 8 ms in a finished family of 5,000 cases, and 50 ms in one of 20,000. Sending them at
  once doesn't help: 100 connections took 34 s for 100.

### For the owner to decide
I saw each of these, and they could hurt, but none breaks a stated rule.
- **A clock that's briefly ahead can exhaust a case.** Queue `f independent a 3600s 1MB n=1`, and set
  the clock forward two hours, a minute into the attempt. ALIVE gets `OK stop overdue`, so the worker
  reports `out_of_time`, and the whole hour counts as too little. Putting the clock right and repeating
  the PLAN leaves the case `exhausted`. Only a larger budget revived it. NOTES.md names the early stop,
  but not that it uses up the budget.
- **Setting the clock back lets a hung worker keep its case.** An attempt with a budget of 1 s began
  while the clock was 30 days ahead. Once that was put right, it still got `OK continue` 29 days later.
- **A worker that keeps getting `ERR busy` loses its case.** With `STET_MEMORY=256MB`, 838 open
  connections filled the server. A worker that connected for an ALIVE every 55 s was refused each time,
  and after five minutes its case went to another. With a hard limit of 1,024 open files, a 1 GB server
  takes only 448 connections, where README.md says about 3,000. Its log does say why.
- **Attempts can fill a server, and README.md gives no size for them.** Each took about 220 bytes. With
  `STET_MEMORY=128MB` and only 10,000 cases, NEXT began to get `ERR down` after 364,000 attempts. That
  reply says to try later, and only the log says that memory is full. A restart made some room.
- **One withdrawal in a monotone family can take 12 s,** and other writes wait for it. README.md's 2 s
  is for 3,000 results. I queued `p0=0..2` and 15 parameters of `0..1`, with success wherever the sum
  is at most 9, which took 81,470 results. Withdrawing a wrong success at the largest point then took
  8.7 s, and 12.5 s after rechecking the boundary's successes twice.
- **A script that sends many reads without waiting holds up everyone.** 100,000 `CASE` lines, or 600
  `BOUNDARY` lines, on a family of 100,000 cases kept another caller's CASE waiting for 5 s.

### What I tried, and found right
- Upgrades: 60 random histories through the builds at 056675e, 53cc2f3 and 554c4d4, and then this one,
  with kills between. The listings carried over, and withdrawing old results gave the right verdicts.
  Going back, the first two refuse the data. The third opens it correctly, though NOTES.md says that an
  older server can't.
- The clock, on the simulated one: set back by 30 s to 20 years, with and without a restart, a lease
  lapsed within the stated times. Nothing panicked with it 100 years ahead.
- 40 kills and stops during or just after a report or a withdrawal that changes much of a family of
  100,000. Each was saved whole or not at all, and no confirmed one was lost.
- 25 copies of the data folder made while it was in use. Each started, with at least as many results as
  had been confirmed. Two servers started from one copy gave different ids.
- 100,000 leases lapsing together in real time, and 6,000 on a server whose memory was full.
- Notes that look like HTTP in a connection's first line, and callers that hang up as soon as they've
  sent a report. Odd forms of TOKENS, `--listen`, `--data`, numbers and names. 1,000 strangers holding
  connections didn't keep out a caller with a token.
- A caller that stops reading a long listing, or stops partway through a line, is disconnected well
  before ten minutes. NOTES.md doesn't list those two closings, but a cut listing has no `OK`.
