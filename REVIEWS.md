# Reviews

## 2027-01-07, at 9a92a5c

### Bugs, worst first
**1. A small server that follows README.md's advice on memory can't store a result.** Start it with
`STET_MEMORY=256MB`, which stands for a container of that size, and send:

    QUEUE f0 monotone a 1s 1MB n=1..100000
    QUEUE f1 monotone a 1s 1MB n=1..100000
    NEXT w f0                 15 times, and the last gets ID15, at n=93751
    REPORT ID15 success

- Right answer: `OK`, with the result stored. README.md asks that the cases take under half of the
  server's memory, and says that it's a "nearly full" server that can't save a large change. These
  take 80 MB by its figures, and the whole process 85 MB after a restart, which is a third.
- What it did: it closed the connection with no reply, logged `task stopped: Memory`, and stored
  nothing. Sending the report again, as README.md advises, fails in the same way each time, even
  after a restart. It got `OK` once the server was restarted with 512 MB.
- Likewise: with 200 MB and just `f0`, the report at n=87501. With 256 MB and three such families, the
  one at n=75001. With 256 MB and two families of 16 parameters, a WITHDRAW. The servers that I tried
  with 384 MB or more, and their cases under half of that, stored everything.

**2. An empty TOKENS lets everyone in, with no warning.** Start it with `TOKENS=` in its environment,
as `TOKENS=$(cat missing-file)` gives, listening on the loopback address, as it would behind a tunnel.
Send `QUEUE f monotone a 1s 1MB n=1` as the first line.

- Right answer: `ERR denied`, or a refusal to start, as `TOKENS=" "` and `TOKENS=,` get (exit code 2).
  Rule 9 says that with TOKENS set, nothing runs without a valid token, on any address, and neither
  README.md nor NOTES.md made an exception for an empty one.
- What it did: it answered `OK 1`, and its log said nothing about tokens. Stet's settings count an empty
  variable as unset, so the owner may prefer to state that as the rule.

### For the owner to decide
README.md or NOTES.md names or implies each of these. I saw them all, and they could hurt.
- **A laptop can use up a case that the large server would finish.** Queue
  `f independent a 1s 512..65536MB n=1`, and report `out_of_memory` once. Three attempts from
  `NEXT laptop memory=600MB` then report `crashed`. The case is `exhausted` until a PLAN, and a plain
  NEXT gets `OK none`, though the case never had the 1,024 MB that it was due.
- **A NEXT whose reply is lost costs its case a crash.** Three of them, each left to lapse, exhausted
  a case with one strategy that no worker had ever seen. README.md calls it safe to send any command
  again after no reply, and doesn't mention this cost.
- **Nothing shows that a case is waiting for a larger worker.** After 512 MB has run out,
  `NEXT w memory=512MB` gets `OK none` while CASES says `waiting`. A recheck does the same when only
  the strategy that has already answered would fit. (NOTES.md's open question is about that refusal.)
- **Small workers that keep asking hold up everyone.** With 100,000 cases that had run out of 512 MB,
  and 100 workers sending `NEXT w f memory=512MB` at once, another worker's NEXT took 8.7 s.
- **A data file that's cut short after a kill loses confirmed results.** With its last third gone, the
  server started with 7 of its 20 results, and logged only that it removed 228 bytes. After a clean
  stop it refuses such a file.

### What I tried, and found right
- A model of my own, written from README.md and NOTES.md, against the built program: 1,000 runs of 400
  steps, with up to five families, `memory=`, PLAN, withdrawals, rechecks, every listing and kills. Every
  reply matched, including the queue's order across families.
- 32 workers with different memory, through eight kills and stops. None of 82,749 confirmed reports was
  lost, and no worker got more memory than it named.
- Odd amounts and names, the largest numbers, every Unicode character in a note, lines at each limit
  sent in pieces, lines cut off, pipelining, HTTP and wrong tokens.
- Leases in real time: a lapse, a worker that comes back to a case that's been handed out, and one
  that's overdue. I didn't change the clock.
- A million cases, 100,000 rechecks, writes that the disk refuses, damaged and missing files, and a
  second server on the same data through a link.
- A data folder that's removed or swapped while in use. Writes get `ERR down`, though one that was sent
  at once after a swap was confirmed, and went to the folder that had been moved away.
