# Notes

## Open questions about the spec
None.

## Rules that must always hold
1. Running out of time or memory, crashing or going silent is never recorded as a success or a
   failure.
2. A case is skipped only when a standing result implies its outcome under its family's declared
   rule. A result is standing once it's stored, unless it has been withdrawn.
3. A result that the server confirmed is never lost or changed, whatever arrives later.
4. Standing results that contradict each other are both flagged.
5. An unfinished case comes back until it has used all that its family allows. A strategy never gets
   a budget that it has run out of on that case, or one that's larger than the family allows.
6. No worker is given a case that another worker is known to be running, or one that's settled and
   has no open recheck.
7. Within the limit on its line, a report's note never decides whether its outcome is stored, or
   which outcome that is.
8. Silence never uses up a budget, and one attempt never counts as more than one crash at a time.
9. If TOKENS is set at all, nothing runs without a valid token, on any address.
10. A withdrawn result stays on record, and never settles, skips or contradicts anything again. Every
    standing result still counts in full.
11. Only WITHDRAW stops a result from counting, and only the result that it names.
12. A recheck that runs out of budget, crashes, goes silent or is cancelled changes no verdict.
13. No worker is given a memory budget larger than it said it has.
14. A NEXT that names no memory is limited by none, whatever was named before.
15. A case is never exhausted by crashes on less memory than it was due, and never goes round small
    workers forever.
16. A request that the server has no memory for is told so, and changes nothing.

## Other rules that a user would notice
- A point is smaller than another if none of its parameters is larger, so `n=2 d=5` and `n=5 d=2` say
  nothing about each other. Under the monotone rule, a failure implies failure at every larger point.
- A case for which standing results imply both verdicts isn't settled, so it's computed. One for which
  they imply just one stays skipped, even if the result that implies it is contradicted.
- A family's rule is fixed when it's queued.
- Among the rechecks, and then among the other cases, the one with the fewest tries goes first, across
  all families. Ties go from the middle of a family outward by halving, so that early results settle
  many cases.
- Among a case's strategies, the one with the fewest tries goes next, and ties go by the plan's order.
  Only an open recheck holds back those that have answered. A withdrawal alone doesn't.
- A worker's memory passes over each strategy that it's too small for on the case, so another may go
  out of turn. It never lets a strategy that a recheck holds back go early.
- A case that no worker has the memory for stays `waiting`, and holds up no other, even if it's a
  recheck. A family's first amount is that of its current plan.
- Whether an attempt was lowered is fixed when it's handed out, whatever is due later. One that was
  saved by a server which didn't record that counts as not lowered.
- A lowered attempt that runs out of time uses up that budget as usual.
- A worker that holds a case when its recheck opens carries on, and the recheck is `running`. Any new
  answer at that case ends the recheck, even from an attempt that began before it. An answer that only
  implies the case doesn't, and nor does a repeated report.
- `RECHECK family` counts a case once, even if BOUNDARY lists it with both verdicts.
- Silence counts as a try, so the case comes back behind those with fewer.
- A silent worker that comes back may carry on. If its case was handed out meanwhile, both run it
  until one answers.
- Only `OK continue` or an accepted report takes a lapse back, so `OK stop overdue` and
  `OK stop settled` don't. An overdue worker that keeps calling and never reports lapses too.
- A lapse counts even if its case is settled, which shows if it's later rechecked, or if a
  contradiction or a withdrawal unsettles it.
- After a PLAN has forgiven a lapse, its attempt counts again if it reports `crashed`, or renews its
  lease and lapses again.
- A lapse that was saved by a server which didn't count them still doesn't count.
- An older server may refuse the data that this one saves, so going back to it takes a backup.
- The first start on an older server's data takes a second or two longer for each 100,000 cases that
  have run out of memory. If it has no room to save what they need, small workers' NEXTs are slower.
- A lease lapses only after the server has listened for five minutes without hearing from its worker.
  An ALIVE or a REPORT that gets `ERR down` counts as hearing from it, but `OK stop overdue` doesn't.
  Time doesn't count while the server is frozen or waiting for a stuck disk, and a restart begins the
  five minutes again. Changing the clock never shortens them, and setting it back can add up to ten.
- `overdue` goes by the server's clock, so setting that forward can stop an attempt early.
- Repeating a report changes nothing, and the first note stands. A different outcome for the same
  attempt is kept as well. Repeating a withdrawal keeps its first time and reason.
- Where several standing results would do, a listing names the first that arrived. After "against",
  CONFLICTS prefers a result at the same case to one that only implies the opposite.
- A server from before WITHDRAW didn't save the order in which results arrived. So when one of its
  results takes a withdrawn one's place, the first is picked by the times of their reports.
- A note's words are joined by single spaces. Bytes that aren't UTF-8 become U+FFFD, as do line and
  paragraph separators, marks of text direction, and control characters other than tab, CR and FF.
- A line's size is counted as it was sent, without its LF or CR LF. So a note ends with `[cut]` even
  if only spaces were cut off.
- With TOKENS, a first line of over 8,192 bytes gets `ERR too_long`, even if it's a REPORT.
- A PLAN doesn't affect the attempts that are already running.
- Nothing is ever deleted, and a family's cases can't be changed.
- A QUEUE of a name that's taken gets `ERR exists` even if there's no room for it, so long as there's
  the memory to read its parameters.
- A listing that runs out of memory may have sent some of its rows before its `ERR down`.
- The server closes a connection after a line that isn't a command or is too long, after a refused
  token, and after ten minutes of silence. It also does if the caller stops partway through a line or
  stops reading, or if there's no memory even to read its line. With no TOKENS, AUTH isn't a command.
