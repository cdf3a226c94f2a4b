# Notes

## Rules that must always hold
1. A worker that runs out of time or memory, crashes or goes silent changes no verdict, and nor does a
   recheck that ends without an answer. Silence never uses up a budget, and one attempt never counts
   as more than one crash at a time.
2. A case is skipped only when a standing result implies its outcome under its family's declared rule.
3. A result that the server confirmed is never lost or changed, whatever arrives later. It stands, and
   counts in full, until a WITHDRAW names it. It then stays on record, but never settles, skips or
   contradicts anything again.
4. Standing results that contradict each other are both flagged.
5. An unfinished case comes back until it has used all that its family allows. Crashes on less memory
   than it was due never exhaust it, but it never goes round small workers forever.
6. A strategy never gets a budget that it has run out of on that case, or one that's larger than the
   family allows. It never gets more memory than that very NEXT named, and a NEXT that names none is
   limited by none.
7. No worker is given a case that another worker is known to be running, or one that's settled and has
   no open recheck.
8. Within the limit on its line, a report's note never decides whether its outcome is stored, or which
   outcome that is.
9. If TOKENS is set at all, nothing runs without a valid token, on any address.
10. A request that the server has no memory for is told so, and changes nothing.

## Other rules that a user would notice

### Families and results
- Nothing is ever deleted, and a family's rule and cases are fixed when it's queued.
- A case for which standing results imply both verdicts isn't settled, so it's computed. One for which
  they imply just one stays skipped, even if the result that implies it is contradicted.
- A repeated report or withdrawal changes nothing, so the first one's time and words stand. A different
  outcome for the same attempt is kept as well.
- Where several standing results would do, a listing names the first that arrived. After "against",
  CONFLICTS prefers a result at the same case to one that only implies the opposite.

### The queue
- Among the rechecks, and then among the other cases, the one with the fewest tries goes first, across
  all families. Every attempt is a try, even one that lapses. Ties go from the middle of a family outward.
- Among a case's strategies, the one with the fewest tries goes next, and ties go by the plan's order.
  Only an open recheck holds back those that have answered.
- A small worker may get a strategy out of turn, but never one that a recheck holds back. The first
  amount that it has to have is that of the family's current plan.
- An attempt's budgets, and whether it was lowered, are fixed when it's handed out. A PLAN doesn't
  affect the attempts that are already running.

### Rechecks
- A worker that holds a case when its recheck opens carries on, and the recheck is `running`. Its answer
  ends the recheck, as does a new answer from any other attempt at that case, however old.
- `RECHECK family` counts a case once, even if BOUNDARY lists it with both verdicts.

### Leases
- A lease lapses only after the server has listened for five minutes without hearing from its worker.
  An ALIVE or a REPORT that gets `ERR down` counts as hearing from it. One that gets `OK stop overdue`
  doesn't, so an overdue worker that keeps calling and never reports lapses too.
- That time doesn't count while the server is frozen or waiting for a stuck disk, and a restart begins
  the five minutes again. Changing the clock never shortens them, and setting it back can add up to ten.
- A silent worker that comes back may carry on. If its case was handed out meanwhile, both run it until
  one answers.
- A lapse counts even if its case is settled, and `OK stop settled` doesn't take it back. That shows if
  the case is later rechecked, or if a contradiction or a withdrawal unsettles it.
- After a PLAN has forgiven a lapse, its attempt counts again if it reports `crashed`, or renews its
  lease and lapses again.

### Lines and connections
- A note's words are joined by single spaces. Bytes that aren't UTF-8 become U+FFFD, as do line and
  paragraph separators, marks of text direction, and control characters other than tab, CR and FF.
- A line's size is counted as it was sent, without its LF or CR LF. So a note ends with `[cut]` even if
  only spaces were cut off.
- With TOKENS, a first line of over 8,192 bytes gets `ERR too_long`, even if it's a REPORT. With no
  TOKENS, AUTH isn't a command.
- The server closes a connection after a line that isn't a command or is too long, after a refused
  token, and after ten minutes of silence. It also does if the caller stops partway through a line or
  stops reading, or if there's no memory even to read its line.
- A QUEUE of a name that's taken gets `ERR exists` even if there's no room for it, so long as there's
  the memory to read its parameters.
- A listing that runs out of memory may have sent some of its rows before its `ERR down`.

### Data from older servers
- An older server may refuse the data that this one saves, so going back to it takes a backup.
- An attempt counts as lowered, and a lapse as a crash, only if the server that saved it recorded that.
  If it didn't record the order in which results arrived, the times of their reports give it.
- The first start on an older server's data takes a second or two longer for each 100,000 cases that
  have run out of memory. If it has no room to save what they need, small workers' NEXTs are slower.
