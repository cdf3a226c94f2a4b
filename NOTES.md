# Notes

## Open questions about the spec
- **What does "smaller" mean with several parameters?** Here a point is smaller if none of its
  parameters is larger. So `n=2 d=5` and `n=5 d=2` say nothing about each other. The rule is also
  used backward: a failure implies failure at every larger point.
- **How far should a contradiction spread doubt?** A case for which stored results imply both
  outcomes isn't settled, so it's computed. A case for which they imply just one stays skipped, even
  if the result that implies it is contradicted. The spec gives no way to withdraw a result or a
  rule, so there is none.
- **Can the rule be declared later?** Here it's declared when the family is queued, and is fixed.

## Rules that must always hold
1. Running out of time or memory, crashing or going silent is never recorded as a success or a
   failure.
2. A case is skipped only when a stored result implies its outcome under its family's declared rule.
3. A result that the server confirmed is never lost or changed, whatever arrives later.
4. Results that contradict each other are both flagged.
5. An unfinished case comes back with another strategy or a larger budget, until it has used all
   that its family allows. No budget is larger than the family allows.
6. No worker is given a case that's settled, or that another worker is known to be running.
