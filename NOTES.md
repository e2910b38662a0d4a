# Notes

## Open questions
- **What is a burst?** It could be a short spell of long waits, or a short spell of arrivals. Neither
  changes the mode here. So one spike of comments with nothing after it is worked off in arrival
  order, however long that takes. If comments keep coming while it stands, that's overload.
- **What is the catch-up share a share of?** It's taken to be of the comments that are claimed, and
  not of the checkers' time, which nobody knows until a check has ended.
- **What becomes of a reply whose parent will never be released?** If the parent was rejected or set
  aside, the reply is set aside. If the parent hasn't arrived, the reply waits with no time limit.

## Rules that must always hold
1. Every comment is checked, waiting or set aside. None is silently dropped, even if a worker is
   killed or the power fails.
2. A reply is never released before its parent.
3. A burst shorter than the chosen interval never changes the mode.
4. Catch-up work always keeps its minimum share.
5. Under overload, one furious discussion doesn't bury the others. Otherwise comments are checked in
   the order that they arrived.
6. No comment is released unless its checker passed it, and no two workers check it at once.
