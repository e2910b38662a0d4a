# spool

A spool of comments that knows when it is swamped. SPEC.md says what it is for.
