#!/bin/sh
# Tests what swamps the spool with the built program, $PROGRAM, and the kernel's own dates.
set -eu
. "$(dirname "$0")/self_checking.sh"

begin() {
  rm -rf s later
  mkdir later
  "$PROGRAM" init s --target 100ms --interval 1s --fresh 1h
}

send_later='sleep 1.5; mv later/* s/inbox'

begin_backlog() {
  begin
  write_comment s/inbox/c1 budget 'sleep 0.3'
  write_comment s/inbox/c2 budget "$send_later"
  write_comment s/inbox/c3 arts
  for id in c4 c5 c6; do write_comment s/inbox/$id budget; done
  write_comment s/inbox/c7 garden
}

begin_backlog
write_comment later/r1 budget '' '"parent": "c4"'
expect_order "c1 c2 c3 c6 c7 c5 c4 r1"

begin_backlog
write_comment later/u1 budget '' '"urgent": true'
expect_order "c1 c2 u1 c3 c6 c7 c5 c4"

# A spike frees two older replies.
begin
write_comment s/inbox/c0 arts "$send_later"
write_comment s/inbox/r1 budget 'sleep 1.5' '"parent": "c1"'
write_comment s/inbox/r2 budget '' '"parent": "c1"'
for id in c1 c2 c3 c4; do write_comment later/$id budget; done
write_comment later/c5 garden
expect_order "c0 c1 r1 r2 c2 c3 c4 c5"
