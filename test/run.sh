#!/bin/sh
# Runs each command of the built program, $PROGRAM, on real files.
set -e

"$PROGRAM" init colony
"$PROGRAM" set colony 12 'one egg' --at 2025-05-01
"$PROGRAM" set colony 12 chick --at 2025-07-01

test "$("$PROGRAM" show colony)" = '2025-07-01T00:00:00Z 12 chick'
test "$("$PROGRAM" show colony --at 2025-06-01)" = '2025-05-01T00:00:00Z 12 one egg'
test "$("$PROGRAM" history colony 12 | wc -l)" -eq 2

code=0
"$PROGRAM" set colony 12 vacant --at 2024-01-01 2> error || code=$?
test "$code" -eq 1
grep -q 'already has a later update' error

# A load that can't print its summary has still saved its updates.
code=0
echo '2025-08-01 12 fledged' | "$PROGRAM" load colony > /dev/full 2> error || code=$?
test "$code" -eq 4
test "$("$PROGRAM" show colony)" = '2025-08-01T00:00:00Z 12 fledged'

test "$(echo '- 2025-08-01 12 fledged' | "$PROGRAM" amend colony)" = \
  'revision 1: 0 added, 1 withdrawn, 0 passed over'
"$PROGRAM" backup colony --to backup
test "$("$PROGRAM" rollback colony 0)" = '1 put back, 0 taken out'
test "$("$PROGRAM" revisions colony | tail -n 1)" = 'revision 2: 1 added, 0 withdrawn'

"$PROGRAM" restore colony --from backup
test "$("$PROGRAM" revisions colony)" = 'revision 1: 0 added, 1 withdrawn'
test "$("$PROGRAM" pages colony | head -n 1)" = \
  'current page 1: burrows 0 and up, the start to now, 3 entries, 0 copied'
"$PROGRAM" check colony > totals
grep -qx 'updates: 3' totals
