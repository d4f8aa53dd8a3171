#!/bin/sh
# Runs the backup and the restore just as README.md shows them, on real files.
set -e
project=$(dirname "$0")/..
ln -s "$PROGRAM" burrows

shown=$(sed -n '/backup/s/^    \$ //p' "$project/README.md")
test "$(echo "$shown" | wc -l)" -eq 2
backup() { sh -c "$(echo "$shown" | head -n 1)"; }
restore() { sh -c "$(echo "$shown" | tail -n 1)"; }

failures=0

# Runs one case from nothing, and goes on to the next if it fails.
try() {
  rm -rf colony backup disk
  set +e
  (set -ex; "$@") > log 2>&1
  code=$?
  set -e
  if [ "$code" -eq 0 ]; then return; fi
  echo "failed: $*" >&2
  tail -n 4 log >&2
  failures=$((failures + 1))
}

fails() { if "$@"; then return 1; fi; }

# This one has 20 updates in its pages, and 20 more in a journal.
killed_store() { cp -R "$project/src/first_format" "$1" && chmod -R u+w "$1"; }

egg='2025-05-01T00:00:00Z 1 egg'
chick='2025-06-01T00:00:00Z 1 chick'

a_second_backup_is_restored() {
  ./burrows init colony
  ./burrows set colony 1 egg --at 2025-05-01
  backup
  ./burrows set colony 1 chick --at 2025-06-01
  backup
  ./burrows set colony 1 wrong --at 2025-07-01
  restore
  test "$(./burrows history colony 1)" = "$(printf '%s\n' "$egg" "$chick")"
}

a_linked_store_is_copied() {
  ./burrows init disk/colony
  ln -s disk/colony colony
  ./burrows set colony 1 egg --at 2025-05-01
  backup
  ./burrows set colony 1 wrong --at 2025-06-01
  test "$(./burrows show backup)" = "$egg"
  restore
  test "$(./burrows show disk/colony)" = "$egg"
}

no_store_makes_no_backup() {
  fails backup
  test ! -e colony
  test ! -e backup
}

no_backup_leaves_the_journal() {
  killed_store colony
  fails restore
  ./burrows check colony | grep -qx 'updates: 40'
}

# Runs $1 while the store's lock is held, with flock's option $2.
it_waits_for_the_lock() {
  ./burrows init colony
  backup
  ./burrows set colony 1 egg --at 2025-05-01
  exec 9< colony
  flock "$2" 9
  "$1" 9<&- &
  sleep 1
  kill -0 $!
  fails cmp -s colony/current backup/current
  flock -u 9
  wait $!
  cmp colony/current backup/current
}

try a_second_backup_is_restored
try a_linked_store_is_copied
try no_store_makes_no_backup
try no_backup_leaves_the_journal
try it_waits_for_the_lock backup --exclusive
try it_waits_for_the_lock restore --shared

test "$failures" -eq 0
