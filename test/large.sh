#!/bin/sh
# Fifty seasons of a colony of 10,000 burrows, a million updates in all. One load is killed as it
# seals pages and another as it commits, and the answers are compared with awk's.
set -e
export LC_ALL=C
. "$(dirname "$0")/answers.sh"

awk 'BEGIN {
  split("vacant,adult on nest,one egg,chick,fledged,collapsed", statuses, ",")
  srand(1)
  for (year = 1975; year < 2025; year++)
    for (second = 0; second < 20000; second++)
      printf "%d-05-01T%02d:%02d:%02dZ %d %s\n", year, second / 3600, second / 60 % 60, second % 60,
        rand() * rand() * 10000, statuses[1 + int(rand() * 6)]
}' > updates

expect_updates() {
  "$PROGRAM" check colony > totals
  grep -qx "updates: $1" totals
}

is_sealing() { [ "$(wc -c < colony/sealed)" -gt "$(wc -c < half/sealed)" ]; }
is_committing() { [ -e colony/journal ]; }
is_only_sealing() { is_sealing && ! is_committing && cmp -s half/current colony/current; }

# Loads the later half, and kills the load as soon as the test $1 passes. The kill only counts if it
# ended the load, and the files that it left pass the test $2. A commit takes just a few
# milliseconds, so a kill that comes too late is tried again, from a fresh copy of the first half.
kill_load_when() {
  for attempt in $(seq 30); do
    rm -rf colony
    cp -R half colony
    : > output
    "$PROGRAM" load colony later > output 2>&1 &
    loader=$!
    until "$1" || [ -s output ] || ! kill -0 "$loader" 2> /dev/null; do :; done
    kill -KILL "$loader" 2> /dev/null || true
    code=0
    wait "$loader" || code=$?
    if [ "$code" -eq 137 ] && "$2"; then return; fi
    if [ "$code" -ne 137 ] && [ "$code" -ne 0 ]; then cat output >&2; exit 1; fi
  done

  echo "none of $attempt kills landed while $2" >&2
  exit 1
}

"$PROGRAM" init half
head -n 500000 updates | "$PROGRAM" load half
tail -n +500001 updates > later

# Before its journal is saved, a killed load leaves nothing, and can be run again.
kill_load_when is_sealing is_only_sealing
expect_updates 500000
expect_colony_at updates 1990-05-01T03:00:00Z
test "$("$PROGRAM" load colony later)" = '500000 recorded, 0 already there'
mv colony reloaded

# After that it leaves everything. Queries read through the journal, and the next writer finishes it.
kill_load_when is_committing is_committing
expect_updates 1000000
expect_colony_at updates 1990-05-01T03:00:00Z
expect_colony_at updates 2025-01-01T00:00:00Z
test "$("$PROGRAM" load colony later)" = '0 recorded, 500000 already there'
test ! -e colony/journal
expect_updates 1000000

cmp reloaded/current colony/current
cmp reloaded/sealed colony/sealed
head -c "$(wc -c < half/sealed)" colony/sealed | cmp - half/sealed

for moment in 1975-05-01T00:00:00Z 1990-05-01T03:00:00Z 2012-01-01T00:00:00Z 2025-01-01T00:00:00Z; do
  expect_colony_at updates "$moment"
done

for burrow in 0 777 9000; do expect_history updates "$burrow"; done
