#!/bin/sh
# Fifty seasons of a colony of 10,000 burrows, a million updates in all. Loads are killed at several
# points along the way, and the answers are compared with awk's.
set -e
export LC_ALL=C

awk 'BEGIN {
  split("vacant,adult on nest,one egg,chick,fledged,collapsed", statuses, ",")
  srand(1)
  for (year = 1975; year < 2025; year++)
    for (second = 0; second < 20000; second++)
      printf "%d-05-01T%02d:%02d:%02dZ %d %s\n", year, second / 3600, second / 60 % 60, second % 60,
        rand() * rand() * 10000, statuses[1 + int(rand() * 6)]
}' > updates

expect_colony_at() {
  awk -v at="$1" '$1 <= at { last[$2] = $0 } END { for (burrow in last) print last[burrow] }' updates |
    sort -k2,2n > expected
  "$PROGRAM" show colony --at "$1" > actual
  cmp expected actual
}

"$PROGRAM" init colony
head -n 500000 updates | "$PROGRAM" load colony
tail -n +500001 updates > later
cp colony/sealed sealed_before

for delay in 0.1 0.4 0.8 1.2; do
  "$PROGRAM" load colony later &
  loader=$!
  sleep "$delay"
  kill -KILL "$loader" 2> /dev/null || true  # It may have finished.
  wait "$loader" || true
  "$PROGRAM" check colony > totals
  grep -Eqx 'updates: (500000|1000000)' totals
  expect_colony_at 1990-05-01T03:00:00Z
done

"$PROGRAM" load colony later
"$PROGRAM" check colony > totals
grep -qx 'updates: 1000000' totals
head -c "$(wc -c < sealed_before)" colony/sealed | cmp - sealed_before

for moment in 1975-05-01T00:00:00Z 1990-05-01T03:00:00Z 2012-01-01T00:00:00Z 2025-01-01T00:00:00Z; do
  expect_colony_at "$moment"
done

for burrow in 0 777 9000; do
  awk -v burrow="$burrow" '$2 == burrow' updates > expected
  "$PROGRAM" history colony "$burrow" > actual
  cmp expected actual
done
