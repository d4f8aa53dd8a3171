#!/bin/sh
# Loads 40,000 updates for each season, and then makes ten amendments of 1,000 lines for each. They
# withdraw a long run of each burrow's latest updates, and add late ones all through the past. The
# answers are compared with awk's, and have to come in the time that's allowed. Then it rolls back.
set -e
export LC_ALL=C
. "$(dirname "$0")/answers.sh"
seasons=${1:-10}
amendments=$((10 * seasons))

# Recorded updates are at even seconds, and late ones at odd seconds.
awk -v seasons="$seasons" 'function line(year, second) {
  return sprintf("%d-05-01T%02d:%02d:%02dZ %d %s", year, second / 3600, second / 60 % 60,
    second % 60, rand() * 20000, statuses[1 + int(rand() * 6)])
}
BEGIN {
  split("vacant,adult on nest,one egg,chick,fledged,collapsed", statuses, ",")
  srand(1)
  for (year = 1975; year < 1975 + seasons; year++)
    for (second = 0; second < 80000; second += 2) print line(year, second) > "updates"
  for (at = 0; at < 2000 * seasons; at++)
    print line(1975 + at % seasons, 1 + 40 * int(at / seasons)) > "late"
}'

# The first $1 amendments have each withdrawn 800 updates from the end, and added 200 late ones.
log_at() {
  { head -n $((40000 * seasons - 800 * $1)) updates; head -n $((200 * $1)) late; } | sort > log
}

"$PROGRAM" init colony
"$PROGRAM" load colony updates > /dev/null
cp colony/sealed sealed_before

tail -n $((800 * amendments)) updates | tac | sed 's/^/- /' | split -l 800 -d -a 3 - withdrawn.
split -l 200 -d -a 3 late added.
for part in $(seq -f %03g 0 $((amendments - 1))); do
  cat "withdrawn.$part" "added.$part" | "$PROGRAM" amend colony > summary
done

test "$(cat summary)" = "revision $amendments: 200 added, 800 withdrawn, 0 passed over"
test "$("$PROGRAM" revisions colony | grep -c ': 200 added, 800 withdrawn$')" -eq "$amendments"
"$PROGRAM" check colony > totals
grep -qx "withdrawn updates: $((800 * amendments))" totals
cmp sealed_before colony/sealed

for revision in 0 $((amendments / 2)) "$amendments"; do
  log_at "$revision"
  expect_colony_at log 1980-05-01T03:00:00Z --revision "$revision"
  expect_colony_at log 2025-01-01T00:00:00Z --revision "$revision"
  expect_history log 777 --revision "$revision"
done

# These are all the updates that were withdrawn, and the 20,000 before them.
withdrawn=$((800 * amendments))
test "$(tail -n $((withdrawn + 20000)) updates | "$PROGRAM" load colony)" = \
  "0 recorded, 20000 already there, $withdrawn still withdrawn"

# Other scripts run beside this one, so a command has several tries to take under $1 milliseconds.
expect_within() {
  for try in $(seq 30); do
    start=$(date +%s%N)
    "$2" > /dev/null
    took=$((($(date +%s%N) - start) / 1000000))
    if [ "$took" -lt "$1" ]; then echo "$2: $took ms"; return; fi
    sleep 1
  done

  echo "$2 took $took ms" >&2
  exit 1
}

whole_colony() { "$PROGRAM" show colony; }
one_history() { "$PROGRAM" history colony 777; }
one_line() { echo "1974-05-01 $try late" | "$PROGRAM" amend colony; }

expect_within 1000 whole_colony
expect_within 100 one_history
expect_within 100 one_line

# Rolls back to revision $1, which has to print $2 and then give that revision's answers.
expect_rollback() {
  start=$(date +%s%N)
  test "$("$PROGRAM" rollback colony "$1")" = "$2"
  echo "rollback to $1: $((($(date +%s%N) - start) / 1000000)) ms"
  log_at "$1"
  latest=$("$PROGRAM" revisions colony | wc -l)
  expect_colony_at log 1980-05-01T03:00:00Z --revision "$latest"
  expect_colony_at log 2025-01-01T00:00:00Z --revision "$latest"
  expect_history log 777
}

# Each try of one_line added an update. The last of these takes back the rollback before it.
expect_rollback $((amendments - 1)) "800 put back, $((200 + try)) taken out"
expect_rollback 0 "$((800 * (amendments - 1))) put back, $((200 * (amendments - 1))) taken out"
expect_rollback "$amendments" "$((200 * amendments)) put back, $((800 * amendments)) taken out"
"$PROGRAM" check colony > /dev/null
cmp sealed_before colony/sealed
