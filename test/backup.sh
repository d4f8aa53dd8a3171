#!/bin/sh
# Runs the backup and the restore just as README.md shows them, on real files.
set -e
project=$(dirname "$0")/..
ln -s "$PROGRAM" burrows

shown=$(sed -n '/backup/s/^    \$ //p' "$project/README.md")
test "$(echo "$shown" | wc -l)" -eq 2
backup() { sh -c "$(echo "$shown" | head -n 1)"; }
restore() { sh -c "$(echo "$shown" | tail -n 1)"; }

failures=0

# Runs one case from nothing, and goes on to the next if it fails.
try() {
  rm -rf colony backup disk
  set +e
  (set -ex; "$@") > log 2>&1
  code=$?
  set -e
  if [ "$code" -eq 0 ]; then return; fi
  echo "failed: $*" >&2
  tail -n 4 log >&2
  failures=$((failures + 1))
}

fails() { if "$@"; then return 1; fi; }

# This one has 20 updates in its pages, and 20 more in a journal.
killed_store() { cp -R "$project/src/first_format" "$1" && chmod -R u+w "$1"; }

egg='2025-05-01T00:00:00Z 1 egg'
chick='2025-06-01T00:00:00Z 1 chick'

a_second_backup_is_restored() {
  ./burrows init colony
  ./burrows set colony 1 egg --at 2025-05-01
  backup
  ./burrows set colony 1 chick --at 2025-06-01
  backup
  ./burrows set colony 1 wrong --at 2025-07-01
  restore
  test "$(./burrows history colony 1)" = "$(printf '%s\n' "$egg" "$chick")"
}

a_linked_store_is_copied() {
  ./burrows init disk/colony
  ln -s disk/colony colony
  ./burrows set colony 1 egg --at 2025-05-01
  backup
  ./burrows set colony 1 wrong --at 2025-06-01
  test "$(./burrows show backup)" = "$egg"
  restore
  test "$(./burrows show disk/colony)" = "$egg"
}

no_store_makes_no_backup() {
  fails backup
  test ! -e colony
  test ! -e backup
}

no_backup_leaves_the_journal() {
  killed_store colony
  fails restore
  ./burrows check colony | grep -qx 'updates: 40'
}

# Runs $1 while the store's lock is held, with flock's option $2.
it_waits_for_the_lock() {
  ./burrows init colony
  backup
  ./burrows set colony 1 egg --at 2025-05-01
  exec 9< colony
  flock "$2" 9
  "$1" 9<&- &
  sleep 1
  kill -0 $!
  fails cmp -s colony/current backup/current
  flock -u 9
  wait $!
  cmp colony/current backup/current
}

a_private_store_stays_private() {
  (umask 077; ./burrows init colony)
  backup
  test "$(stat -c %a backup backup/* | paste -sd " ")" = '700 600 600'
  chmod 660 colony/*
  restore
  test "$(stat -c %a colony colony/* | paste -sd " ")" = '700 660 660'
}

sound_states='healthy killed'
states="$sound_states missing empty garbled shortened lost_file mixed foreign_journal"

# Puts the folder $1 in the state $2, with answers of its own. If $3 is `linked`, it's elsewhere.
make_state() {
  if [ "$2" = missing ]; then return; fi
  if [ "$3" = linked ]; then mkdir -p disk; ln -s "disk/$1" "$1"; set -- "disk/$1" "$2"; fi
  if [ "$2" = empty ]; then mkdir "$1"; return; fi
  killed_store "$1"
  if [ "$2" = killed ]; then return; fi
  ./burrows set "$1" 1 "egg in $1" --at 2025-05-01
  head -c 256 "$1/current" > older_header
  echo "2025-04-01 2 late in $1" | ./burrows amend "$1"
  case $2 in
    garbled) printf garbled | dd of="$1/sealed" bs=1 seek=300 conv=notrunc ;;
    shortened) truncate -s -1 "$1/current" ;;
    lost_file) rm "$1/sealed" ;;
    mixed) dd if=older_header of="$1/current" conv=notrunc ;;
    foreign_journal) cp "$project/src/first_format/journal" "$1" ;;
  esac
}

answers() { for query in check show pages revisions; do ./burrows "$query" "$1"; done; }

# Every name and byte that's in either place.
contents() {
  for path in colony colony/* backup backup/*; do
    if [ -f "$path" ]; then cksum "$path"; elif [ -e "$path" ]; then echo "$path"; fi
  done
}

# The command $1 copies the folder $2, in the state $3, over the folder $4, in the state $5. A sound
# store has to arrive whole and separate, whatever was there. Anything else has to change nothing.
it_copies_a_sound_store_or_nothing() {
  make_state "$2" "$3" "$6"
  make_state "$4" "$5" "$6"
  contents > before
  case " $sound_states " in
    *" $3 "*)
      answers "$2" > expected
      "$1"
      contents | grep -F "$2" > source_after
      grep -F "$2" before | cmp - source_after
      ./burrows set "$2" 1 later
      answers "$4" > actual
      cmp expected actual
      ./burrows set "$4" 1 later
      ./burrows check "$4"
      ;;
    *)
      fails "$1"
      contents | cmp - before
      ;;
  esac
}

for source in $states; do
  for target in $states; do
    for place in plain linked; do
      try it_copies_a_sound_store_or_nothing backup colony "$source" backup "$target" "$place"
      try it_copies_a_sound_store_or_nothing restore backup "$source" colony "$target" "$place"
    done
  done
done

try a_second_backup_is_restored
try a_linked_store_is_copied
try no_store_makes_no_backup
try no_backup_leaves_the_journal
try a_private_store_stays_private
try it_waits_for_the_lock backup --exclusive
try it_waits_for_the_lock restore --shared

test "$failures" -eq 0
