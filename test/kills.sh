#!/bin/sh
# Has strace kill a real load, an amendment and a rollback before each system call that changes a
# file. large.sh can only aim a kill at a commit as a whole, while these land between any two writes.
# A backup and a restore get the same, and an I/O error at each call too.
set -e

if ! strace -o /dev/null true 2> /dev/null; then
  echo 'strace is missing, or may not trace here' > "$SKIP_FILE"
  exit 0
fi

awk 'BEGIN {
  for (second = 0; second < 60; second++)
    printf "2025-05-01T00:00:%02dZ %d %050d\n", second, second % 2 ? 20 : second % 14, second
}' > updates

answers() {
  "$PROGRAM" check "$1"
  "$PROGRAM" show "$1"
  "$PROGRAM" show "$1" --at 2025-05-01T00:00:15Z
  "$PROGRAM" history "$1" 20
  "$PROGRAM" revisions "$1"
}

# Runs a command again and again, each time on a fresh copy of the store `old` in `target`. Each run
# has the fault $2 at the next of its system calls of the kinds $1, and then the function $3 judges
# what it left, from $code and the files. The other arguments are the command, which $3 gets too.
fault_at_each_call() {
  calls=$1
  fault=$2
  judge=$3
  shift 3
  answers old > old_answers
  answers new > new_answers

  for call in $calls; do
    for count in $(seq 200); do
      rm -rf target
      cp -R old target
      code=0
      strace -o trace -f -e "inject=$call:$fault:when=$count" \
        "$PROGRAM" "$@" > /dev/null 2>&1 || code=$?
      if [ "$code" -eq 0 ] && ! grep -q INJECTED trace; then break; fi
      "$judge" "$@"
    done

    # The command made this call, and the faults ran past the last one.
    test "$count" -gt 1
    test "$code" -eq 0
  done
}

# A writer takes effect just when its journal appears, and running it again gives the new store.
judge_killed_writer() {
  test "$code" -eq 137
  if [ -e target/journal ]; then
    answers target | cmp - new_answers
    if ! cmp -s target/current old/current && ! cmp -s target/current new/current; then
      half_written=$((half_written + 1))
    fi
  else
    answers target | cmp - old_answers
    unsaved=$((unsaved + 1))
  fi

  "$PROGRAM" "$@" > /dev/null
  cmp target/current new/current
  cmp target/sealed new/sealed
  test "$(ls -A target | wc -l)" -eq 2
}

# Kills the command $1, whose operand is $2. Left alone, it turns the store `old` into `new`.
kill_writer() {
  rm -rf new
  cp -R old new
  "$PROGRAM" "$1" new "$2" > /dev/null

  unsaved=0
  half_written=0
  fault_at_each_call 'pwrite64 fsync ftruncate /^rename /^unlink' signal=KILL judge_killed_writer \
    "$1" target "$2"
  echo "$1: $unsaved kills came before the journal, and $half_written as pages were overwritten"
  test "$unsaved" -gt 0
  test "$half_written" -gt 0
}

# A copy has to take effect just if it succeeds. Only one that's killed may have done so or not.
judge_copy() {
  if [ -e target/copy.checked ]; then unmoved=$((unmoved + 1)); fi
  answers target > found
  if cmp -s found old_answers; then
    test "$code" -eq 4 || test "$code" -eq 137
    kept=$((kept + 1))
  else
    cmp found new_answers
    test "$code" -eq 0 || test "$code" -eq 137
  fi

  "$PROGRAM" "$@"
  diff -r new target
}

# Gives the fault $1 to the command in the other arguments, which copies `new` over `target`.
disturb_copy() {
  fault=$1
  shift
  kept=0
  unmoved=0
  fault_at_each_call '/^mkdir pwrite64 fsync /^rename /^unlink' "$fault" judge_copy "$@"
  echo "$1, $fault: $kept left the old state, and $unmoved a copy that wasn't tidied up"
  test "$kept" -gt 0
  test "$unmoved" -gt 0
}

"$PROGRAM" init old --page-size 256
head -n 30 updates | "$PROGRAM" load old > /dev/null
kill_writer load updates

sed -n '10,20s/^/- /p' updates | "$PROGRAM" amend old > /dev/null
kill_writer amend updates

"$PROGRAM" amend old updates > /dev/null
kill_writer rollback 1

# That amended store is now copied over another. Their sealed pages differ too, so a mixture of the
# two wouldn't pass.
rm -rf new
mv old new
"$PROGRAM" init old --page-size 256 --share 10
head -n 40 updates | "$PROGRAM" load old > /dev/null
for ending in signal=KILL error=EIO; do
  disturb_copy "$ending" backup new --to target
  disturb_copy "$ending" restore target --from new
done
