#!/bin/sh
# Has strace kill a real load, an amendment and a rollback before each system call that changes a
# file. large.sh can only aim a kill at a commit as a whole, while these land between any two writes.
# A backup and a restore get the same, and an I/O error at each call too.
set -e

if ! strace -o /dev/null true 2> /dev/null; then
  echo 'strace is missing, or may not trace here' > "$SKIP_FILE"
  exit 0
fi

awk 'BEGIN {
  for (second = 0; second < 60; second++)
    printf "2025-05-01T00:00:%02dZ %d %050d\n", second, second % 2 ? 20 : second % 14, second
}' > updates

answers() {
  "$PROGRAM" check "$1"
  "$PROGRAM" show "$1"
  "$PROGRAM" show "$1" --at 2025-05-01T00:00:15Z
  "$PROGRAM" history "$1" 20
  "$PROGRAM" revisions "$1"
}

# Runs the command $1 with the operand $2, starting from the store in `before`.
kill_at_each_call() {
  rm -rf after
  cp -R before after
  "$PROGRAM" "$1" after "$2" > /dev/null
  answers before > answers_before
  answers after > answers_after

  unsaved=0
  half_written=0
  for call in pwrite64 fsync ftruncate /^rename /^unlink; do
    for count in $(seq 200); do
      rm -rf colony
      cp -R before colony
      code=0
      strace -o /dev/null -f -e "inject=$call:signal=KILL:when=$count" \
        "$PROGRAM" "$1" colony "$2" > /dev/null 2>&1 || code=$?
      if [ "$code" -eq 0 ]; then break; fi
      test "$code" -eq 137

      # The command takes effect just when its journal appears.
      if [ -e colony/journal ]; then
        answers colony | cmp - answers_after
        if ! cmp -s colony/current before/current && ! cmp -s colony/current after/current; then
          half_written=$((half_written + 1))
        fi
      else
        answers colony | cmp - answers_before
        unsaved=$((unsaved + 1))
      fi

      "$PROGRAM" "$1" colony "$2" > /dev/null
      cmp colony/current after/current
      cmp colony/sealed after/sealed
      test "$(ls -A colony | wc -l)" -eq 2
    done

    # The command made this call, and the kills ran past the last one.
    test "$count" -gt 1
    test "$code" -eq 0
  done

  echo "$1: $unsaved kills came before the journal, and $half_written as pages were overwritten"
  test "$unsaved" -gt 0
  test "$half_written" -gt 0
}

"$PROGRAM" init before --page-size 256
head -n 30 updates | "$PROGRAM" load before > /dev/null
kill_at_each_call load updates

sed -n '10,20s/^/- /p' updates | "$PROGRAM" amend before > /dev/null
kill_at_each_call amend updates

"$PROGRAM" amend before updates > /dev/null
kill_at_each_call rollback 1

# Makes each system call of the command $1 end in the fault $2, as it copies `before` over `after`.
# It has to take effect just if it succeeds. Only one that's killed may have done so or not.
disturb_copy() {
  target=$1
  command="backup before --to backup"
  if [ "$1" = restore ]; then target=colony; command="restore colony --from before"; fi

  kept=0
  unmoved=0
  for call in /^mkdir pwrite64 fsync /^rename /^unlink; do
    for count in $(seq 200); do
      rm -rf "$target"
      cp -R after "$target"
      code=0
      strace -o trace -f -e "inject=$call:$2:when=$count" "$PROGRAM" $command 2> /dev/null || code=$?
      if [ "$code" -eq 0 ] && ! grep -q INJECTED trace; then break; fi

      if [ -e "$target/copy.checked" ]; then unmoved=$((unmoved + 1)); fi
      answers "$target" > found
      if cmp -s found answers_after; then
        test "$code" -eq 4 || test "$code" -eq 137
        kept=$((kept + 1))
      else
        cmp found answers_before
        test "$code" -eq 0 || test "$code" -eq 137
      fi

      "$PROGRAM" $command
      diff -r before "$target"
    done

    test "$count" -gt 1
    test "$code" -eq 0
  done

  echo "$1, $2: $kept left the old state, and $unmoved a copy that wasn't tidied up"
  test "$kept" -gt 0
  test "$unmoved" -gt 0
}

# The sealed pages differ too, so a mixture of the two stores wouldn't pass.
rm -rf after
"$PROGRAM" init after --page-size 256 --share 10
head -n 40 updates | "$PROGRAM" load after > /dev/null
answers after > answers_after
for fault in signal=KILL error=EIO; do
  disturb_copy backup "$fault"
  disturb_copy restore "$fault"
done
