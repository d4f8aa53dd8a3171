# Compares the answers of the store `colony` with what awk finds in a file of updates, oldest first.
# Other scripts source this one, so it has no #! line. Any further arguments go to the command.

# The file is $1, and the moment is $2.
expect_colony_at() {
  awk -v at="$2" '$1 <= at { last[$2] = $0 } END { for (burrow in last) print last[burrow] }' "$1" |
    sort -k2,2n > expected
  shift
  "$PROGRAM" show colony --at "$@" > actual
  cmp expected actual
}

# The file is $1, and the burrow is $2.
expect_history() {
  awk -v burrow="$2" '$2 == burrow' "$1" > expected
  shift
  "$PROGRAM" history colony "$@" > actual
  cmp expected actual
}
