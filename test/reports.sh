# Runs the built program, $PROGRAM, and checks what it gives, for the scripts beside this file.

# Compares the exit code with $1. The other arguments are the program's, and its output is left in
# the files `report` and `message`.
expect_exit_code() {
  expected=$1
  shift
  code=0
  timeout 30 "$PROGRAM" "$@" > report 2> message < /dev/null || code=$?
  if [ "$code" != "$expected" ]; then
    echo "$*: expected exit code $expected, but got $code"
    cat message
    exit 1
  fi
}

# Also compares the summary and the entries' headings with standard input.
expect_report() {
  expect_exit_code "$@"
  grep -E '^(PASS|FAIL|Trigger)' report > headings
  diff - headings
}
