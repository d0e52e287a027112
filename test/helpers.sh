# For the scripts beside this file, which run the built program, $PROGRAM, in an empty folder.

fail() {
  echo "$*"
  cat out
  exit 1
}

# Runs the program, saves what it prints in the file out, and checks its exit code.
expect_exit() {
  expected_code=$1
  shift
  code=0
  "$PROGRAM" "$@" > out 2>&1 || code=$?
  [ "$code" = "$expected_code" ] || fail "$*: expected exit code $expected_code, but got $code"
}

expect_text() {
  grep -qF -- "$1" out || fail "expected '$1' in the output"
}

# Prints a console example with this input, and with the other arguments as its reply.
console() {
  printf '```console\n$ '
  printf '%s\n' "$@" '```'
}

# Compares all that the program printed with standard input.
expect_output() {
  diff - out || fail 'expected other output'
}
