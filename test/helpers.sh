# For the scripts beside this file, which run the built program, $PROGRAM, in an empty folder.

fail() {
  echo "$*"
  cat out
  exit 1
}

# Runs the program, saves what it prints in the file out, and checks its exit code.
expect_exit() {
  expected_code=$1
  shift
  code=0
  "$PROGRAM" "$@" > out 2>&1 || code=$?
  [ "$code" = "$expected_code" ] || fail "$*: expected exit code $expected_code, but got $code"
}

# Takes a script for sed, and then what expect_exit takes, with a manual last. The run has to change
# that manual just as the script would.
expect_edit() {
  for edited; do :; done
  sed "$1" "$edited" > expected.md
  shift
  expect_exit "$@"
  cmp "$edited" expected.md || fail "expected other text in $edited"
}

expect_unchanged() { expect_edit '' "$@"; }

# Takes any options and a manual. The update has to fail, and leave the manual alone.
expect_refusal() { expect_unchanged 1 --update "$@"; }

expect_text() {
  grep -qF -- "$1" out || fail "expected '$1' in the output"
}

# Prints a block, with $1 after its opening fence and the other arguments as its lines.
block() { printf '```'; printf '%s\n' "$@" '```'; }

# Takes a fence's settings, an input, and the lines that follow it.
console_with() {
  opening="console${1:+ $1}" first_line="\$ $2"
  shift 2
  block "$opening" "$first_line" "$@"
}

console() { console_with '' "$@"; }

# The same for Python, which may be slow to start. In the input, \n and \t are as in C.
pycon() {
  first_line=$(printf '>>> %b' "$1")
  shift
  block 'pycon timeout=60s' "$first_line" "$@"
}

# Takes `console` or `pycon`. Prints an outdated example for each line of standard input.
outdated_examples() {
  while IFS= read -r input; do
    case $1 in
      console) console "$input; echo new" old ;;
      pycon) pycon "$input" old ;;
    esac
  done
}

# Compares all that the program printed with standard input.
expect_output() {
  diff - out || fail 'expected other output'
}

expect_count() {
  count=$(grep -cF -- "$2" out) || :
  [ "$count" = "$1" ] || fail "expected '$2' $1 times, but got it $count times"
}

# Prints each line of the file $1 with each line of standard input in place of its @.
put_in() {
  while IFS= read -r inner; do
    while IFS= read -r outer; do printf '%s\n' "${outer%%@*}$inner${outer#*@}"; done < "$1"
  done
}
