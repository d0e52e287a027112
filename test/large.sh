#!/bin/sh
# Updates long replies and long manuals, and checks the results.
set -eu
. "$(dirname "$0")/helpers.sh"

slow=timeout=60s

expect_update() {
  expect_exit 0 --update manual.md
  cmp manual.md expected.md
}

console_with $slow 'seq 200000' "$(seq 200000 | sed 's/.*001$/stale/')" > manual.md
console_with $slow 'seq 200000' "$(seq 200000)" > expected.md
expect_update

console_with $slow 'seq 20000 | shuf' '{{unordered}}' "$(seq 0 19999)" '{{end}}' > manual.md
console_with $slow 'seq 20000 | shuf' '{{unordered}}' "$(seq 20000)" '{{end}}' > expected.md
expect_update

build='echo Build started; seq 200000; echo Done'
console_with $slow "$build" '{{...}}' 'Build finished' > manual.md
console_with $slow "$build" '{{...}}' Done > expected.md
expect_update

# Here each expected line fits each real one.
console_with $slow 'yes | head -3000' first "$(yes | head -3000)" last > manual.md
console_with $slow 'yes | head -3000' "$(yes | head -3000)" > expected.md
expect_update

# A log that's full of notices, and a long word before a placeholder's.
log='x: line 1: %g Killed  tool'
console_with $slow "seq -f '$log' 10000" "$(seq -f "$log" 10000)" > manual.md
console_with $slow 'printf "%01000000d b"' '{{...}}{{id}}' >> manual.md
expect_exit 0 manual.md

for n in $(seq 100); do console_with $slow "echo $n" 0; done > manual.md
for n in $(seq 100); do console_with $slow "echo $n" "$n"; done > expected.md
expect_update

# Prints a session with a long file, and then many steps. Each reply is $1 and the step's number.
tutorial() {
  block 'text session=a file=long' "$(seq 200000)"
  console_with session=a 'seq 200000 | cmp - long'
  for n in $(seq 200); do
    block 'text session=a file=step' "$n"
    console_with session=a 'cat step' "$1$n"
  done
}

tutorial stale > manual.md
tutorial '' > expected.md
expect_update

# The longest line that a terminal takes is typed whole, and a longer one isn't typed at all.
word=$(head -c 4082 /dev/zero | tr '\0' a)
console_with $slow "echo $word | wc -c" 4083 > manual.md
expect_exit 0 manual.md
console_with $slow "echo a$word | wc -c" 4084 > manual.md
expect_exit 1 manual.md
expect_text 'longer than the terminal'
