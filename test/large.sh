#!/bin/sh
# Updates long replies and long manuals, and checks the results.
set -eu
. "$(dirname "$0")/helpers.sh"

# Prints an example with this input, whose reply is read from standard input.
example() {
  printf '```console timeout=60s\n$ %s\n' "$1"
  cat
  echo '```'
}

expect_update() {
  expect_exit 0 --update manual.md
  cmp manual.md expected.md
}

seq 200000 | sed 's/.*001$/stale/' | example 'seq 200000' > manual.md
seq 200000 | example 'seq 200000' > expected.md
expect_update

{ echo '{{unordered}}'; seq 0 19999; echo '{{end}}'; } | example 'seq 20000 | shuf' > manual.md
{ echo '{{unordered}}'; seq 20000; echo '{{end}}'; } | example 'seq 20000 | shuf' > expected.md
expect_update

build='echo Build started; seq 200000; echo Done'
printf '{{...}}\nBuild finished\n' | example "$build" > manual.md
printf '{{...}}\nDone\n' | example "$build" > expected.md
expect_update

# Here each expected line fits each real one.
{ echo first; yes | head -3000; echo last; } | example 'yes | head -3000' > manual.md
yes | head -3000 | example 'yes | head -3000' > expected.md
expect_update

# A log that's full of notices, and a long word before a placeholder's.
log='x: line 1: %g Killed  tool'
seq -f "$log" 10000 | example "seq -f '$log' 10000" > manual.md
echo '{{...}}{{id}}' | example 'printf "%01000000d b"' >> manual.md
expect_exit 0 manual.md

for n in $(seq 100); do echo 0 | example "echo $n"; done > manual.md
for n in $(seq 100); do echo "$n" | example "echo $n"; done > expected.md
expect_update

# Prints a session with a long file, and then many steps. Each reply is $1 and the step's number.
tutorial() {
  printf '```text session=a file=long\n%s\n```\n' "$(seq 200000)"
  printf '```console session=a\n$ seq 200000 | cmp - long\n```\n'
  for n in $(seq 200); do
    printf '```text session=a file=step\n%s\n```\n' "$n"
    printf '```console session=a\n$ cat step\n%s\n```\n' "$1$n"
  done
}

tutorial stale > manual.md
tutorial '' > expected.md
expect_update

# The longest line that a terminal takes is typed whole, and a longer one isn't typed at all.
word=$(head -c 4082 /dev/zero | tr '\0' a)
echo 4083 | example "echo $word | wc -c" > manual.md
expect_exit 0 manual.md
echo 4084 | example "echo a$word | wc -c" > manual.md
expect_exit 1 manual.md
expect_text 'longer than the terminal'
