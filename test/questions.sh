#!/bin/sh
# Checks and updates examples whose programs ask questions.
set -eu
. "$(dirname "$0")/helpers.sh"

# Takes the fence's settings, and then what `console` takes.
console_with() {
  printf '```console %s\n' "$1"
  shift
  console "$@" | sed 1d
}

# Takes the options. The update has to fail, and leave m.md alone.
expect_refusal() {
  cp m.md before.md
  expect_exit 1 --update "$@" m.md
  cmp m.md before.md
}

port="until read -p 'Port? ' p; [ \"\$p\" -gt 1024 ]; do echo 'Too low.'; done; echo Saved."
console_with 'prompt="Port? " ask="Port? "' "$port" 'Port? 80' Saved. > m.md
expect_refusal --accept-errors
expect_output <<END
m.md:3: hung: the program is waiting at "Port? " for more input
    | \$ $port
    | Port? 80
    | Too low.
1 example: 0 passed, 1 failed
END
