#!/bin/sh
# Checks and updates examples whose programs ask questions.
set -eu
. "$(dirname "$0")/helpers.sh"

port="until read -p 'Port? ' p; [ \"\$p\" -gt 1024 ]; do echo 'Too low.'; done; echo Saved."
console_with 'prompt="Port? " ask="Port? "' "$port" 'Port? 80' Saved. > m.md
expect_refusal --accept-errors m.md
expect_output <<END
m.md:3: hung: the program is waiting at "Port? " for more input
    | \$ $port
    | Port? 80
    | Too low.
1 example: 0 passed, 1 failed
END

# The question is the only prompt of a program that run= names.
cat > m.md <<'END'
```text run="while printf 'Port? '; read p; do echo 'Too low.'; done" prompt="Port? " ask="Port? "
Port? 80
Too low.
```
END
expect_refusal m.md
expect_output <<'END'
m.md:2: hung: the program is waiting at "Port? " for more input
    | Port? 80
    | Too low.
1 example: 0 passed, 1 failed
END

# Any text would do here, and the last answer is just Enter.
console_with 'ask="Port? "' "$port" 'Port? 80' '{{...}}' 'Port?' '{{...}}' > m.md
expect_exit 1 m.md
expect_text 'm.md:5: hung: the program is waiting at "Port? " for more input'

# Only the second run asks again.
console_with 'ask="Port? "' \
  'read -p "Port? "; if test -e taken; then read -p "Port? "; fi; touch taken; echo new' \
  'Port? 80' old > m.md
mkdir work
expect_refusal --folder work m.md
expect_text 'not updated: in a second run, hung: the program is waiting at "Port? " for more input'

# In every other way a question is a prompt.
console_with 'ask="Port? "' "$port" 'Port? 80' 'Too small.' 'Port? 8080' Saved. > m.md
expect_edit 's/Too small/Too low/' 0 --update m.md

# A question that takes one key leaves the Enter for the shell, which prompts again.
one_key="read -n1 -p 'Sure? ' k; echo \"got \$k\""
refusal="not updated: the shell prompted twice after one input;"
refusal="$refusal a question that takes one key isn't supported"

console_with 'prompt="Sure? "' "$one_key" 'Sure? y' 'got y' > m.md
expect_refusal --accept-errors m.md
expect_output <<END
m.md:1: $refusal
     3   Sure? y
     4   got y
       + {{""}}\$
1 example: 0 passed, 1 failed
END

expect_exit 1 m.md
expect_output <<'END'
m.md:1: outdated
     3   Sure? y
     4   got y
       + {{""}}$
1 example: 0 passed, 1 failed
END

# If a gap covers that prompt, the other replies can be updated.
console_with 'prompt="Sure? "' "$one_key" 'Sure? y' 'got y' '{{...}}' '$ echo new' old > m.md
expect_edit 's/^old$/new/' 0 --update m.md

# Takes a command that sets the shell up, its prompt after that, a question and an answer.
answered() {
  console_with 'ask="Sure? " prompt="% " prompt="(v) $ "' "$1" "$2$3; echo new" "Sure? $4" old
}

# No prompt is written, however the key is read, whatever the shell makes of the rest of the answer,
# and whether or not a command fails.
{
  for question in "read -n1 -p 'Sure? '" "read -sn1 -p 'Sure? '" "read -N1 -p 'Sure? '; false" \
    "bash -c \"read -n1 -p 'Sure? '\"" "printf 'Sure? '; dd bs=1 count=1 status=none"; do
    answered : '$ ' "$question" y
  done
  for answer in y yes 'y#' 'y)' yexit; do
    answered : '$ ' "read -n1 -p 'Sure? '" "$answer"
    answered 'PS1="(v) $PS1"' '(v) $ ' "read -n1 -p 'Sure? '" "$answer"
    answered "PS1='% '" '% ' "read -n1 -p 'Sure? '" "$answer"
    answered PROMPT_COMMAND=: '$ ' "read -n1 -p 'Sure? '" "$answer"
  done
  answered : '$ ' "read -n1 -p 'Sure? '" 'y!x'
  answered : '$ ' "read -n1 -p 'Sure? '" "yecho; read -p 'Sure? '" | sed '/^old$/a Sure? y'
} > m.md
expect_refusal m.md
expect_count 27 "$refusal"
expect_refusal --accept-errors m.md
expect_count 27 "$refusal"

# These only look like that, or are some other shell's prompts.
{
  console "printf '\$ \n\$ '" old
  console 'echo "$PS1"' old
  console 'echo new | cat | cat' old
  console 'echo "echo new" | bash --norc --noediting -i' old
  console "PS1='top\n\$ '" old
  answered : '$ ' "read -n1 -p 'Sure? '" ''
  answered : '$ ' "read -n1 -p 'Sure? '; read" y
} > m.md
expect_exit 0 --update m.md
expect_text '7 examples: 0 passed, 7 updated'
