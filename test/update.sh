#!/bin/sh
# Updates manuals from real programs, and compares every byte of the result.
set -eu
. "$(dirname "$0")/helpers.sh"

# Prints a manual, with the lines that start with "old:" or with "new:", as $1 says.
manual() {
  printf '\357\273\277Not UTF-8: \377, and spaces  \r\n\r\n'
  sed -e "s/^$1://" -e '/^old:/d' -e '/^new:/d' -e 's/<CR>$/\r/' <<'END'
1. The line that shows the ID has changed, and the ID is typed later.

   ```console<CR>
   $ id=$RANDOM$RANDOM$RANDOM; touch "$id"; echo "Started job $id (queued)"<CR>
old:   Created job {{id}}<CR>
new:   Started job {{id}} (queued)<CR>
<CR>
   $ ls {{id}}; echo "log: $id.log"
   {{id}}	
new:   log: {{id}}.log<CR>
   ```<CR>

> ```console
> $ printf 'b\n\nc\n$ d\n'
old:> a
> b
new:>
> c
new:> {{""}}$ d
> ```

This one passes.
```console
$ echo  same
same	
```

These fail, and stay as they are.
```console timeout=1s
$ echo new; sleep 60
old
```
```console
$ echo new
old
$ sh -c 'kill -ABRT $$'
```
```console
$ date +%N
123
```
```console
$ no-such-tool
old
```
```console
$ echo 'cannot create job 3'; false
Created job {{id}}
$ touch "$MANUAL_DIR"/typed-{{id}}
```
END
  printf 'No newline at the end'
}

ulimit -c 0
manual old > manual.md
chmod 640 manual.md
ln -s manual.md link.md

expect_exit 1 manual.md
expect_text '8 examples: 1 passed, 7 failed'
manual old | cmp - manual.md

expect_exit 1 --update link.md
expect_text '8 examples: 1 passed, 2 updated, 5 failed'
expect_text 'no value to type for {{id}}'
manual new | cmp - manual.md
test -L link.md
test "$(stat -c %a manual.md)" = 640
test ! -e typed-3

# With nothing to update, the file isn't written at all.
before=$(stat -c '%i %y' manual.md)
expect_exit 1 --update manual.md
expect_text '8 examples: 3 passed, 5 failed'
test "$(stat -c '%i %y' manual.md)" = "$before"

# A block ends with its list item, so the text after a forgotten fence is no reply.
cat > manual.md <<'END'
- Greet:

  ```console
  $ echo hello
  hello

# The next chapter

```
code
```
END
expect_refusal manual.md
expect_text 'manual.md:3: this fence is never closed'

# A fence that a tab indents closes nothing, so the example after it is still found.
{ printf '```make\nreadme:\n\t```\n```\n'; console 'echo new' old; } > manual.md
expect_exit 1 manual.md
expect_text 'manual.md:5: outdated'

# What a prompt gains in front, as from a virtual environment, is no part of a reply.
console 'PS1="(venv) $PS1"' '(venv) $ echo hello' hello > manual.md
expect_refusal manual.md
expect_text 'prompt is "(venv) $ ", not "$ "'

# However the prompt is changed, it passes if the fence names it, and fails if not. Text that a
# command leaves before it is still the reply.
for change in 'PS1="(v) $PS1"' "PS1='(v) \$ '" "PS1='\\[\\e[1m\\](v)\\[\\e[0m\\] \$ '" \
  'PS1="(v) $PS1"; printf half' 'PS1="(v) $PS1"; yes | head -1'; do
  {
    console "$change" '{{...}}'
    console "$change" '{{...}}' '$ echo new' old
  } > manual.md
  expect_exit 1 --update --accept-errors manual.md
  expect_count 2 'prompt is "(v) $ ", not "$ "'

  console_with 'prompt="(v) $ "' "$change" '{{...}}' '(v) $ printf "(v) half"' '(v) half' \
    > manual.md
  expect_exit 0 manual.md
done

# Accepting errors doesn't accept another prompt, an unfinished input or an early exit.
cat > m.md <<'END'
```console
$ PS1="(venv) $PS1"
$ echo a
a
```
```console
$ echo "open
```
```console
$ exit 3
$ echo b
b
```
END
expect_refusal --accept-errors m.md
expect_output <<'END'
m.md:2: the program's prompt is "(venv) $ ", not "$ "
    | $ PS1="(venv) $PS1"
m.md:7: hung: the program is waiting at "> " for more input
    | $ echo "open
m.md:10: the program exited with status 3 before the example's end
    | $ exit 3
    | exit
3 examples: 0 passed, 3 failed
END

# A phrase is carried over, a byte that isn't text is spelled out, and a greeting is updated.
cat > m.md <<'END'
```console
$ echo 'Owner: Ada King'
Owner: {{who...}}
$ echo 'Hello, {{who...}}!'
Hi, {{who...}}!
$ printf '10%%\r\033[1mdone\033[0m\n\377\n'
done
```
```text run="echo Calc 2; while printf 'calc> '; read -r s; do echo $(($s)); done" prompt="calc> "
Calc 1
calc> 6*7
42
```
END
expect_exit 0 --update m.md
expect_output <<'END'
m.md:1: updated
     3   Owner: {{who...}}
     4   $ echo 'Hello, {{who...}}!'
     5 - Hi, {{who...}}!
       + Hello, {{who...}}!
     6   $ printf '10%%\r\033[1mdone\033[0m\n\377\n'
     7   done
       + {{"\xff"}}
m.md:9: updated
    10 - Calc 1
       + Calc 2
    11   calc> 6*7
    12   42
2 examples: 0 passed, 2 updated, 0 failed
END
