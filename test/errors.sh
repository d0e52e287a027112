#!/bin/sh
# The new reply of a command that failed in the default shell is only written on request.
set -eu
. "$(dirname "$0")/helpers.sh"

console 'cd project; echo ready' ready > m.md
expect_exit 1 --update m.md
expect_output <<'END'
m.md:1: not updated: a command failed; if the manual should show that, add --accept-errors
     2   $ cd project; echo ready
       + bash: cd: project: No such file or directory
     3   ready
1 example: 0 passed, 1 failed
END

{
  console 'nosuchtool; echo "status $?"' 'status 0'
  console 'for f in a b; do nosuchtool $f; echo $f; done' a b
  console 'echo "version $(nosuchtool -V)"' 'version 1'
} >> m.md
cp m.md before.md
expect_exit 1 --update m.md
expect_count 4 'not updated: a command failed'
cmp m.md before.md

expect_exit 0 --update --accept-errors m.md
expect_count 4 '+ bash: nosuchtool: command not found'
expect_text '+ status 127'
expect_exit 0 m.md

cat > m.md <<'END'
```console
$ false; echo "status $?"
status 1
$ false || if grep -q x /dev/null; then echo found; else echo "$(yes | head -1)"; fi
old
```
END
expect_exit 0 --update m.md
expect_output <<'END'
m.md:1: updated
     3   status 1
     4   $ false || if grep -q x /dev/null; then echo found; else echo "$(yes | head -1)"; fi
     5 - old
       + y
1 example: 0 passed, 1 updated, 0 failed
END
