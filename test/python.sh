#!/bin/sh
# Checks and updates sessions of Python, whose prompt has a line editor and gives no statuses.
set -eu
. "$(dirname "$0")/helpers.sh"
ulimit -c 0

if ! python3 -c '' 2>/dev/null; then
  echo 'there is no python3' > "$SKIP_FILE"
  exit 0
fi

cat > manual.md <<'END'
```pycon timeout=60s
>>> def double(x):
...     return x * 2
...
>>> double(21)
41
>>> object()
<thing object at {{address}}>
>>> type({{address}})
<class 'int'>
```
```pycon timeout=60s
>>> 1 / 0
0
```
```pycon timeout=60s
>>> import os; os.abort()
```
END
sed -e 's/^41$/42/' -e 's/^<thing/<object/' manual.md > expected.md

expect_exit 1 --update manual.md
expect_text 'manual.md:12: not updated: a command failed'
expect_text 'manual.md:17: crashed with SIGABRT'
cmp manual.md expected.md

cat > m.md <<'END'
```pycon timeout=60s
>>> 1 +* 2
3
```
```pycon timeout=60s
>>> print "hi"
hi
```
END
cp m.md before.md
expect_exit 1 --update m.md
expect_count 2 'not updated: a command failed'
expect_text '+ SyntaxError: invalid syntax'
cmp m.md before.md
