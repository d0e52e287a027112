#!/bin/sh
# Checks and updates examples in Python, whose prompt has a line editor and gives no statuses.
set -eu
. "$(dirname "$0")/helpers.sh"
ulimit -c 0

if ! python3 -c '' 2>/dev/null; then
  echo 'there is no python3' > "$SKIP_FILE"
  exit 0
fi

cat > manual.md <<'END'
```pycon timeout=60s
>>> def double(x):
...     return x * 2
...
>>> double(21)
41
>>> object()
<thing object at {{address}}>
>>> type({{address}})
<class 'int'>
```
```pycon timeout=60s
>>> 1 / 0
0
```
```pycon timeout=60s
>>> import os; os.abort()
```
END
expect_edit 's/^41$/42/; s/^<thing/<object/' 1 --update manual.md
expect_text 'manual.md:12: not updated: a command failed'
expect_text 'manual.md:17: crashed with SIGABRT'

cat > m.md <<'END'
```pycon timeout=60s
>>> 1 +* 2
3
```
```pycon timeout=60s
>>> print "hi"
hi
```
END
expect_refusal m.md
expect_count 2 'not updated: a command failed'
expect_text '+ SyntaxError: invalid syntax'

# Each stage of the interpreter refuses some of these, and their reports differ in shape.
outdated_examples pycon > manual.md <<'END'
"{{"\\xff"}}"
"never closed
  x = 1
if 1:\n...
if 1:\n... \tx = 1\n...         y = 2
x = """a\n... b""" +* 2
f"{1 +* 2}"
nonlocal x
from __future__ import nothing
1 is 1; return
END
expect_exit 1 --update manual.md
expect_count 10 'not updated: a command failed'
expect_exit 0 --update --accept-errors manual.md
expect_exit 0 manual.md

# These tracebacks don't start their lines.
outdated_examples pycon > manual.md <<'END'
print("half a line", end=""); 1 / 0
raise ExceptionGroup("both", [ValueError(1), KeyError(2)])
END
expect_exit 1 --update manual.md
expect_count 2 'not updated: a command failed'

outdated_examples pycon > manual.md <<'END'
SyntaxError
print("SyntaxError: invalid syntax")
print("  here\\nIndentationError: unexpected indent")
import traceback; traceback.print_stack(); print("SyntaxError: none")
END
console 'echo "1 +* 2" | python3 || true' old >> manual.md
expect_exit 0 --update manual.md

# Python may ask questions too, and an example that names some may still end inside the REPL.
cat > manual.md <<'END'
```pycon ask="Name? " ask="Age? " timeout=60s
>>> input('Name? ') + input('Age? ')
Name? Bo
Age? 7
'Bo 7'
```
```console ask=" "
$ true
```
```console prompt=">>> " ask="Sure? " timeout=60s
$ python3 -q
>>> 1+1
3
```
END
expect_edit 's/Bo 7/Bo7/; s/^3$/2/' 1 --update manual.md
expect_text "manual.md:7: a prompt can't be blank"
expect_text '3 examples: 0 passed, 2 updated, 1 failed'
