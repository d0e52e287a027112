#!/bin/sh
# An update finds what a check would, though its examples share a folder and some run twice.
set -eu
. "$(dirname "$0")/helpers.sh"

{ console 'echo milk >> list; echo Added.' Saved.; echo; console 'cat list' milk; } > m.md
console 'wc -l < list' 1 > n.md
sed 's/^Saved/Added/' m.md n.md > expected.md
expect_exit 0 --update --folder . m.md n.md
expect_output <<'END'
m.md:1: updated
     2   $ echo milk >> list; echo Added.
     3 - Saved.
       + Added.
3 examples: 2 passed, 1 updated, 0 failed
END
cat m.md n.md | cmp - expected.md

# What the second run left is still there.
printf 'milk\nmilk\n' | cmp - list

# Examples can also share the manuals' folder, and read a manual that's about to be updated.
console 'echo a >> "$MANUAL_DIR/log"; echo new' old > m.md
console 'cat "$MANUAL_DIR/log"; grep -x old "$MANUAL_DIR/m.md"' a old > n.md
expect_exit 0 --update m.md n.md
expect_text '2 examples: 1 passed, 1 updated, 0 failed'

# Each manual's failures are reported in order, then its updates, and then the next manual's.
{ console 'echo new' old; console 'mkdir d && echo made' old; console 'exit 3' '$ true'; } > m.md
{ console 'echo {{typo}}'; console 'echo new' old; } > n.md
expect_exit 2 --update --folder . m.md missing.md n.md
grep '^[^ ]' out > headings
mv headings out
expect_output <<'END'
m.md:5: not updated: a second run gave other replies; mark what varies with a placeholder or a gap
m.md:10: the program exited with status 3 before the example's end
m.md:1: updated
stay-true: "missing.md": no such file or folder
n.md:2: no earlier reply shows {{typo}}; to type those braces, write {{"{{"}}
n.md:4: updated
5 examples: 0 passed, 2 updated, 3 failed
END

# A manual that's given twice is updated once, and then it's true.
console 'echo new' old > m.md
ln -s m.md link.md
ln m.md hard.md
expect_exit 0 --update m.md link.md hard.md m.md
expect_text '4 examples: 2 passed, 2 updated, 0 failed'
console 'echo new' new | cmp - m.md
cmp m.md hard.md

# An update that's interrupted still reports the failures that were waiting for their turn.
{ console 'echo new' old; console 'echo {{typo}}'; console 'touch started; sleep 60'; } > m.md
cp m.md before.md
"$PROGRAM" --update --timeout 60s --folder . m.md > out 2>&1 &
for _ in $(seq 300); do [ -e started ] || sleep 0.1; done
kill $!
wait $! && fail 'an interrupted update succeeded'
expect_text 'm.md:6: no earlier reply shows {{typo}}'
cmp m.md before.md

# A refusal that only a second run finds still comes before a later example's hang.
cat > m.md <<'END'
```console
$ echo a
old
```
```console
$ cd "$MANUAL_DIR"; echo x >> runs; wc -l < runs
0
```
```console timeout=1s
$ sleep 30
```
END
console 'echo b' old > n.md
expect_exit 2 --update m.md gone.md n.md
expect_output <<'END'
m.md:5: not updated: a second run gave other replies; mark what varies with a placeholder or a gap
     6   $ cd "$MANUAL_DIR"; echo x >> runs; wc -l < runs
     7 - 0
       + 1
m.md:10: hung: no prompt came in time
    | $ sleep 30
m.md:1: updated
     2   $ echo a
     3 - old
       + a
stay-true: "gone.md": no such file or folder
n.md:1: updated
     2   $ echo b
     3 - old
       + b
4 examples: 0 passed, 2 updated, 2 failed
END

# A manual that's given under two names is only reported under the first.
cat > m.md <<'END'
```shell-session
$ echo a
old
```
END
expect_exit 0 --update m.md ./m.md
expect_output <<'END'
m.md:1: updated
     2   $ echo a
     3 - old
       + a
2 examples: 1 passed, 1 updated, 0 failed
END
