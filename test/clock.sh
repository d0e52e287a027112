#!/bin/sh
# An update doesn't write what depends on the present second.
set -eu
. "$(dirname "$0")/helpers.sh"

cat > m.md <<'END'
```console
$ cd "$MANUAL_DIR"; now=$(date +%s); test -e first || echo $now > first
$ test $now = $(cat first) && echo same second || echo later
old
```
END
expect_exit 1 --update m.md
expect_output <<'END'
m.md:1: not updated: a second run gave other replies; mark what varies with a placeholder or a gap
     2   $ cd "$MANUAL_DIR"; now=$(date +%s); test -e first || echo $now > first
     3   $ test $now = $(cat first) && echo same second || echo later
     4 - old
       + same second
1 example: 0 passed, 1 failed
END

console date 'Mon Jan  4 10:00:00 UTC 2027' > m.md
expect_refusal m.md
expect_text 'not updated: a second run gave other replies'

# Steady replies are still written.
for n in $(seq 0 11); do console "echo $n" old; done > m.md
expect_exit 0 --update m.md
expect_text '12 examples: 0 passed, 12 updated, 0 failed'
for n in $(seq 0 11); do console "echo $n" "$n"; done | cmp - m.md
