#!/bin/sh
# Checks and updates the blocks that --only picks.
set -eu
. "$(dirname "$0")/helpers.sh"

expect_exit 0 --help
expect_text '--only LINE'

cat > m.md <<'END'
# Shop

```console
$ echo one
uno
```

```console
$ echo two
two
```

```console
$ echo denied; false
allowed
```

```console
$ echo broken; false
fine
```

```console skip
$ echo no
```
END
expect_unchanged 0 --only 11 m.md
expect_output <<'END'
1 example: 1 passed, 0 failed
END

expect_unchanged 1 --only 15 --only 3 --only 5 m.md
expect_output <<'END'
m.md:3: outdated
     4   $ echo one
     5 - uno
       + one
m.md:13: outdated
    14   $ echo denied; false
    15 - allowed
       + denied
2 examples: 0 passed, 2 failed
END

expect_unchanged 2 --only 3 --only 24 --only 1 m.md
expect_output <<'END'
stay-true: m.md:24: no example at this line
END

console true > n.md
expect_unchanged 2 --only 3 n.md m.md
expect_text '--only'

# One block's error is accepted, and the other's isn't.
expect_edit 's/^allowed$/denied/' 0 --update --accept-errors --only 13 m.md
expect_output <<'END'
m.md:13: updated
    14   $ echo denied; false
    15 - allowed
       + denied
1 example: 0 passed, 1 updated, 0 failed
END
expect_exit 1 m.md
expect_output <<'END'
m.md:3: outdated
     4   $ echo one
     5 - uno
       + one
m.md:18: outdated
    19   $ echo broken; false
    20 - fine
       + broken
4 examples: 2 passed, 2 failed
END

# The other examples aren't started, and a mistake only counts if it's picked.
cat > m.md <<'END'
# Shop

```console
$ touch ran; echo made
made
```

```console session=
$ echo one
one
```

```console
$ test -e ran || echo untouched
untouched
```
END
expect_exit 0 --folder . --only 13 m.md
expect_output <<'END'
1 example: 1 passed, 0 failed
END
expect_exit 1 --folder . --only 9 m.md
expect_output <<'END'
m.md:8: session= needs a name
1 example: 0 passed, 1 failed
END
[ ! -e ran ]

# A session runs from its first block.
cat > m.md <<'END'
# Shop

```console session=a
$ price=3; echo set
set
```

```console
$ echo one
uno
```

```console session=a
$ echo "Total: $price"
Sum: 3
```
END
cp m.md shop.md
expect_edit 's/^Sum/Total/' 0 --update --only 14 m.md
expect_output <<'END'
m.md:13: updated
    14   $ echo "Total: $price"
    15 - Sum: 3
       + Total: 3
1 example: 0 passed, 1 updated, 0 failed
END

# If a block that wasn't picked differs too, neither is written until both are picked.
sed 's/echo set/&; seq 2/' shop.md > m.md
expect_refusal --only 14 m.md
expect_output <<'END'
m.md:3: not updated: a session is updated whole, so --only has to pick each block that differs
     4   $ price=3; echo set; seq 2
     5   set
       + 1
       + 2
m.md:13: not updated: a session is updated whole, so --only has to pick each block that differs
    14   $ echo "Total: $price"
    15 - Sum: 3
       + Total: 3
1 example: 0 passed, 1 failed
END

# Line 13 is still the last block's, though the first one grows.
expect_edit 's/^set$/&\n1\n2/; s/^Sum/Total/' 0 --update --only 3 --only 13 m.md

# A file picks its session, which runs to its end. An error that wasn't picked is never accepted.
cat > m.md <<'END'
```text session=a file=price
3
```
```console session=a
$ cat price
2
```
```console session=a
$ echo denied; false
allowed
```
END
expect_unchanged 1 --only 2 m.md
expect_count 2 ': outdated'
expect_refusal --only 4 m.md
expect_count 2 'not updated: a command failed'
for line in 2 4; do
  expect_refusal --accept-errors --only $line m.md
  expect_count 2 'not updated: a session is updated whole'
done
