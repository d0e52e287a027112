#!/bin/sh
# Checks and updates the blocks that --only picks.
set -eu
. "$(dirname "$0")/helpers.sh"

expect_exit 0 --help
expect_text '--only LINE'

cat > m.md <<'END'
# Shop

```console
$ echo one
uno
```

```console
$ echo two
two
```

```console
$ echo denied; false
allowed
```

```console
$ echo broken; false
fine
```

```console skip
$ echo no
```
END
cp m.md before.md
expect_exit 0 --only 11 m.md
expect_output <<'END'
1 example: 1 passed, 0 failed
END

expect_exit 1 --only 15 --only 3 --only 5 m.md
expect_output <<'END'
m.md:3: outdated
     4   $ echo one
     5 - uno
       + one
m.md:13: outdated
    14   $ echo denied; false
    15 - allowed
       + denied
2 examples: 0 passed, 2 failed
END

expect_exit 2 --only 3 --only 24 --only 1 m.md
expect_output <<'END'
stay-true: m.md:24: no example at this line
END

expect_exit 2 --only 3 m.md before.md
expect_text '--only'

# One block's error is accepted, and the other's isn't.
expect_exit 0 --update --accept-errors --only 13 m.md
expect_output <<'END'
m.md:13: updated
    14   $ echo denied; false
    15 - allowed
       + denied
1 example: 0 passed, 1 updated, 0 failed
END
sed 's/^allowed$/denied/' before.md | cmp - m.md
expect_exit 1 m.md
expect_output <<'END'
m.md:3: outdated
     4   $ echo one
     5 - uno
       + one
m.md:18: outdated
    19   $ echo broken; false
    20 - fine
       + broken
4 examples: 2 passed, 2 failed
END

# The other examples aren't started, and a mistake only counts if it's picked.
cat > m.md <<'END'
# Shop

```console
$ touch ran; echo made
made
```

```console session=
$ echo one
one
```

```console
$ test -e ran || echo untouched
untouched
```
END
expect_exit 0 --folder . --only 13 m.md
expect_output <<'END'
1 example: 1 passed, 0 failed
END
expect_exit 1 --folder . --only 9 m.md
expect_output <<'END'
m.md:8: session= needs a name
1 example: 0 passed, 1 failed
END
[ ! -e ran ]
