#!/bin/sh
# Checks where blocks end, in manuals whose fences don't all come in pairs.
set -eu
. "$(dirname "$0")/helpers.sh"

# What looks like a fence in a comment, a <pre> or indented code hides nothing after it.
cat > m.md <<'END'
<!-- ```sh
old command
``` -->

```console
$ echo a
wrong
```

<pre>
x = a / b
~~~~^~~
</pre>

```console
$ echo b
wrong
```

It says:

    x = a / b
    ~~~~^~~

```console
$ echo c
wrong
```
END
expect_exit 1 m.md
expect_output <<'END'
m.md:5: outdated
     6   $ echo a
     7 - wrong
       + a
m.md:15: outdated
    16   $ echo b
    17 - wrong
       + b
m.md:25: outdated
    26   $ echo c
    27 - wrong
       + c
3 examples: 0 passed, 3 failed
END

# Examples that are closed inside those still count, so this session is true.
cat > m.md <<'END'
<!-- ```sh
old command
``` -->

```console session=s
$ name=Ada
```

<!--
```console session=s
$ greeting=Hello
```
-->

!!! note

    ```console session=s
    $ mark=.

    $ end=Bye
    ```

```console session=s
$ echo "$greeting $name$mark $end"
Hello Ada. Bye
```
END
expect_unchanged 0 --update m.md
echo '1 example: 1 passed, 0 failed' | expect_output

# One that's still open at their end is a mistake.
cat > m.md <<'END'
<!--
```console
$ echo a
-->
<pre>
```console
$ echo b
</pre>

    ```console
    $ echo c

```console
$ echo d
d
```
END
expect_exit 1 --update m.md
expect_output <<'END'
m.md:2: this fence is never closed
m.md:6: this fence is never closed
m.md:10: this fence is never closed
4 examples: 1 passed, 3 failed
END

# So is one that runs on into the next block, and the prose between them stays.
cat > m.md <<'END'
```console
$ echo a
a

## Next

Some prose.

```console skip
$ touch "$MANUAL_DIR/ran"
```

<!--
```console
$ echo b
b
``` -->

More prose.

```console
$ test -e "$MANUAL_DIR/ran" || echo untouched
old
```
END
expect_edit 's/^old$/untouched/' 1 --update --accept-errors m.md
expect_output <<'END'
m.md:1: this fence is never closed
m.md:14: this fence is never closed
m.md:21: updated
    22   $ test -e "$MANUAL_DIR/ran" || echo untouched
    23 - old
       + untouched
3 examples: 0 passed, 1 updated, 2 failed
END

# A reply can still have fences, after a mark or inside a longer fence.
printf '```sh\nmake\n```\n' > part.txt
cat > m.md <<'END'
```console
$ cat "$MANUAL_DIR/part.txt"
old
```

````console
$ cat "$MANUAL_DIR/part.txt"
```sh
make
```
````
END
expect_exit 0 --update m.md
expect_output <<'END'
m.md:1: updated
     2   $ cat "$MANUAL_DIR/part.txt"
     3 - old
       + {{""}}```sh
       + make
       + {{""}}```
2 examples: 1 passed, 1 updated, 0 failed
END
expect_exit 0 m.md
echo '2 examples: 2 passed, 0 failed' | expect_output

# An update only breaks up the end mark of the HTML that its block is in.
cat > m.md <<'END'
<!--
```console
$ printf 'a --%s </pre%s b\n' '>' '>'
old
```
-->

<pre>
```console
$ printf 'a --%s </pre%s b\n' '>' '>'
old
```
</pre>

```console
$ printf 'a --%s </pre%s b\n' '>' '>'
old
```
END
expect_exit 0 --update m.md
expect_output <<'END'
m.md:2: updated
     3   $ printf 'a --%s </pre%s b\n' '>' '>'
     4 - old
       + a --{{""}}> </pre> b
m.md:9: updated
    10   $ printf 'a --%s </pre%s b\n' '>' '>'
    11 - old
       + a --> </pre{{""}}> b
m.md:15: updated
    16   $ printf 'a --%s </pre%s b\n' '>' '>'
    17 - old
       + a --> </pre> b
3 examples: 0 passed, 3 updated, 0 failed
END
expect_exit 0 m.md
echo '3 examples: 3 passed, 0 failed' | expect_output
