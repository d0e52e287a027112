#!/bin/sh
# Checks where blocks end, in manuals whose fences don't all come in pairs.
set -eu
. "$(dirname "$0")/helpers.sh"

# What looks like a fence in a comment, a <pre> or indented code hides nothing after it.
cat > m.md <<'END'
<!-- ```sh
old command
``` -->

```console
$ echo a
wrong
```

<pre>
x = a / b
~~~~^~~
</pre>

```console
$ echo b
wrong
```

It says:

    x = a / b
    ~~~~^~~

```console
$ echo c
wrong
```
END
expect_exit 1 m.md
expect_output <<'END'
m.md:5: outdated
     6   $ echo a
     7 - wrong
       + a
m.md:15: outdated
    16   $ echo b
    17 - wrong
       + b
m.md:25: outdated
    26   $ echo c
    27 - wrong
       + c
3 examples: 0 passed, 3 failed
END

# Examples that are closed inside those still count, so this session is true.
cat > m.md <<'END'
<!-- ```sh
old command
``` -->

```console session=s
$ name=Ada
```

<!--
```console session=s
$ greeting=Hello
```
-->

!!! note

    ```console session=s
    $ mark=.

    $ end=Bye
    ```

```console session=s
$ echo "$greeting $name$mark $end"
Hello Ada. Bye
```
END
cp m.md before.md
expect_exit 0 --update m.md
echo '1 example: 1 passed, 0 failed' | expect_output
cmp m.md before.md

# One that's still open at their end is a mistake.
cat > m.md <<'END'
<!--
```console
$ echo a
-->
<pre>
```console
$ echo b
</pre>

    ```console
    $ echo c

```console
$ echo d
d
```
END
expect_exit 1 --update m.md
expect_output <<'END'
m.md:2: this fence is never closed
m.md:6: this fence is never closed
m.md:10: this fence is never closed
4 examples: 1 passed, 3 failed
END
