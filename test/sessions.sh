#!/bin/sh
# Checks and updates tutorials whose blocks share a session.
set -eu
. "$(dirname "$0")/helpers.sh"

# A session has one process, one folder and one set of placeholders, and belongs to one manual.
cat > m.md <<'END'
```console session=a
$ mkdir work; cd work; job=$(mktemp -u XXXXXX); touch $job; echo "Started $job"
Started {{id}}
```
```pycon session=b
>>> n = 20
```
```console file=ignored.txt
$ ls
```
```console session=a skip
$ exit
```
```shell-session session=a
$ rm -v {{id}}; basename "$PWD"
removed '{{id}}'
work
```
```text session=b
>>> n + 1
21
```
END
cat > n.md <<'END'
```console session=a
$ echo "[$job]"; ls
[]
```
END
expect_exit 0 m.md n.md
expect_output <<'END'
4 examples: 4 passed, 0 failed
END

# Each block that changes gets a heading, in its session's turn.
cat > m.md <<'END'
```console session=a
$ v=2; echo "version $v"; echo ready
version 2
```
```console
$ echo new
old
```
```console session=a
$ echo same
same
```

> ~~~console session=a
> $ echo "still $v"
> still 1
> ~~~
END
expect_edit 's/^version 2$/&\nready/; s/^old$/new/; s/still 1/still 2/' 0 --update m.md
expect_output <<'END'
m.md:1: updated
     2   $ v=2; echo "version $v"; echo ready
     3   version 2
       + ready
m.md:14: updated
    15   $ echo "still $v"
    16 - still 1
       + still 2
m.md:5: updated
     6   $ echo new
     7 - old
       + new
2 examples: 0 passed, 2 updated, 0 failed
END
expect_exit 0 m.md
expect_output <<'END'
2 examples: 2 passed, 0 failed
END

# A refusal holds for all the blocks.
cat > m.md <<'END'
```console session=a
$ echo id aaaa; echo again aaaa
id {{x}}
again {{x}}
```
```console session=a
$ echo id bbbb
id {{x}}
```
```console session=a
$ cd project
```
END
expect_refusal m.md
expect_output <<'END'
m.md:6: not updated: a command failed; if the manual should show that, add --accept-errors
     7   $ echo id bbbb
     8 - id {{x}}
       + id bbbb
m.md:10: not updated: a command failed; if the manual should show that, add --accept-errors
    11   $ cd project
       + bash: cd: project: No such file or directory
1 example: 0 passed, 1 failed
END

# A block may end at a question that the next one answers, and a hang is reported once.
cat > m.md <<'END'
```console session=answered
$ read -p 'Port? ' p; echo "Saved $p."
```
```console session=answered ask="Port? "
Port? 8080
Saved 8080.
```
```console session=stuck
$ echo new
old
```
```console session=stuck timeout=1s
$ sleep 30
```
```console session=stuck
$ echo never
typed
```
END
expect_refusal --accept-errors m.md
expect_output <<'END'
m.md:13: hung: no prompt came in time
    | $ echo new
    | new
    | $ sleep 30
2 examples: 1 passed, 1 failed
END

# A second run starts again from the first block, and one reply that varies holds back the rest.
cat > m.md <<'END'
```console session=a
$ echo run >> "$MANUAL_DIR/runs"; echo new
old
```
```console session=a
$ wc -l < "$MANUAL_DIR/runs"
1
```
END
expect_refusal m.md
expect_count 1 'not updated: a second run gave other replies'

# A time limit is only for its own block, and a session can't end at any of its fences' questions.
cat > m.md <<'END'
```console session=a timeout=2s ask="Port? "
$ true
```
```console session=a
$ sleep 2.5; read -p 'Port? '
```
END
expect_exit 1 m.md
expect_text 'm.md:5: hung: the program is waiting at "Port? "'

# A mistake fails its session before it runs, and the other examples still run.
cat > m.md <<'END'
```console session=
$ true
```
```text session=a file=a.txt
alone
```
```console session=b
$ echo new
old
```
```pycon session=b
>>> 1
1
```
```console session=c
$ echo one
```
```console session=c
one
$ true
```
```console session=d
$ true
```
```text session=d file=sub/../../x.txt
outside
```
```console
$ echo fine
fine
```
END
expect_refusal m.md
expect_output <<'END'
m.md:1: session= needs a name
m.md:4: this session names no program
m.md:11: this session already runs another program
m.md:18: this block has to begin with an input
m.md:25: file= needs a path inside the example's folder
6 examples: 1 passed, 5 failed
END

# A fence's words decide whether its block is an example, a session's or a mistake.
cat > m.md <<'END'
```console session=a
$ echo a
wrong
```
```console session=a prompt="% 
$ true
```
```console session=b title=x
$ v=1
```
```console session=b skip
$ v=2
```
```text session=b
$ echo $v
1
```
```console timeout=0s
$ true
```
```text run=""
x
```
```text title="open
$ false
```
```text title="not run=this"
$ false
```
END
expect_exit 1 m.md
expect_output <<'END'
m.md:5: a quote in the fence isn't closed
m.md:18: timeout= needs a time above zero, such as 30s
m.md:21: run= needs a command
4 examples: 1 passed, 3 failed
END
