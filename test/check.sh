#!/bin/sh
# Checks examples against real programs, on real terminals.
set -eu
. "$(dirname "$0")/helpers.sh"

cat > true.md <<'END'
```console
$ test -t 0 && test -t 1 && stty size
24 80
$ for word in a b; do
>   echo "$word" >&2
> done
a
b

$ printf '\033[31mred\033[0m\n10%%\r100%%\nno newline'
red
100%
no newline
$ printf 'caf\351\n'
caf{{"\xe9"}}
$ mktemp -p .
./{{file}}
$ ls {{file}}
{{file}}
$ ls "$MANUAL_DIR"/true.*
{{...}}/true.md
$ seq 9 | shuf
{{...}}
7
{{...}}
$ seq 3 | shuf
{{unordered}}
1
2
3
{{end}}
```

Each example has an empty folder of its own, and a program may ask questions.
```console prompt="Name: " prompt="Password: "
$ ls
$ read -p 'Name: ' name; read -sp 'Password: ' word; echo "$name/$word"
Name: Ada
Password: secret
Ada/secret
$ exit
exit
```

What looks like a prompt isn't one until the program wants input.
```console
$ printf '$ '; sleep 0.3; echo slept
{{""}}$ slept
$ printf '$ '; sleep 0.3 | cat; echo piped
{{""}}$ piped
$ printf '$ '; for ((i = 0; i < 40000; i++)); do :; done; echo worked
{{""}}$ worked
```

A line editor echoes for itself.
```sh run="bash --norc" prompt="$ "
$ echo one
one
$ echo a very long line that is a good deal wider than the terminal, so the editor scrolls it | wc -w
18
```

```text run="echo just a greeting"
just a greeting
```

```console skip
$ exit 1
```
END
expect_exit 0 true.md
expect_text '5 examples: 5 passed'

cat > false.md <<'END'
```console
$ echo $RANDOM-1
{{id}}
$ echo $RANDOM-2
{{id}}
```
```console
$ echo {{typo}}
```
```console
$ echo 'never closed
```
```console
$ exit 3
$ echo more
```
END
expect_exit 1 false.md
expect_text 'false.md:1: outdated'
expect_text 'false.md:8: no earlier reply shows {{typo}}'
expect_text 'false.md:11: hung: the program is waiting at "> "'
expect_text 'false.md:14: the program exited with status 3'

mkdir work
console 'touch made' > folder.md
expect_exit 0 --folder work folder.md
test -f work/made

# All of the line that run= gives is run.
cat > line.md <<'END'
```text run="echo a; echo b"
a
b
```
```console run="cd / && sh"
$ pwd
/
```
END
expect_exit 0 line.md

# Whatever its shape, the line prints what it does for sh itself, and its crash is a failure.
cat > shapes <<'END'
@
X=';' @ 2>&1
: && @
false || @
cd /; @
@; echo after
@ | cat
@ & wait
(@)
{ @; }
! @
if :; then @; fi
for x in a b; do @; done
echo "$(@)"
eval "@"
exec @
command @
. "$MANUAL_DIR/@"
END
export MANUAL_DIR="$PWD" PATH="$PWD:$PATH"
printf '#!/bin/sh\necho "hello $X"\n' > greet
chmod +x greet
echo greet | put_in shapes | while IFS= read -r line; do
  printf '~~~text run="%s"\n' "$(printf %s "$line" | sed 's/["$]/\\&/g')"
  sh -c "$line" || :
  echo '~~~'
done > shapes.md
expect_exit 0 shapes.md

# A shell says nothing of a background job's crash, unless it's interactive.
printf '#!/bin/sh\nkill -TERM $$\n' > greet
expect_exit 1 shapes.md
expect_count 17 ': crashed'

# A program that reads keys as they come needn't echo them, and then its first line is no echo.
cat > raw <<'END'
stty -icanon -echo
while printf '> '; read -r line; do echo "unknown: $line"; done
END
cat > raw.md <<'END'
```text run="sh $MANUAL_DIR/raw" prompt="> "
> hello
unknown: hello
> an input that takes up more than half of the terminal's width
unknown: {{...}}
```
END
expect_exit 0 raw.md

# Each mistake in an example's markers has a message of its own.
cat > m.md <<'END'
```console
$ echo a
a
{{end}}
```
```console
$ echo a
{{unordered}}
a
```
```console
$ echo {{...}}
```
```console
$ echo {{id}}
{{id}}
```
```console
$ echo a a
{{x}} {{x...}}
```
END
expect_exit 1 --update m.md
expect_output <<'END'
m.md:4: this {{end}} has no {{unordered}}
m.md:8: this {{unordered}} has no {{end}}
m.md:12: an input can't have a gap
m.md:15: no earlier reply shows {{id}}; to type those braces, write {{"{{"}}
m.md:18: a placeholder is spelled both as {{x}} and {{x...}}
5 examples: 0 passed, 5 failed
END
