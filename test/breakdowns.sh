#!/bin/sh
# Real hangs and crashes break a run off, even where any text would do, and leave nothing behind.
set -eu
. "$(dirname "$0")/helpers.sh"
ulimit -c 0
mkdir temp
export TMPDIR="$PWD/temp"

# Takes the fence's words, an input, and what the report should say.
expect_breakdown() {
  block "$1" "\$ $2" '{{...}}' > manual.md
  expect_exit 1 --max-output 1 manual.md
  expect_text "$3"
}

crash='sh -c "echo partial; kill -SEGV \$\$"'
expect_breakdown console "$crash" 'manual.md:2: crashed with SIGSEGV'
expect_breakdown console "$crash | cat" 'crashed with SIGSEGV'
expect_breakdown console "$crash | cat; echo done" 'crashed with SIGSEGV'
expect_breakdown console "$crash || true" 'crashed with SIGSEGV'
expect_breakdown console "wrapper() { $crash; true; }; wrapper" 'crashed'
expect_breakdown console "trap : DEBUG; echo \$($crash)" 'crashed with SIGSEGV'
expect_breakdown console 'sh -c "kill -ABRT \$\$"' 'crashed with SIGABRT'
expect_breakdown console 'sh -c "kill -STOP \$\$"' 'crashed with SIGSTOP'
expect_breakdown console 'kill -KILL $$' 'crashed with SIGKILL'
expect_breakdown 'console run=sh' "$crash" 'crashed with SIGSEGV'
expect_breakdown 'console run=sh' "$crash; true" 'crashed: the reply says "Segmentation fault"'

cat > m.md <<'END'
```console
$ echo "version $(sh -c 'kill -SEGV $$')"
version 1
```
```console
$ (sh -c 'kill -TERM $$'; echo done)
done
```
END
expect_refusal --accept-errors m.md
expect_output <<'END'
m.md:2: crashed with SIGSEGV
    | $ echo "version $(sh -c 'kill -SEGV $$')"
    | version
m.md:6: crashed with SIGTERM
    | $ (sh -c 'kill -TERM $$'; echo done)
    | done
2 examples: 0 passed, 2 failed
END

expect_breakdown 'console timeout=1s' 'cat' 'hung: no prompt came in time'
expect_breakdown 'console timeout=1s' 'printf "$ "; sleep 60' 'hung: no prompt came in time'
expect_breakdown 'console timeout=1s' 'while echo tick; do sleep 0.01; done' 'hung: no prompt'
expect_breakdown 'console timeout=1s' 'exec sleep 60 <&- >&- 2>&-' 'hung: no prompt came in time'
expect_breakdown 'console prompt="Sure? "' 'read -p "Sure? "; echo done' \
  'hung: the program is waiting'
expect_breakdown console 'printf "Amount in $ "; read x; echo done' 'hung: the program is waiting'
expect_breakdown console 'yes' 'hung: the output went past --max-output'
expect_breakdown 'console run=no-such-program' 'ls' 'exited with status 127'

# None of these is a crash, and watching for crashes doesn't disturb the shell.
cat > fine.md <<'END'
```console
$ yes | head -1; echo next
y
next
$ false | true; echo "${PIPESTATUS[*]}"
1 0
$ ls missing 2>/dev/null
$ echo $? $_
2 missing
$ echo 'Segmentation fault'
Segmentation fault
$ (false a; echo $? $_); x=$(exit 3); echo $?; false | true; (echo "${PIPESTATUS[*]}")
1 a
3
1 0
$ while :; do echo y; done | head -1
y
$ set -a; false; env | grep _st_
$ set -eux; f() { false || echo "$(echo a)"; }; (f)
+ f
+ false
++ echo a
+ echo a
a
```
```console
$ trap 'echo oops' ERR; f() { false; false; }; f
oops
$ g() { :; }; f() { trap 'echo left' RETURN; g; }; f
left
```
```console
$ (cd . && sh -c 'echo $$ > id') & wait
{{...}}
$ test "$(cat id)" = $! && echo 'the job is the command itself'
the job is the command itself
```
END
expect_exit 0 fine.md

expect_gone() {
  for _ in $(seq 50); do
    kill -0 "$(cat "$1")" 2>/dev/null || return 0
    sleep 0.1
  done
  fail "the process in $1 is still running"
}

cat > daemon.md <<'END'
```console
$ (setsid sh -c 'trap "" HUP TERM; echo $$ > "$MANUAL_DIR/daemon"; exec sleep 60' &)
$ until test -s "$MANUAL_DIR/daemon"; do sleep 0.01; done
```
END
expect_exit 0 daemon.md
expect_gone daemon

cat > slow.md <<'END'
```console
$ sh -c 'trap "" HUP TERM; echo $$ > "$MANUAL_DIR/slow"; exec sleep 60'
```
END
"$PROGRAM" slow.md > out 2>&1 &
checker=$!
for _ in $(seq 100); do test -s slow || sleep 0.1; done
kill -TERM "$checker"
code=0
wait "$checker" || code=$?
[ "$code" = 143 ] || fail "expected an end by SIGTERM, but got $code"
expect_gone slow

[ -z "$(ls temp)" ] || fail "a folder was left behind"
