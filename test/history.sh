#!/bin/sh
# The Python that `pycon` starts leaves the user's history alone, and is otherwise the usual one.
set -eu
. "$(dirname "$0")/helpers.sh"
ulimit -c 0
mkdir home
export HOME="$PWD/home"
unset PYTHONSTARTUP PYTHON_HISTORY INPUTRC

if ! python3 -c 'import readline' 2>/dev/null; then
  echo 'there is no python3 with readline' > "$SKIP_FILE"
  exit 0
fi

cat > m.md <<'END'
```pycon timeout=60s
>>> left_behind = 1
>>> exit()
```
```pycon timeout=60s
>>> import readline
>>> past = map(readline.get_history_item, range(1, 99999))
>>> 'left_behind = 1' in past
False
```
END
expect_exit 0 m.md
[ ! -e home/.python_history ] || fail 'a history was created'

# Each example sees only its own input in the history, and then ends in its own way. An example that
# ends at the prompt is hung up on.
while IFS= read -r ending; do
  pycon 'import os, sys, readline; readline.get_current_history_length()' 1 \
    "$(printf '>>> %b' "$ending")"
done > endings.md <<'END'
pass
exit()
raise SystemExit(3)
os._exit(0)
os.close(0)\n{{""}}>>>
import signal; _ = signal.signal(signal.SIGHUP, signal.SIG_IGN)
import atexit; atexit._run_exitfuncs()
setattr = getattr = vars = None; exit()
END

# Python's manual suggests the last two of these startup files.
mkdir startup
echo 'from os import *; greeting = "hello"' > startup/names.py
echo 'half = 1; 1 / 0' > startup/broken.py
echo 'import sys; del sys.__interactivehook__' > startup/no_hook.py
cat > startup/saves.py <<'END'
import atexit, os, readline
history = os.path.expanduser("~/.python_history")
try:
    readline.read_history_file(history)
except FileNotFoundError:
    pass
atexit.register(readline.write_history_file, history)
END
cat > startup/appends.py <<'END'
import atexit, os, readline
history = os.path.expanduser("~/.python_history")
try:
    readline.read_history_file(history)
except FileNotFoundError:
    open(history, "wb").close()
def save():
    readline.append_history_file(1, history)
atexit.register(save)
END

# Runs a command with no $PYTHONSTARTUP, and then with each kind.
with_each_startup() {
  "$@"
  for file in '' "$PWD"/startup/*.py "$PWD/missing.py"; do
    (export PYTHONSTARTUP="$file"; "$@")
  done
}

describe_home() { find home -mindepth 1 -printf '%p %i %s %T@ %A@\n'; }

# The home folder stays as it was, with a history or without. The old time would show a read.
expect_home_untouched() {
  for has_history in yes no; do
    rm -f home/.python_history
    if [ $has_history = yes ]; then
      echo 'mine = 1' > home/.python_history
      touch -d 2000-01-01 home/.python_history
    fi

    describe_home > before
    expect_exit 0 endings.md
    describe_home | diff before - || fail "the history was used, with ${PYTHONSTARTUP-}"
  done
}
with_each_startup expect_home_untouched

# The same lines may be in a module that Python runs before any startup file.
mkdir site
cp startup/saves.py site/sitecustomize.py
echo 'mine = 1' > home/.python_history
(export PYTHONPATH="$PWD/site"; expect_exit 0 endings.md)
[ "$(cat home/.python_history)" = 'mine = 1' ] || fail 'sitecustomize saved the history'

# All else is as in a Python that run= names, whose replies are taken here as the right ones.
printf '"~": "40 + 2"\n' > home/.inputrc
cat > probes <<'END'
>>> dir()
>>> __name__, __doc__, type(__spec__), type(__loader__), getattr(__loader__, 'path', None)
>>> import builtins, os, sys, readline
>>> dir(builtins), sorted(sys.modules), sys.path, sys.argv, sys.flags
>>> sorted(os.environ), os.getenv('HOME'), os.getenv('PYTHONSTARTUP')
>>> os.listdir(), os.listdir('/proc/self/fd'), getattr(sys, 'last_type', None) is ZeroDivisionError
>>> getattr(sys, '__interactivehook__', print).__qualname__, readline.read_history_file
>>> ~
>>> sys.byteor	
>>> readline.write_history_file('own'); 'own' in os.listdir()
END
expect_usual_python() {
  block 'pycon run="python3 -q" timeout=60s' "$(cat probes)" > usual.md
  expect_exit 0 --update --accept-errors usual.md
  grep -qx 42 usual.md || fail 'the probes were not answered'
  block 'pycon timeout=60s' "$(sed '1d; $d' usual.md)" > m.md
  expect_exit 0 m.md
}
with_each_startup expect_usual_python

# A Python that an example starts for itself keeps a history as usual.
expect_own_history() {
  rm -f home/.python_history
  block "$@" '>>> own = 1' '>>> exit()' > m.md
  expect_exit 0 m.md
  grep -qx 'own = 1' home/.python_history || fail "there is no history with $1"
}
expect_own_history 'pycon run="python3 -q" timeout=60s'
expect_own_history 'console prompt=">>> " timeout=60s' '$ python3 -q'
