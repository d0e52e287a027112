#!/bin/sh
# The Python that `pycon` starts leaves the user's history alone, and is otherwise the usual one.
set -eu
. "$(dirname "$0")/helpers.sh"
ulimit -c 0
mkdir home
export HOME="$PWD/home"
unset PYTHONSTARTUP PYTHON_HISTORY INPUTRC

if ! python3 -c 'import readline' 2>/dev/null; then
  echo 'there is no python3 with readline' > "$SKIP_FILE"
  exit 0
fi

cat > m.md <<'END'
```pycon timeout=60s
>>> left_behind = 1
>>> exit()
```
```pycon timeout=60s
>>> import readline
>>> past = map(readline.get_history_item, range(1, 99999))
>>> 'left_behind = 1' in past
False
```
END
expect_exit 0 m.md
[ ! -e home/.python_history ] || fail 'a history was created'
