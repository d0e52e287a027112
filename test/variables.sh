#!/bin/sh
# The user's environment variables reach the examples.
set -eu
. "$(dirname "$0")/helpers.sh"

console 'echo "Deploying to ${ENV:-dev}"' 'Deploying to staging' > m.md
(export ENV=staging; expect_unchanged 0 --update m.md)

# The shell and its commands get $ENV as it is, and the file that it names isn't read.
mkdir home
echo 'touch "$MANUAL_DIR/was-read"' | tee home/.bashrc home/.profile > startup
console 'printf "%s\n" "${ENV-unset}" > seen; printenv ENV >> seen || echo unset >> seen' > m.md
for value in "$PWD/startup" '' unset /dev/fd/3 "a  'b' \"c\" * \\ \$(touch was-read) =
END"; do
  (
    export HOME="$PWD/home" ENV="$value"
    [ "$value" != unset ] || unset ENV
    expect_exit 0 --folder . m.md
  )
  printf '%s\n' "$value" "$value" | cmp - seen
done
[ ! -e was-read ] || fail 'a startup file was read'

# Any variable that an example doesn't get as it was set, or unset, has to be in this list.
top=$(dirname "$0")/..
sed -n '/^## Variables/,$p' "$top/NOTES.md" | grep -o '`[A-Za-z_][A-Za-z0-9_*]*`' | tr -d '`' |
  sed 's/\*/.*/' > listed

cat > m.md <<'END'
```console
$ cat /proc/self/environ > console; :
```
```text run="cat /proc/self/environ > run"
```
END
if python=$(python3 -c 'import sys; print(sys.executable)' 2>/dev/null); then
  # A wrapper, such as pyenv's, would set variables of its own.
  PATH=$(dirname "$python"):$PATH
  pycon 'import os; _ = os.system("cat /proc/self/environ > pycon")' >> m.md
fi

# These are all the names that bash or the checker's own source knows.
{
  bash --norc -ic 'compgen -v' 2>/dev/null
  cat "$top"/src/*.stet "$top"/src/hooks.* | grep -ow '[A-Z][A-Z0-9_]*'
  grep -ow '[a-z_]*' "$top/src/hooks.bash"
  printf '%s\n' BASH_ENV CDPATH HISTSIZE IGNOREEOF MAILCHECK POSIXLY_CORRECT STET_LOG TMOUT
} | grep -vx -f listed -e PATH -e TMPDIR | sort -u > names

for value in 77 a/b ''; do
  { echo "PATH=$PATH"; [ -z "$value" ] || sed "s|\$|=$value|" names; } | sort > given
  rm -f console run pycon
  tr '\n' '\0' < given | xargs -0 sh -c 'exec env -i "$@" "$0" --folder . m.md' "$PROGRAM" > out ||
    fail 'the examples failed'
  sed 's/$/=.*/' listed > patterns
  for seen in console run pycon; do
    [ $seen != pycon ] || grep -q pycon m.md || continue
    tr '\n\0' ' \n' < $seen | grep -avx -f patterns | sort | diff given - > out ||
      fail "NOTES.md doesn't list these variables, which $seen changes:"
  done
done
