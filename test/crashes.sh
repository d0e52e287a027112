#!/bin/sh
# A command that dies of a signal is a crash wherever it stands, and a broken pipe never is.
set -eu
. "$(dirname "$0")/helpers.sh"
ulimit -c 0

# In each of these, @ stands for a command.
cat > places <<'END'
@
@; :
@ | cat
@ | cat; (:)
@ || :
@ && :
! @
if @; then :; fi
f() { @ | cat; }; f
IFS=; : | @ | cat; :
END
cat > enclosures <<'END'
@
(@); :
(@) >/dev/null 2>&1 || :
echo "$(@)"
echo "`@`"
if echo "$(echo "$(@)")"; then :; fi
echo "$(@)" | cat
cat <(@)
: | { @; }
(trap 'echo bye' EXIT; @); :
END

examples_with() {
  echo "$1" | put_in places | put_in enclosures | while IFS= read -r input; do
    console "$input" '{{...}}'
  done
}

# The shell's notice of SIGTERM doesn't count as a crash, so only the status can show this one.
examples_with "sh -c 'kill -TERM \$\$'" > manual.md
expect_exit 1 manual.md
expect_count 100 'crashed with SIGTERM'

examples_with 'yes | head -1' > manual.md
expect_exit 0 manual.md

# No status shows these, so their notices have to.
{
  console "{ sh -c 'sleep 0.1; kill -ABRT \$\$' & } 2>/dev/null; wait" old
  console "sh -c 'kill -HUP \$\$'" old
  console "sh -c 'sh -c \"kill -SYS \\\$\\\$\"; echo done'" done
  console "find . -maxdepth 0 -exec sh -c 'kill -SEGV \$\$' ';'" old
} > manual.md
expect_exit 1 --update --accept-errors manual.md
expect_count 4 'crashed: the reply says'

# So does the notice of any signal that ends a command, however a shell lays it out. Shells print
# none for SIGINT or SIGPIPE, and SIGTERM is how a manual stops a background job.
echo 'sleep "${2-0}"; kill -"$1" $$' > victim
for signal in 1 $(seq 3 12) 14 15 16 24 25 26 27 29 30 31 34 64; do
  victim="sh \"\$MANUAL_DIR/victim\" $signal"
  console "sh -c '$victim; :'" '{{...}}'
  console "bash -c '$victim; :'" '{{...}}'
  console "bash -c ': | $victim; :'" '{{...}}'
  [ "$signal" = 15 ] || console "$victim 0.1 & wait" '{{...}}'
done > manual.md
expect_exit 1 manual.md
expect_count 91 'crashed: the reply says'

{
  console 'sleep 60 & sleep 0.2; kill %1; wait' '{{...}}'
  console "find . -maxdepth 0 -exec yes ';' | head -1" '{{...}}'
  console "printf '%s\\n' 'Quit the editor' 'State: Terminated' 'a: line 3: Killed'" '{{...}}'
} > manual.md
expect_exit 0 manual.md

# A manual that shows a notice's words, as in a log, doesn't excuse a crash beside them.
crash="sh -c 'sh -c \"kill -SEGV \\\$\\\$\"; :'"
{
  console "echo '09:00 Segmentation fault in worker'; $crash" '09:00 Segmentation fault in worker'
  console "$crash" 'No Segmentation fault was found'
} > manual.md
expect_exit 1 --update --accept-errors manual.md
expect_count 2 'crashed: the reply says'
