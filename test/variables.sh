#!/bin/sh
# The user's environment variables reach the examples.
set -eu
. "$(dirname "$0")/helpers.sh"

console 'echo "Deploying to ${ENV:-dev}"' 'Deploying to staging' > m.md
cp m.md before.md
(export ENV=staging; expect_exit 0 --update m.md)
cmp m.md before.md

# The shell and its commands get $ENV as it is, and the file that it names isn't read.
mkdir home
echo 'touch "$MANUAL_DIR/was-read"' | tee home/.bashrc home/.profile > startup
console 'printf "%s\n" "${ENV-unset}" > seen; printenv ENV >> seen || echo unset >> seen' > m.md
for value in "$PWD/startup" '' unset /dev/fd/3 "a  'b' \"c\" * \\ \$(touch was-read) =
END"; do
  (
    export HOME="$PWD/home" ENV="$value"
    [ "$value" != unset ] || unset ENV
    expect_exit 0 --folder . m.md
  )
  printf '%s\n' "$value" "$value" | cmp - seen
done
[ ! -e was-read ] || fail 'a startup file was read'
