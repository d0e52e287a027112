#!/bin/sh
# The examples in README.md run as they're shown.
set -eu
. "$(dirname "$0")/helpers.sh"
readme=$(dirname "$0")/../README.md

# The first one is a session of the README's own.
mkdir bin
ln -s "$PROGRAM" bin/stay-true
export PATH="$PWD/bin:$PATH"
cp "$readme" m.md
expect_exit 0 m.md
echo '1 example: 1 passed, 0 failed' | expect_output

# The others are manuals that it quotes.
sed -n '/^````markdown$/,/^````$/p' "$readme" | grep -v '^````' > m.md
expect_exit 0 m.md
echo '2 examples: 2 passed, 0 failed' | expect_output
