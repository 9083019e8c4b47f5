#!/bin/sh
# Runs README.md's example, and checks that it prints what's shown there.
set -eu

# Prints the code blocks of this kind.
blocks() { sed -n '/^```'"$1"'$/,/^```$/p' "$(dirname "$0")/../README.md" | grep -v '^```'; }

leaflets() { "$PROGRAM" "$@"; }

blocks sh > example.sh
blocks text > expected
. ./example.sh > printed
diff expected printed
