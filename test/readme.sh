#!/bin/sh
# Runs the README's example as it's written, and compares the plan with the one that it shows.
set -eu

project=$(dirname "$0")/..
cp "$project"/example/*.csv .
batteries() { "$PROGRAM" "$@" > out; }
block() { sed -n "/^\`\`\`$1\$/,/^\`\`\`\$/p" "$project/README.md" | sed '1d;$d'; }

eval "$(block sh)"
block text | diff - out
