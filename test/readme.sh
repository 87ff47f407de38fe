#!/bin/sh
# Runs the README's example as it's written, and compares the plan with the one that it shows.
set -eu

project=$(dirname "$0")/..
cp "$project"/example/*.csv .
batteries() { "$PROGRAM" "$@" > out; }
block() { sed -n "/^\`\`\`$1\$/,/^\`\`\`\$/p" "$project/README.md" | sed '1d;$d'; }

# The log that it shows is accepted too.
block csv > sample.csv
batteries --memory sample learn --sites sites.csv --banks banks.csv sample.csv
grep -q '^B02 .* 2,280 to 2,520$' out

eval "$(block sh)"
block text | diff - out
