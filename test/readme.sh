#!/bin/sh
# Plans the mission in README.md with the built program, $PROGRAM, and expects the plan that it shows.
set -eu
readme=$(dirname "$0")/../README.md

# The lines of the code block that's in this language.
block() { sed -n "/^\`\`\`$1\$/,/^\`\`\`\$/p" "$readme" | sed '1d;$d'; }

block json > morning.json
"$PROGRAM" morning.json > plan
block text | diff - plan
