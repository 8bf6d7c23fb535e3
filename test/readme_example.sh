#!/usr/bin/env bash
# Runs README.md's example on the built server, and expects the output that README.md shows.
set -eu

readme=$(dirname "$0")/../README.md
blocks() { sed -n "/^\`\`\`$1\$/,/^\`\`\`\$/p" "$readme" | grep -v '^```'; }
without_times() { sed -E 's/[0-9-]{10}T[0-9:.]+Z/TIME/'; }

blocks bash | sed "s/7000/$PORT/" > example.sh
blocks text | without_times > expected
grep -q '^closed ' expected

signoff=$PROGRAM timeout 60 bash example.sh | without_times | diff expected -
