#!/bin/sh
# Runs the example in README.md, and checks that it prints what's shown there.
set -eu

block() { sed -n "/^\`\`\`$1\$/,/^\`\`\`\$/p" README.md | sed '1d;$d'; }

mkdir -p tmp
trap 'rm -f tmp/readme.stet tmp/readme.out' EXIT

# Within the package, its name has no scope.
block stet | sed 's|^import metrics/|import |' > tmp/readme.stet
stet run tmp/readme.stet > tmp/readme.out
block text | diff - tmp/readme.out
