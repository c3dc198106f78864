#!/bin/sh
# Follows README.md's example in a new project, and checks that it prints just what's shown there.
set -eu

package=$PWD
work=$(mktemp -d)
trap 'rm -rf "$work"' EXIT

# Prints the block of README.md that's fenced as this language.
block() { sed -n "/^\`\`\`$1\$/,/^\`\`\`\$/p" "$package/README.md" | sed '1d;$d'; }

cd "$work"
stet new notepad tool empty
cd notepad
stet add "$package" local/textrope
block stet > src/main.stet
stet needs --fix
stet run > "$work/printed"
test -s "$work/printed"
block text | diff - "$work/printed"
