#!/bin/sh
# Runs README.md's example in a new project, as a user would, and checks what it prints.
set -e
package=$(pwd)
project=$(mktemp -d)
trap 'rm -rf "$project"' EXIT

# Prints README.md's block of code in this language.
block() { sed -n "/^\`\`\`$1\$/,/^\`\`\`\$/p" "$package/README.md" | sed '1d;$d'; }

cd "$project"
stet new . tool empty
stet add "$package" kitchen/linecode
block stet > src/main.stet
block text > expected
stet run > printed
test -s expected
diff expected printed
