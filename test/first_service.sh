#!/bin/sh
# Runs README.md's first example in a new project, and checks that it prints what README.md shows.
set -e
package=$PWD
work=$(mktemp -d)
trap 'rm -rf "$work"' EXIT

# Prints the first block of README.md that's in this language.
first_block() {
  sed -n "/^\`\`\`$1\$/,/^\`\`\`\$/{ /^\`\`\`\$/q; /^\`\`\`/!p; }" "$package/README.md"
}

cd "$work"
mkdir src
cp "$package/package.stet" .
first_block stet > src/main.stet
stet add "$package" church/studio
stet run src/main.stet > printed
first_block text | diff - printed
