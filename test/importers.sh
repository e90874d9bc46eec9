#!/bin/sh
# Adds the package to a new project, as a user would, and releases programs that import it.
set -eu

package=$PWD
work=$(mktemp -d)
trap 'rm -rf "$work"' EXIT
cd "$work"
stet new . tool empty
stet add "$package" local/tilemap

# Prints the lines of README.md's code block in the given language.
readme_block() {
  sed -n "/^\`\`\`$1\$/,/^\`\`\`\$/p" "$package/README.md" | sed '1d;$d'
}

readme_block stet > src/main.stet
stet release
out/main > printed
readme_block text | diff - printed
