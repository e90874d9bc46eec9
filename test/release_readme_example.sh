#!/bin/sh
# Releases README.md's example, and checks that it prints what's shown there.
. test/support/importer.sh

# Prints the lines of README.md's code block in the given language.
readme_block() {
  sed -n "/^\`\`\`$1\$/,/^\`\`\`\$/p" "$package/README.md" | sed '1d;$d'
}

readme_block stet > src/main.stet
readme_block text | expect_release_prints
