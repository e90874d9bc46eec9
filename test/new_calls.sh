#!/bin/sh
# Adds a faulty public call that nothing uses to a copy of the package, and checks that the proofs
# refuse it.
set -eu

package=$PWD
work=$(mktemp -d)
trap 'rm -rf "$work"' EXIT
cd "$work"

# Takes a file, the kind of fault that should be reported, and the call to add. A new file becomes a
# public module, and is imported as README.md says.
expect_refused() {
  cp -R "$package"/*.stet "$package/proofs" "$package/tests" .
  if [ ! -e "$1" ]; then
    echo 'pub module' > "$1"
    echo "import ../${1%.stet}" >> tests/guarded.stet
  fi

  printf '\n%s\n' "$3" >> "$1"
  if stet prove > printed 2>&1 || ! grep -q "rejects 1 unproved guard ($2 1), in .*slip" printed; then
    cat printed
    echo "This wasn't refused for its guard: $3"
    exit 1
  fi
}

expect_refused tilemap.stet Index 'pub fn TileMap.slip(self, at: Int) -> Tile<n> { @tiles()[at] }'
expect_refused grid.stet Overflow 'pub fn Grid.slip<n>(self, by: Int) -> Int { @finest_level() + by }'
expect_refused sizes.stet Overflow 'pub fn slip<n>(low: [Int; n], by: Int) -> Int { low.size + by }'
