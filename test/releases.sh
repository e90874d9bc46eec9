#!/bin/sh
# Releases small programs whose stored type or number of dimensions makes a release look closely at
# the package. Each is alone in its release, since another call could bring in a claim that it needs.
set -eu

package=$PWD
work=$(mktemp -d)
trap 'rm -rf "$work"' EXIT
cd "$work"
stet new . tool empty
stet add "$package" local/tilemap

for claim in '@pixels.size == @width' '@width >= 1'; do
  cat > src/main.stet <<END
must terminate

import local/tilemap { Grid, Tile, TileMap }

type Picture { width: Size, pixels: List<u8> }
  claim $claim

fn main() {
  var map = TileMap<Picture, 2>(Grid([256, 256], finest_level: 1))
  map.put(Tile { level: 0, position: [0, 0] }, Picture { width: 1, pixels: [0] })
  Console.print("{map.trim(0).size}")
}
END
  stet release
  out/main > printed
  echo 1 | diff - printed
done
