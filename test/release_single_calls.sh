#!/bin/sh
# Releases small programs whose stored type or number of dimensions makes a release look closely at
# the package. Each is released alone, since another call could bring in a claim that it needs.
. test/support/importer.sh

for claim in '@pixels.size == @width' '@width >= 1'; do
  cat > src/main.stet <<END
must terminate

import local/tilemap { Grid, Tile, TileMap }

type Picture { width: Size, pixels: List<u8> }
  claim $claim

fn main() {
  var map = TileMap<Picture, 2>(Grid([256, 256], finest_level: 1))
  map.put(Tile { level: 0, position: [0, 0] }, Picture { width: 1, pixels: [0] })
  Console.print("{map.trim(0).size}")
}
END
  echo 1 | expect_release_prints
done

for dimensions in 17 33; do
  cat > src/main.stet <<END
import local/tilemap { Area, Grid, TileMap, View }

const n = $dimensions

fn main() {
  var map = TileMap<Int, n>(Grid([4; n], finest_level: 1))
  map.set_view("main", View { area: Area { low: [0; n], high: [1; n] }, level: 1 })
  for tile in map.plan(["main"], limit: 2, preview_depth: 1, now: 0).start {
    Console.print("{tile.level} {tile.position == [0; n]}")
  }
}
END
  printf '0 true\n1 true\n' | expect_release_prints
done
