#!/bin/sh
# Adds the package to a new project, as a user would, and releases programs that import it.
set -eu

package=$PWD
work=$(mktemp -d)
trap 'rm -rf "$work"' EXIT
cd "$work"
stet new . tool empty
stet add "$package" local/tilemap > added 2>&1 || { cat added; exit 1; }

# Which claims a release can use depends on the program, so no loop may need one in order to end.
if grep 'may not terminate' added; then exit 1; fi

# Prints the lines of README.md's code block in the given language.
readme_block() {
  sed -n "/^\`\`\`$1\$/,/^\`\`\`\$/p" "$package/README.md" | sed '1d;$d'
}

readme_block stet > src/main.stet
stet release
out/main > printed
readme_block text | diff - printed

# A release looks at the package afresh for each stored type and number of dimensions. So this makes
# every call, with values that can and can't be copied or have claims, in more dimensions than the
# proofs reach. Its `must` lines ask for proofs that an ordinary release doesn't.
cat > src/main.stet <<'END'
must only panic explicitly
must terminate

import local/tilemap { Area, Grid, Tile, TileMap, View }

unique type Texture { id: Int }

type Picture { width: Size, pixels: List<u8> }
  claim @pixels.size == @width

fn use_all<T: Owned, n>(take value: T) {
  var map = TileMap<T, n>(Grid([4; n], finest_level: 1))
  tile = Tile { level: 0, position: [0; n] }

  // The window is thin on any axis after the fifth, or it would touch too many tiles.
  var window = Area { low: [0; n], high: [1; n] }
  for axis in 0..min(n, 5) { window.high[axis] = 99 }
  area = window.overlap(map.grid().area_of(tile))
  _ = map.put(tile, value)
  map.set_view("window", View { area, level: 1 })
  cover = map.cover(map.view("window") else panic("the view is registered"))
  is_kept = map.has(tile) and map.get(tile) is not none and map.unneeded().is_empty()
  first = map.plan(["window"], limit: 2, preview_depth: 1, now: 0)
  for open in map.open_requests() { map.report_failure(open, at: 0) }
  waiting = map.plan(["window"], limit: 0, preview_depth: 1, now: 0)
  map.report_absent(tile)
  map.forget_reports()
  kept = map.trim(0)
  map.remove_view("window")
  trimmed = map.trim(0)
  Console.print("{kept.size} {trimmed.size} {map.size()}")
  for (freed_tile, freed_value) in take trimmed { _ = map.put(freed_tile, freed_value) }
  for unneeded in map.unneeded() { _ = map.remove(unneeded) }
  is_freed = map.size() == 0 and map.tiles().is_empty()
  Console.print("{cover.pieces.size} {area.is_empty()} {is_kept} {is_freed}")
  Console.print("{first.start.size} {waiting.ask_again_at else 0}")
}

fn main() {
  use_all<List<F32>, 1>([0.5])
  use_all<Texture, 2>(Texture { id: 1 })
  use_all<Text, 3>("voxels")
  use_all<Int, 5>(0)
  use_all<Picture, 2>(Picture { width: 1, pixels: [0] })
  use_all<TileMap<Int, 1>, 1>(TileMap<Int, 1>(Grid([4], finest_level: 1)))
  use_all<Picture, 1000>(Picture { width: 1, pixels: [0] })
}
END
stet release
out/main > printed
diff - printed <<END
0 1 0
2 false true true
2 1000
0 1 0
4 false true true
2 1000
0 1 0
8 false true true
2 1000
0 1 0
32 false true true
2 1000
0 1 0
4 false true true
2 1000
0 1 0
2 false true true
2 1000
0 1 0
32 false true true
2 1000
END
