#!/bin/sh
# Releases a program that makes every call, with values that can and can't be copied or have claims.
# A release looks at the package afresh for each stored type, and that takes most of the time.
. test/support/importer.sh

write_every_call <<'END'

unique type Texture { id: Int }

fn main() {
  use_all<List<F32>, 1>("a list", [0.5])
  use_all<Texture, 2>("a unique type", Texture { id: 1 })
  use_all<Picture, 2>("a type with a claim", Picture { width: 1, pixels: [0] })
  use_all<TileMap<Int, 1>, 1>("another map", TileMap<Int, 1>(Grid([4], finest_level: 1)))
}
END

{
  use_all_prints "a list" 2
  use_all_prints "a unique type" 4
  use_all_prints "a type with a claim" 4
  use_all_prints "another map" 2
} | expect_release_prints
