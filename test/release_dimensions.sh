#!/bin/sh
# Releases a program that makes every call in more than two dimensions. A release looks at the
# package afresh for each number of them, and proves the most again if the stored type has a claim.
. test/support/importer.sh

write_every_call <<'END'

fn main() {
  use_all<Text, 3>("3 dimensions", "voxels")
  use_all<Int, 5>("5 dimensions", 0)
  use_all<Picture, 1000>("1,000 dimensions", Picture { width: 1, pixels: [0] })
}
END

{
  use_all_prints "3 dimensions" 8
  use_all_prints "5 dimensions" 32
  use_all_prints "1,000 dimensions" 32
} | expect_release_prints
