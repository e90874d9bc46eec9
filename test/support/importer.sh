# Makes a project that imports the package, as a user would, and moves into it. The scripts named
# release_*.sh begin by sourcing this.
set -eu

package=$PWD
work=$(mktemp -d)
trap 'rm -rf "$work"' EXIT
cd "$work"
stet new . tool empty
stet add "$package" local/tilemap > added 2>&1 || { cat added; exit 1; }

# Which claims a release can use depends on the program, so no loop may need one in order to end.
if grep 'may not terminate' added; then exit 1; fi

# Releases src/main.stet and runs it. What it should print comes on standard input.
expect_release_prints() {
  cat > expected
  stet release
  out/main > printed
  diff expected printed
}

# Writes src/main.stet as every_call.stet.in, followed by the main that comes on standard input.
write_every_call() {
  cat "$package/test/support/every_call.stet.in" - > src/main.stet
}

# Prints what that program's `use_all` should, given its label and the number of pieces.
use_all_prints() {
  echo "$1: $2 pieces"
  echo "  the area is empty: false, the tile is kept: true"
  echo "  2 started, ask again at 1000"
  echo "  0 trimmed with the view, 1 without, 0 left"
  echo "  emptied by removals: true"
}
