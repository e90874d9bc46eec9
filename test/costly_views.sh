#!/bin/sh
# Runs large views through the built package, and checks its answers and how its times compare.
set -eu

work=$(mktemp -d)
trap 'rm -rf "$work"' EXIT
stet build bench/views.stet -o "$work/views"
cat > "$work/expected" <<END
views that cost much more than a pass: 0 of 500
100000 scattered tiles: 0 unneeded, 0 trimmed
listing is about as quick as with a wider view: true
trimming is about as quick as with a wider view: true
1000000 scattered tiles: 0 unneeded, 0 trimmed
listing is about as quick as with a wider view: true
trimming is about as quick as with a wider view: true
trimmed beside views 998 tiles across: [[0, 0], [0, 1], [0, 2]]
trimmed beside views 1000 tiles across: [[0, 0], [0, 1], [0, 2]]
the narrower views are about as quick: true
trims beside an empty view that took the oldest tile alone: 1000
those trims were quicker than the storing: true
END

# Other scripts run beside this one, and can hold up one side of a comparison. The inputs are the
# same in each run, so a view that's really costly fails them all.
for _ in 1 2 3; do
  "$work/views" > "$work/timed"
  if sed 's/ in [^ ]*$//' "$work/timed" | diff "$work/expected" -; then exit 0; fi
done

exit 1
