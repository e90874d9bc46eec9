#!/bin/sh
# Runs the benchmark's million tiles through the built package, and checks its answers.
set -eu

work=$(mktemp -d)
trap 'rm -rf "$work"' EXIT
stet build bench/main.stet -o "$work/bench"
"$work/bench" > "$work/timed"
sed 's/ in [^ ]*$//' "$work/timed" > "$work/answers"

# Each group of lines comes from the function in bench/main.stet that its comment names.
sed '/^#/d; /^$/d' <<END | diff - "$work/answers"
# time_storing. The map has an overview and 1024 by 1024 tiles of level 20.
tiles stored: $((1024 * 1024 + 1))

# time_covers. A screen touches 15 by 9 tiles of its level, 16 by 9 once it's panned, or 31 by 17
# of the next. At level 10, one of those 135 has the million inside it.
pieces from the wanted level: $((16 * 9))
pieces from a coarser level: $((16 * 9))
pieces from a finer level: $((31 * 17))
pieces from 10 levels finer: $((1024 * 1024 + 15 * 9 - 1))
pieces past incomplete finer ones: $((16 * 9))
pieces and holes off the map: $((16 * 9))
tiles to fetch: $((2048 * 2048))

# time_unneeded. The million hide the overview from a view of their region, but not of the world.
unneeded by a screen: $((1024 * 1024 + 1 - 15 * 9))
unneeded by a wide view that's finer: 1
unneeded by a wide view that's coarser: 0

# time_screen_plans. A screen that's off the map also requests previews, of which it touches 4 by 3.
requests over a coarser level: $((16 * 9))
requests over a finer level: $((16 * 9))
requests off the map: $((16 * 9 + 4 * 3))

# time_absences. An absent tile gives its place to one of the million, so nothing is requested.
requests for a region: $((2048 * 2048))
requests once those are absent: 0
requests beside those: $((16 * 9))

# time_screen_trims. Each trim swaps an old tile that's off the screen for a new one.
tiles trimmed after one arrives: 1
tiles left after those trims: $((1024 * 1024 + 1))
tiles that the screen then lacks: 0

# time_removals
tiles left after removing the unneeded: $((15 * 9))

# time_recording_trims
tiles of a recording stored: 1000000
tiles removed by 10,000 trims within the budget: 0
those trims were quicker than the storing: true
tiles removed by a trim to 10: 999990
they came back from 999,999 down to 10: true
positions left: [0, 1, 2, 3, 4, 5, 6, 7, 8, 9]
END
