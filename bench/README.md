# Benchmarks
Build one with `stet build bench/main.stet -o tmp/bench`, and run that. test/million_tiles.sh checks the answers of main.stet, and test/costly_views.sh checks those of views.stet and how its times compare. Nothing checks the times below, which are the best of several runs.

There are a million stored tiles, on 23 levels, or on 4 for `time_recording_trims`. A screen is 3840 by 2160 pixels.

| Function | Work | Time |
|-|-|-|
| `time_storing`, `time_removals` | Storing or removing a tile | 0.3 µs |
| `time_covers` | Covering a screen from its own level, a coarser one or the next finer one | 4, 13 or 60 µs |
| | Covering it with a million finer tiles | 0.3 s |
| | Finding a gap beside those, and falling back on a coarser tile | 5 ms, or more if the gap is further in |
| | Listing four million tiles to fetch | 1.7 s, and 1 GB |
| `time_unneeded` | Listing a million unneeded tiles | 20 ms |
| | Listing unneeded tiles when a wide view shows the million | 0.2 to 0.4 s |
| `time_missing_overview`, in views.stet | The same when they're scattered, under a missing overview | 1 s |
| `time_screen_plans` | Planning for a screen that shows a coarser level or the next finer one, or is all holes | 20, 80 or 50 µs |
| `time_absences` | Starting four million requests, or finding that they're all absent | 2.3 or 2.5 s |
| | Planning for a screen beside those absent tiles | 20 µs |
| `time_screen_trims` | Storing a tile and trimming one, with a screen registered | 5 µs |
| `time_recording_trims` | Ten thousand trims within the budget | 0.02 ms in all |
| | Trimming a million tiles | 0.13 s |
