# Benchmarks
Build one with `stet build bench/load.stet -o tmp/load`, since `stet run` doesn't optimize.

load.stet times an editor and a log viewer. These are the best of five runs on one noisy machine, and the memory is the peak, with the caller's own copy of the file:

| Editor: 1.8 s, 236 MB | ms | Log viewer: 1.2 s, 424 MB | ms |
|-|-:|-|-:|
| Open 50 MB | 18 | Load 250 MB in pieces | 85 |
| 2,000,000 keystrokes, and 100,000 versions | 105 | Append 2,000,000 lines, or 160 MB | 292 |
| 50,000 screens of 60 lines | 270 | Jump to 2,000,000 random lines | 727 |
| Cut and paste 100,000 blocks | 1,121 | | |
| Save | 46 | | |

main.stet times single calls, and unusual.stet times tiny texts and those with very long or very short lines.

| | 1 MB | 32 MB | 1 GB |
|-|-:|-:|-:|
| Convert a random line to bytes | 0.01 µs | 0.03 µs | 0.1 µs |
| Convert a random character to bytes | 0.11 µs | 0.31 µs | 0.75 µs |
| Slice a random range | 0.15 µs | 0.6 µs | 1.6 µs |
| Concatenate two large ropes | 0.6 µs | 0.7 µs | 1.3 µs |
| Type in one place | 0.01 µs | 0.01 µs | 0.01 µs |
| Insert a line somewhere new each time | 1 µs | 1.9 µs | 3.3 µs |
| Append a line, and trim to the old size | 0.4 µs | 0.6 µs | 0.8 µs |
| Find a nearby match, in either direction | 0.11 µs | 0.3 µs | 0.8 µs |
| Search all of it, and find nothing | 60 µs | 4,300 µs | 130,000 µs |
| Replace a match on every line | 610 µs | 21,000 µs | 710,000 µs |
| Insert in the middle of a plain string | 17 µs | 1,300 µs | 45,000 µs |
