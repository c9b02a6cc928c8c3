# Notes

## Open questions about the spec
- **May a neighbor's frame change what `--station` shows of a frame that was cut?** It can, since rule 7 is put before rule 9. If the followed station's frame lost just the bytes that the neighbor's next frame begins with, it counts as good, and without that neighbor it may not. The recording is then byte for byte that of a whole frame followed by a damaged one. The same goes for a frame that lost the first bytes that a neighbor's ends with. The values are right either way.

## Rules that must always hold
1. Every decoded value belongs to exactly the satellite and signal that were encoded.
2. An instant is released only when all its frames have arrived, and only once.
3. Measurements are never paired with the announced position of a different base station.
4. No frame is larger, and no instant takes more frames, than the radio allows.
5. A signal is dropped only when the instant doesn't fit, and never while a lower-priority one is sent.
6. Any time at which the paver lacked a complete, fresh set is shown as a gap, and no other time is, going by the times of arrival that README.md defines. Where damage at an end of the recording hides the time, `gaps` says so and gives no all-clear.
7. A damaged frame is reported and never used, and doesn't cost the good frames around it.
8. `pack` never sends a measurement under a position that its own row contradicts.
9. With `--station`, adding or removing other stations' intact frames changes no row of `decode` or `instants`, nor of `gaps` when both `--from` and `--to` are given.

These hold against accidents, and not against made-up input, since only `pack` writes frames.

## Other rules
- A base that was moved is a different base, even if it kept its number. The 32-bit fingerprint is enough to tell them apart.
- Any base counts, unless `--station` names one.
- An announcement doesn't count toward `--max-frames`.
- `pack` doesn't regroup measurements to save a signal. Frames are filled in order of satellite and then signal, and "doesn't fit" means in that order.
- For now, an instant whose best signal doesn't fit refuses the whole input.
- A signal is dropped from all of an instant's satellites at once, and each instant is judged afresh.
- Signals that `-p` doesn't name rank below those that it does, with the lowest number best.
- A station's position is announced before its first instant, and before the first that's `--announce-every` later.
- A station has one position in a run of `pack`. For a base that moved, pack each setup and join the files.
- Spaces around a `base_x`, `base_y` or `base_z` field are ignored, so one with only spaces is blank. One that isn't a number is refused like one that differs.
- `--from` and `--to` take just the times that the measurements' table does, so they refuse a leap second.
- A frame that lost its last bytes still counts as good if the next frame begins with the same ones, and so does that next frame.
- `pack` refuses a table with no rows, a repeated station or cell, and an output file that's one of its inputs, whether that's named or given by `<`. It can't tell what's behind a pipe or `-o -`. A refusal leaves the output as it was.
- Frames may arrive in any order, and repeats are ignored. If an instant was packed in two ways, the first to be whole is used.
- `decode` prints instants in the order of their release, even those that were stale by then. Those that waited for the same announcement come in the order that they became complete. `instants` lists them by time, and can't list one of which no frame arrived.
- A set is usable from its release, and fresh while its age is under `--max-age`, which is 2 seconds by default. Age counts from when it was measured.
- By default `gaps` covers the time from the earliest frame until the last instant would have gone stale, or through the latest frame if that's later. With `--station`, that's the followed station's last instant, but any station's frames. With no good frames, it needs `--from` and `--to`. It never judges the last millisecond of 9999, since that period's end can't be written.
