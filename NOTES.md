# Notes

## Rules that must always hold
1. Every decoded value belongs to exactly the satellite and signal that were encoded.
2. An instant is released only when all its frames have arrived, and only once.
3. Measurements are never paired with the announced position of a different base station, and `pack` never sends one under a position that its own row contradicts.
4. No frame is larger, and no instant takes more frames, than the radio allows. Copies count as frames.
5. A signal is dropped only when the instant doesn't fit or the signal is held, and never while a lower-priority one is sent. Once it's crowded out, its station doesn't send it again until `--hold` has passed, except as an instant's best signal.
6. A satellite that has its instant's best signal is left out only when that signal alone doesn't fit, and no more of them than must be. With `--min-satellites N`, every instant sent has at least N satellites, or all that were measured.
7. A copy is byte for byte the frame that it repeats, and nothing is left out or refused to make room for one. With nothing lost, `decode`, `instants` and `gaps` print the same for a table packed with `--send-twice` as for one packed without it.
8. `plan` tells exactly what `pack` sends, given the same tables and options, and exits with 0 only if that's everything asked for, copies included.
9. Any time at which the paver lacked a complete, fresh set is shown as a gap, and no other time is, going by the times of arrival that README.md defines. Where damage at an end of the recording hides the time, or two bases that it follows used one number at the same instant, `gaps` says so and gives no all-clear.
10. A damaged frame is reported and never used, and doesn't cost the good frames around it.
11. With `--station`, adding or removing other stations' intact frames changes no row of `decode` or `instants`, nor of `gaps` when both `--from` and `--to` are given. Rule 10 comes first: a cut frame counts as good if a neighbor's frame beside it supplies just the bytes that it lost.

These hold against accidents, and not against made-up input, since only `pack` writes frames.

## Other rules
- A base that was moved is a different base, even if it kept its number.
- Two bases that used one number at once are reported wherever that is in the recording, even outside `--from` and `--to`. "First" means the earliest time, and not the first to arrive. An announcement alone isn't an instant, so it doesn't count.
- When satellites are left out to fit an instant's best signal, its other signals all count as crowded out.
- Any signal but an instant's best is dropped from all of its satellites at once.
- A signal that's crowded out while it's waiting starts its wait again. Waits don't carry over from one run of `pack` to the next.
- `--hold`, `--announce-every` and `--max-age` take a whole number of milliseconds, above 0.
- Summaries write large numbers with commas, as in `everything fits in 2,048 frames an instant`. Tables don't.
- Signals that `-p` doesn't name rank below those that it does, with the lowest number best.
- A station's position is announced before its first instant, and before the first that's `--announce-every` later.
- A stations' row that can't be read as numbers to 4 places is refused for that, before its distance from the Earth's center is judged.
- Spaces around a `base_x`, `base_y` or `base_z` field are ignored, so one with only spaces is blank. One that isn't a number is refused like one that differs.
- Tabs, no-break spaces and any other white space count as spaces around a header.
- `--from` and `--to` take just the times that the measurements' table does, so they refuse a leap second.
- A frame that lost its last bytes still counts as good if the next frame begins with the same ones, and so does that next frame.
- `pack` refuses a table with no rows, a repeated station, or two values for one satellite and signal in an instant. A table that's given by `<` counts as an input that it won't save over. A refusal leaves the output as it was.
- Frames may arrive in any order, and repeats are ignored. If an instant was packed in two ways, the first to be whole is used.
- `decode` prints instants in the order of their release, even those that were stale by then. Those that waited for the same announcement come in the order that they became complete. `instants` lists them by time, and can't list one of which no frame arrived.
- By default `gaps` covers the time from the earliest frame until the last instant would have gone stale, or through the latest frame if that's later. With `--station`, that's the followed station's last instant, but any station's frames. With no good frames, it needs `--from` and `--to`. It never judges the last millisecond of 9999, since that period's end can't be written.
