# Notes

## Open questions about the spec
- **How old may a set be and still count as fresh?** Under 2 seconds, unless `--max-age` says otherwise.
- **May a neighbor's frame change what `--station` shows of a frame that was cut?** It can, since rule 7 is put before rule 9. If the followed station's frame lost just the bytes that the neighbor's next frame begins with, it counts as good, and without that neighbor it may not. The recording is then byte for byte that of a whole frame followed by a damaged one. The same goes for a frame that lost the first bytes that a neighbor's ends with. The values are right either way.
- **Does an announcement count toward `--max-frames`?** No, so an instant that has one puts a further 31-byte frame on the air. Counting it would drop more signals from those instants.
- **Should `pack` regroup measurements to avoid dropping a signal?** It doesn't. Frames are filled in order of satellite and then signal, and "doesn't fit" means in that order. Six satellites with signals 1, 2, 3, 1, 2 and 3 lose signal 3 in two 72-byte frames, though grouping them by signal would shrink the cell masks enough to carry it. Trying other orders would change the order of `decode`'s rows.
- **What if even the best signal doesn't fit?** `pack` refuses the whole input. It drops no satellites and skips no instants.
- **Is a base that was moved, but kept its number, a different base station?** Yes. Its measurements wait for its new position.
- **Is a 32-bit fingerprint enough to tell such positions apart?** It's taken to be. But one pair in four billion shares one, as (3922605.0690, 298873.8861, 5003638.1578) and (3922605.4532, 298873.5531, 5003637.8025) do. If a base moves between those and its new announcement is lost, its measurements get the old position, 62 cm away. Sending the whole position in each frame would rule that out, for 11 more bytes a frame.
- **Will anything but `pack` write frames?** It's taken that nothing will. So the decoder doesn't check a tag against its parts, a mask's filling zeros, or that no cell is in two parts. And an instant with no measurements counts as a complete, fresh set. If other senders exist, these should be refused.
- **Must rules 2, 3 and 7 hold against made-up input?** No, only against accidents. Frames, packings and positions under one station number are checked by CRC-32s, which can be matched on purpose. And readings that were chosen to spell a whole frame are taken for one, if the frame around them is damaged. Ruling those out would take a new format.
- **Which base does the paver follow, if it hears several?** Any of them, unless `--station` names one.

## Rules that must always hold
1. Every decoded value belongs to exactly the satellite and signal that were encoded.
2. An instant is released only when all its frames have arrived, and only once.
3. Measurements are never paired with the announced position of a different base station.
4. No frame is larger, and no instant takes more frames, than the radio allows.
5. A signal is dropped only when the instant doesn't fit, and never while a lower-priority one is sent.
6. Any time at which the paver lacked a complete, fresh set is shown as a gap, and no other time is, going by the times of arrival that README.md defines. Where damage at an end of the recording hides the time, `gaps` says so and gives no all-clear.
7. A damaged frame is reported and never used, and doesn't cost the good frames around it.
8. `pack` never sends a measurement under a position that its own row contradicts.
9. With `--station`, adding or removing other stations' intact frames changes no row of `decode` or `instants`, nor of `gaps` when both `--from` and `--to` are given.

## Other rules
- A signal is dropped from all of an instant's satellites at once, and each instant is judged afresh.
- Signals that `-p` doesn't name rank below those that it does, with the lowest number best.
- A station's position is announced before its first instant, and before the first that's `--announce-every` later.
- A station has one position in a run of `pack`. For a base that moved, pack each setup and join the files.
- Spaces around a `base_x`, `base_y` or `base_z` field are ignored, so one with only spaces is blank. One that isn't a number is refused like one that differs.
- `--from` and `--to` take just the times that the measurements' table does, so they refuse a leap second.
- A frame that lost its last bytes still counts as good if the next frame begins with the same ones, and so does that next frame.
- `pack` refuses a table with no rows, a repeated station or cell, and an output file that's one of its inputs, whether that's named or given by `<`. It can't tell what's behind a pipe or `-o -`. A refusal leaves the output as it was.
- Frames may arrive in any order, and repeats are ignored. If an instant was packed in two ways, the first to be whole is used.
- `decode` prints instants in the order of their release, even those that were stale by then. Those that waited for the same announcement come in the order that they became complete. `instants` lists them by time, and can't list one of which no frame arrived.
- A set is usable from its release until its age reaches `--max-age`. Age counts from when it was measured.
- By default `gaps` covers the time from the earliest frame until the last instant would have gone stale, or through the latest frame if that's later. With `--station`, that's the followed station's last instant, but any station's frames. With no good frames, it needs `--from` and `--to`. It never judges the last millisecond of 9999, since that period's end can't be written.
