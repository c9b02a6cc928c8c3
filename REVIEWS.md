# Reviews

## 2027-01-08, at 4a83ae0

**No bug found.** Some cases below could hurt a crew, and are for the owner to decide.

### What was tried, on the built program
- 6,000 drawn cases against a separate model, with all of `pack`'s options, joined runs, moved bases,
  two packings of an instant, and frames that were lost, cut, spoiled, repeated or delayed. The bytes,
  the four tables and the exit codes all agreed.
- A broadcast sent twice, cut at each byte, and with each byte of its parts removed. The same
  recording twice, `decode` piped into `pack`, and README.md's examples.
- The edges of the measurements' fields, odd numbers, times, CSV and options, links, pipes, an output
  that's an input, and a full disk.
- A day of 100 measurements a second, instants of 2,048 measurements, 65,536 stations, 864,000
  shuffled instants and 100 MB of noise. No run took over 6 seconds or 1 GB.

### For the owner to decide, worst first
1. **`--send-twice` can send no copies.** This is NOTES.md's open question. Take an hour of 36
   satellites with 4 signals, the default radio, and one frame in twenty lost. 1,228 instants are
   incomplete with the option or without it. With every frame copied, as the ticket asks, 80 are.
   `pack` warns, but `plan --send-twice` says `everything fits in 8 frames an instant` and exits with 0.
2. **One stray frame beyond the static brings back the all-clear.** Pack station 17 with one
   measurement a second for a minute, and zero all but the first 531 bytes. `gaps` warns and exits with
   1. Append a repeat of the last good frame, and it says `0 gaps` and exits with 0, though 50 seconds
   were lost. So does `gaps --station 17` if just the first 531 bytes are zeroed, behind an instant
   from a neighbor whose clock is 18 seconds ahead. The damage is still listed, and isn't strictly at an
   end, as rule 6 asks. A recording that simply stops early passes too. Only `--from` and `--to` are safe.
3. **An instant can go out with fewer than `--min-satellites`.** Give satellite 1 signal 1, and
   satellites 2 to 9 signal 2. With `--frame-bytes 100 --max-frames 1 --min-satellites 4`, only
   satellite 1 is sent, though five would fit. `plan` lists signal 2 and no dropped satellite, and
   `gaps` counts the set as complete. That follows the ticket, but rule 11 reads as if it couldn't happen.
4. **A table that's cut short is packed without a word.** Remove the last 8 bytes of
   examples/stations.csv, and the base is announced at z = 50036.0000, nearly 5,000 km off. Remove the
   last 2 of the measurements, and a strength of 37 is sent as 3. The only sign is a missing last newline.
5. **A header that's nearly right turns off rule 8.** In `decode`'s table, write `Base_x`, or put a
   space before `base_x`, and pack it with the base moved 360 m. It's accepted, and decodes under the
   wrong position. Spaces around the fields themselves are ignored.
6. **A table behind a pipe can be lost.** `cat m.csv | paver pack - -s s.csv -o m.csv` replaces the
   table, and `-o - >> m.csv` adds frames to it. Both exit with 0. NOTES.md names this gap.
7. **A missed position is counted as `late`.** Remove the first 31 bytes of the minute in item 2.
   `gaps` shows 10 seconds with `no_position` 0 and `late` 10, so nothing points the crew to
   `--announce-every`. A test expects this, but README.md doesn't say it.

The owner has already settled these, and they behave as described:
- Station 17 at 3922604.7784, 298873.2435, 5003637.7191 and at 3922604.5826, 298873.5131, 5003637.2905
  has the same fingerprint. If the second announcement is lost, `decode` prints the first position, 54 cm
  off. It took a search to find the pair.
- Readings that are chosen to spell a frame pass as one if the frame around them is spoiled.
- Without `--station`, a neighbor's sets hide your own base's silence, and its clock can make yours late.
- A signal can be dropped that another grouping of the measurements would have carried.
