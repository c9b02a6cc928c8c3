# Reviews

## 2027-01-08, at 4a83ae0

**No bug found.** Some cases below could hurt a crew, and are for the owner to decide.

### What was tried, on the built program
- 6,000 drawn cases against a separate model, with all of `pack`'s options, joined runs, moved bases,
  two packings of an instant, and frames that were lost, cut, spoiled, repeated or delayed. The bytes,
  the four tables and the exit codes all agreed.
- A broadcast sent twice, cut at each byte, and with each byte of its parts removed. The same
  recording twice, `decode` piped into `pack`, and README.md's examples.
- The edges of the measurements' fields, odd numbers, times, CSV and options, links, pipes, an output
  that's an input, and a full disk.
- A day of 100 measurements a second, instants of 2,048 measurements, 65,536 stations, 864,000
  shuffled instants and 100 MB of noise. No run took over 6 seconds or 1 GB.

### For the owner to decide, worst first
1. **`--send-twice` can send no copies.** This is NOTES.md's open question. Take an hour of 36
   satellites with 4 signals, the default radio, and one frame in twenty lost. 1,228 instants are
   incomplete with the option or without it. With every frame copied, as the ticket asks, 80 are.
   `pack` warns, but `plan --send-twice` says `everything fits in 8 frames an instant` and exits with 0.
2. **One stray frame beyond the static brings back the all-clear.** Pack station 17 with one
   measurement a second for a minute, and zero all but the first 531 bytes. `gaps` warns and exits with
   1. Append a repeat of the last good frame, and it says `0 gaps` and exits with 0, though 50 seconds
   were lost. So does `gaps --station 17` if just the first 531 bytes are zeroed, behind an instant
   from a neighbor whose clock is 18 seconds ahead. The damage is still listed, and isn't strictly at an
   end, as rule 6 asks. A recording that simply stops early passes too. Only `--from` and `--to` are safe.
3. **An instant can go out with fewer than `--min-satellites`.** Give satellite 1 signal 1, and
   satellites 2 to 9 signal 2. With `--frame-bytes 100 --max-frames 1 --min-satellites 4`, only
   satellite 1 is sent, though five would fit. `plan` lists signal 2 and no dropped satellite, and
   `gaps` counts the set as complete. That follows the ticket, but rule 11 reads as if it couldn't happen.
4. **A table that's cut short is packed without a word.** Remove the last 8 bytes of
   examples/stations.csv, and the base is announced at z = 50036.0000, nearly 5,000 km off. Remove the
   last 2 of the measurements, and a strength of 37 is sent as 3. The only sign is a missing last newline.
5. **A header that's nearly right turns off rule 8.** In `decode`'s table, write `Base_x`, or put a
   space before `base_x`, and pack it with the base moved 360 m. It's accepted, and decodes under the
   wrong position. Spaces around the fields themselves are ignored.
6. **A table behind a pipe can be lost.** `cat m.csv | paver pack - -s s.csv -o m.csv` replaces the
   table, and `-o - >> m.csv` adds frames to it. Both exit with 0. NOTES.md names this gap.
7. **A missed position is counted as `late`.** Remove the first 31 bytes of the minute in item 2.
   `gaps` shows 10 seconds with `no_position` 0 and `late` 10, so nothing points the crew to
   `--announce-every`. A test expects this, but README.md doesn't say it.

The owner has already settled these, and they behave as described:
- Station 17 at 3922604.7784, 298873.2435, 5003637.7191 and at 3922604.5826, 298873.5131, 5003637.2905
  has the same fingerprint. If the second announcement is lost, `decode` prints the first position, 54 cm
  off. It took a search to find the pair.
- Readings that are chosen to spell a frame pass as one if the frame around them is spoiled.
- Without `--station`, a neighbor's sets hide your own base's silence, and its clock can make yours late.
- A signal can be dropped that another grouping of the measurements would have carried.

## 2027-01-08, a second review, at 3b6e3f6

**No bug found.** The code is as it was for the review above, so its cases still stand.

### What was tried, on the built program
- 30,000 rows with one garbled time or number, including offsets, exponents and values that would
  wrap at 8 to 128 bits. Each was refused with exit code 2, or decoded to exactly its value.
- Extra columns named like the real ones, a table quoted inside a cell, two tables joined, `base_x`
  behind a byte-order mark, and a refusal's line number after blank lines and quoted line breaks.
- Repeated and empty options, 32 ways to write a duration, and file names that aren't UTF-8.
- `pack` killed while saving, and four at once saving to one file. It was always whole, old or new.
- A recording emptied while `decode` printed it, and slow, nonblocking and closed standard streams.
- All 1,024 ways to lose frames from two instants that were sent twice, and an hour sent twice with
  25,358 runs of damage.
- A ten-hour shift of 144 measurements ten times a second, which is a 5.2 GB table. Sent twice, it
  packed in 34 seconds and 9 GB, and decoded to the same bytes in 10 seconds. In 50-byte frames it
  made a 4.6 GB recording, in which `gaps` placed damage past the first 4 GiB correctly.

### For the owner to decide, worst first
1. **An instant that's split between two runs of `pack` loses its second half without a word.** Cut
   examples/measurements.csv after line 21, give both pieces the header, pack each, and join the
   files. `decode` prints 48 of the 52 rows, says `released 6 of 6 instants` and exits with 0, though
   08:00:02 has lost all of satellite 24. With satellites 1 to 8 in one table and 33 to 40 in another,
   for the same times, the whole second table vanishes. This follows NOTES.md's "the first to be whole
   is used", but nothing says that a different packing arrived and was passed over.
2. **Another crew's base with your number hides your outage, even with `--station`, `--from` and
   `--to`.** Send station 17 each second for 10 seconds, interleaved with a station 17 that's 360 m
   away and goes on for the whole minute. For that minute, `gaps --station 17` says `0 gaps` and exits
   with 0, though your base had no fresh set for 49 seconds. `instants` shows pairs of identical rows.
   Only `decode` tells the two apart, and it pairs each with the right position. No option follows
   one position, and nothing warns that two were on the air at once.
3. **One wrong date spoils `gaps` for every run joined after it.** Pack a minute of station 17 along
   with one row dated the next day, and append a run for the following minute. `gaps --station 17`
   over the two minutes shows a 59-second gap with 60 instants late, though nothing was lost. Joining
   an afternoon's setup before the morning's likewise makes the whole morning a gap. Both follow the
   rule for times of arrival, but README.md's limits give only a neighbor's clock, and NOTES.md's "join
   the files" gives no order.
4. **A position that can't be on Earth is announced.** The stations' row `17,52.0116,4.3571,45.2`,
   which is a latitude, longitude and height, is packed as meters with exit code 0. So is `17,0,0,0`.
5. **Ditto marks in an ignored column swallow rows.** Give five rows a last column `note`, with `trees`
   in the first and a lone `"` in the others. Rows 3 and 5 aren't sent, and `pack` exits with 0. That's
   correct CSV, since each pair of marks quotes a line break, but the summary counts no rows to show it.
6. **Of a repeated option, only the last counts.** `gaps --station 99 --station 17` exits with 0 when
   99 was never heard. `pack m.csv -s a.csv -s b.csv -o a.csv` replaces the table a.csv. Since `-p`
   does add up, a user could expect these to.
7. **`-o` to a terminal device that isn't in raw mode spoils frames.** The example, packed to a
   pseudo-terminal, gained 2 bytes and lost 2 of its 6 instants, while `pack` exited with 0. In raw mode
   it was intact. A real serial port wasn't tried.
8. Two small ones, neither of which loses data. Two extra columns that are both called `note` refuse
   the table, though README.md says that other columns are ignored. And for 64 satellites with 4 signals
   in 50-byte frames, `plan` advises 256 frames, though `--max-frames` stops at 255.
