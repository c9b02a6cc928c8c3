# Paver correction message packer

Packs a base station's satellite measurements into radio frames for a road paver, decodes saved
broadcasts into tables, and shows when the paver lacked a complete, fresh set. The format is
invented, and is described in [FORMAT.md](FORMAT.md).

## Try it

    stet build -o tmp/paver

Pack six instants for a radio that carries two 83-byte frames for each, keeping signals 1 and 5
before any other:

    $ tmp/paver pack examples/measurements.csv -s examples/stations.csv -o tmp/radio.bin --frame-bytes 83 --max-frames 2 -p 1 -p 5
    packed 6 instants into 13 frames, 1,005 bytes
    dropped signal 2 from 2 of 6 instants
    $ tmp/paver decode tmp/radio.bin > tmp/decoded.csv
    released 6 of 6 instants
    $ head -n 2 tmp/decoded.csv
    time,station,satellite,signal,range,phase,strength,base_x,base_y,base_z
    2027-01-07T08:00:00.000Z,17,3,1,21034567.733,110537399.386,48,3922604.5521,298873.0164,5003637.2310

Then spoil two frames, and see what that cost the paver:

    $ printf static | dd of=tmp/radio.bin bs=1 seek=360 conv=notrunc 2> /dev/null
    $ tmp/paver gaps tmp/radio.bin
    from,to,seconds,incomplete,no_position,late
    2027-01-07T08:00:02.000Z,2027-01-07T08:00:03.000Z,1.000,2,0,0
    skipped 166 damaged bytes at offset 280
    released 4 of 6 instants, 2 incomplete
    1 gap: no complete, fresh set for 1.000 of 7.000 seconds

## Planning for a narrow radio

`plan` shows what `pack` would send with the same options, and writes no file. Here the radio carries
one 72-byte frame for each instant:

    $ tmp/paver plan examples/measurements.csv -s examples/stations.csv --frame-bytes 72 --max-frames 1 --min-satellites 3 --hold 30s
    time,station,frames,frames_needed,dropped_signals,held_signals,dropped_satellites
    2027-01-07T08:00:00.000Z,17,1,3,2 5,,
    2027-01-07T08:00:01.000Z,17,1,3,2 5,,
    2027-01-07T08:00:02.000Z,17,1,3,2 5,,
    2027-01-07T08:00:03.000Z,17,1,3,2 5,,
    2027-01-07T08:00:04.000Z,17,1,4,2 5,,40
    2027-01-07T08:00:05.000Z,17,1,4,2 5,,40
    dropped signal 2 from 6 of 6 instants
    dropped signal 5 from 6 of 6 instants
    dropped satellites from 2 of 6 instants
    everything fits in 4 frames an instant

`frames` is how many an instant takes, and `frames_needed` how many it would with nothing left out.
Neither counts announcements. The last line gives the `--max-frames` that would lose nothing. If the
radio can't carry that many, tune these options, and then give `pack` the same ones:

1. **`-p SIGNAL` says which signals matter most.** When an instant doesn't fit, its worst signals are
   *crowded out*, and listed in `dropped_signals`.
2. **`--min-satellites N` keeps one crowded instant from refusing the table.** If even its best signal
   doesn't fit, that's sent alone, for as many satellites as fit: the strongest first, and then the
   lowest numbers. The rest are listed in `dropped_satellites`. The table is refused if an instant
   would lose any satellite altogether, even through crowded-out or held signals, and be left with
   fewer than N. An instant that loses no satellite is never refused for having few.
3. **`--hold TIME` keeps signals from coming and going,** since the paver must lock on afresh at each
   return. A signal stays out until TIME has passed since its station last crowded it out, and so do
   those below it in any instant that has it. Those that would have fitted are *held*, and listed in
   `held_signals`. An instant's best signal is never held. Also, when satellites must be left out,
   those that the station's previous instant sent are kept first, if that was less than TIME before.

The summaries' "dropped signal" lines count held signals too.

## Sending twice on a noisy site

One lost frame costs the paver its whole instant. If `instants` often shows `incomplete`, and the
radio has frames to spare, give `pack` the option `--send-twice`. An instant with frames A and B then
goes out as A, B, A, B, and the paver needs only one of each. That doubles the instant's airtime. It
won't help with an outage that takes both copies, nor with a missed position: announcements aren't
copied, so shorten `--announce-every` for those.

Here the same frame is spoiled in two broadcasts. Sent once, it costs an instant:

    $ tmp/paver pack examples/measurements.csv -s examples/stations.csv -o tmp/once.bin --frame-bytes 100
    packed 6 instants into 13 frames, 1,071 bytes
    $ printf static | dd of=tmp/once.bin bs=1 seek=100 conv=notrunc 2> /dev/null
    $ tmp/paver gaps tmp/once.bin
    from,to,seconds,incomplete,no_position,late
    2027-01-07T08:00:00.000Z,2027-01-07T08:00:01.000Z,1.000,1,0,0
    skipped 94 damaged bytes at offset 31
    released 5 of 6 instants, 1 incomplete
    1 gap: no complete, fresh set for 1.000 of 7.000 seconds

Sent twice, it costs nothing:

    $ tmp/paver pack examples/measurements.csv -s examples/stations.csv -o tmp/twice.bin --frame-bytes 100 --send-twice
    packed 6 instants into 25 frames, 2,111 bytes
    $ printf static | dd of=tmp/twice.bin bs=1 seek=100 conv=notrunc 2> /dev/null
    $ tmp/paver gaps tmp/twice.bin
    from,to,seconds,incomplete,no_position,late
    skipped 94 damaged bytes at offset 31
    released 6 of 6 instants
    0 gaps: no complete, fresh set for 0.000 of 7.000 seconds

**Copies count toward `--max-frames`,** and only get the room that the measurements leave. Under
`--max-frames 3`, the instants above go out as A, B, A, and `pack` adds this to its summary:

    --max-frames left no room to copy every frame in 6 of 6 instants

`plan` takes the option too, and counts the copies in `frames` but not in `frames_needed`. If any are
cut short, it prints the same warning and exits with 1. Its last line says what the radio needs:

    everything fits in 2 frames an instant, or 4 sent twice

The `frames_heard` and `frames_sent` of `instants` count a frame once, however often it comes.

## Commands

| Command | What it does | Options, with their defaults |
|-|-|-|
| `pack MEASUREMENTS -s STATIONS -o OUT` | Saves a broadcast | `--frame-bytes 255`, `--max-frames 8` for each instant, `-p SIGNAL` repeated with the best first, `--announce-every 10s`, `--min-satellites N`, `--hold TIME`, `--send-twice` |
| `plan MEASUREMENTS -s STATIONS` | Lists the frames that each instant would take, and what it would leave out | Those of `pack` |
| `decode BROADCAST` | Prints the released measurements, with their base's position | `--station N` |
| `instants BROADCAST` | Lists each instant as `released`, `incomplete` or `no_position` | `--station N` |
| `gaps BROADCAST` | Lists the times with no complete, fresh set, and counts the instants that would have helped by what went wrong | `--station N`, `--max-age 2s`, `--from TIMESTAMP`, `--to TIMESTAMP` |

An instant is *released* once all its frames and its own base's position have arrived. Tables go to
standard output as CSV, and summaries to standard error. MEASUREMENTS, BROADCAST and OUT may be `-`.

A recording can't show how long the paver went without before its first good frame or after its
last. To judge a whole shift, give `gaps` its times by `--from` and `--to`.

Nor does a recording hold times of arrival. A frame is taken to arrive at the latest time that it or
any earlier good frame carries. With `--station N`, only station N's frames count for that: its
announcements and its parts, under any of its positions. A wrong clock can't be told from a delay,
so there are limits:
- A steady delay isn't seen. Nor, with `--station`, is one that only other stations' frames reveal.
- Without `--station`, a base whose clock is ahead makes the others' frames count as late.
- The default period of `gaps` takes in every station's frames, even with `--station`, so that a base
  that falls silent shows a gap. A neighbor's wrong clock still stretches that period, so give
  `--from` and `--to`.

Another crew's base may use your station's number, and its sets would then hide your base's outage.
So if two instants, released or not, have the same station and time but different positions, `decode`,
`instants` and `gaps` end with a line like this for each such station, and exit with 1:

    two bases used station 17 at once, first at 2027-01-07T08:00:00.000Z

Their tables still count both bases. With `--station`, only that station is checked. **Bases that
never share a time pass as one that moved.**

The exit code is also 1 if `gaps` finds a gap, or damage at an end of the recording whose time wasn't
given. So it is if `decode` or `instants` finds damage, a withheld instant or no instants, and if
`plan` finds that anything is left out, even a copy, though `pack` then exits with 0. It's 2 for a bad
input or option, and 3 if the output can't be written.

## Input tables

Both are CSV with a header, like those in examples/. Rows and columns may be in any order, and other
columns are ignored. A value that a frame can't carry exactly is refused, and never rounded.

| Table | Column | Holds |
|-|-|-|
| both | `station` | 0 to 65535 |
| stations | `x`, `y`, `z` | Earth-centered meters, to 4 places |
| measurements | `time` | An RFC 3339 timestamp, in whole milliseconds from 1970 on, outside a leap second |
| | `satellite`, `signal` | 1 to 64, and 1 to 32 |
| | `range`, `phase` | Meters and cycles, to 3 places |
| | `strength` | Whole dB-Hz, 0 to 255 |
| | `base_x`, `base_y`, `base_z` | Optional: the base's position, as `decode` prints it |

Every station, used or not, must be 6,300 to 6,400 km from the Earth's center, or the table is refused
and the first such line is named. That catches a latitude, longitude and height, but **a wrong position
within that band isn't caught.**

A `base_x`, `base_y` or `base_z` that isn't blank must be exactly the same number as that coordinate
of the row's station, or `pack` refuses the table and names the first such line. If the base was
moved, pack each setup separately. To correct a position on purpose, remove those columns. A header
that would be one of them but for capitals or spaces around it, such as `Base_y`, is refused whatever
its column holds.

Input is held in memory. A day of 100 measurements a second is packed or planned in about 8 seconds
and 1 GB, and decodes in under 2 seconds and about 200 MB. Sent twice, it decodes in under 3 seconds
and about 250 MB.

## What's proved

The proofs cover turning measurements into a broadcast's bytes, and any bytes into instants and gaps.
Reading the tables and options, saving, and printing are [only tested](#whats-only-tested).

**Packing**
- A table is accepted only if each row's `base_x`, `base_y` and `base_z` pass a check against its
  station's position. That the check compares the numbers correctly is only tested, and so is the
  refusal of a header such as `Base_x`. A column with any other name, such as `base x`, isn't checked.
- Every position that's announced has passed the check of its distance from the Earth's center. That
  the check lets just 6,300 to 6,400 km through is only tested.
- Each instant's frames carry its chosen measurements under its own base and time, with the right
  count and indexes. That base's position has been announced before them.
- Frames keep to `--frame-bytes`, and an instant's frames, with their copies, to `--max-frames`. An
  announcement is a frame on top of those.
- With `--send-twice`, an instant's frames are sent again straight after its last, in order, until
  all are copied or `--max-frames` is reached. A copy is byte for byte the frame that it repeats.
  Nothing else is copied, and nothing at all without the option.
- Copies aside, an instant sends each of its measurements once, but for the signals that are crowded
  out or held, and the satellites that are left out.
- A signal other than the best is crowded out just when it doesn't fit along with the better ones.
- A satellite that has the instant's best signal is left out only when that signal alone doesn't fit.
  Then the highest-ranked are kept: as many as fit, and at least `--min-satellites`.
  A satellite without the best signal is lost if all its signals are crowded out or held, and isn't
  listed in `dropped_satellites`.
- With `--min-satellites N`, every instant that's sent has at least N satellites, or all that were
  measured.
- An instant is refused only if it would break that rule, or if its best signal doesn't fit, either
  whole or for as few satellites as `--min-satellites` allows.
- Just the signals that `--hold` calls for are held. Once a signal is crowded out, its station doesn't
  send it again in that run of `pack` until the hold has passed, except as an instant's best signal.
- `plan` takes each instant's frames, copies and losses from a real packing of the table. It exits
  with 0 only if that sends every measurement, and with `--send-twice`, each instant's frames twice.
- `frames_needed` is worked out as the least `--max-frames` that would carry the whole instant once.
  If even 255 wouldn't, it's proved to be over 255, and its exact value is only tested.

**Decoding**
- A frame decodes to exactly what was encoded, so each value keeps its satellite, signal, station
  and time.
- A frame is used only if its size and checksum are right, and each byte that's in no good frame is
  listed as damage. An intact frame is found whatever surrounds it, unless it starts inside
  something else that passes as a frame.
- An instant is released exactly once, as soon as all its frames and its base's position have
  arrived, with just the measurements in those frames. `--station` leaves out only other stations'.
- With `--station`, that station's good frames alone decide which instants are listed, their status,
  their times of release and the gaps within a given period.
- An instant is released only with a position that its own station announced, and whose checksum
  matches the one in the instant's frames.
- Each instant of which a good frame arrived is listed once, in order of time, with the right status
  and time of release.
- Within the period that's judged, the gaps are exactly the times at which the frames that had
  arrived gave no complete, fresh set. Any base's set counts, unless `--station` names one. That the
  period is the one you asked for, or the right default, is only tested.
- Just the followed stations whose number two bases used at the same instant are found, each with the
  first such time. If there's one, none of `decode`, `instants` and `gaps` exits with 0.
- Otherwise `gaps` exits with 0 just when it finds no gap, the recording's first byte is undamaged or
  `--from` is given, and its last byte is undamaged or `--to` is given. **That doesn't show that a
  whole shift was covered, unless you give both.** An outage at either end can pass if it left no
  bytes, or if one stray good frame lies beyond its damage.

**Both together** (src/round_trip.stet)
- If nothing is lost, every instant is released and no damage is listed.
- If nothing is lost and no `--station` is given, each instant has the same status and time of release
  as it would with the copies taken out.
- However the frames of one run of `pack` are lost, repeated or reordered, a released instant has
  its own time, exactly its own base's position, and its own measurements and no others. It lacks
  only the signals and satellites that `pack` left out, and has as many frames as `pack` made for it,
  copies aside.

### Where the proofs stop

- They don't show that damage always spoils a checksum. That's a CRC-32, which catches accidents and
  not forgery.
- Where several runs of `pack` are joined or share a link, as for a base that moved, two positions
  under the *same* station number are told apart by a CRC-32. So are two packings of one instant.
  Each pair has about one chance in four billion of being mixed up.
- "Fits" means with the measurements in order of satellite and then signal. Another order can
  sometimes carry more.
- A frame's time of arrival is taken to be what [Commands](#commands) says it is.
- Most proofs don't rule out a crash or a hang. Only choosing what an instant sends and searching for
  the next frame are proved always to finish, given enough memory.

## What's only tested

- Reading the tables and the options, passing them on, and saving the broadcast.
- Printing the tables, which includes passing each release to the code that prints it, and the
  summaries and the other exit codes. The three tables are compared with a plain model's, for three
  bases on a link that loses, repeats and delays frames.
- `plan`'s printed rows, the order of its lists, that it does exit with 0 when everything is sent, and
  that the message names the first instant that's refused. Its table and what `pack` sends are
  compared with a plain model's on drawn tables, and with each other on an hour's.
- That `--send-twice` changes no bytes but the copies, and that with nothing lost, `decode`, `instants`
  and `gaps` print the same with it as without. Both are checked on an hour's table, and the second
  on drawn tables too.
- The lines about two bases with one number, and their order. They're checked on drawn recordings.
- That with `--station`, other stations' intact frames change no row, nor the order of rows. NOTES.md
  has the one exception, for a frame that was cut.
- The counts of frames heard, of a gap's causes and of dropped signals and satellites, how often a
  position is announced, and which period `gaps` is given to judge.
- That any flipped bit or cut in a sample frame is caught, and that two packings of an instant get
  different tags.
- That the bytes are laid out as FORMAT.md says. One script sends an hour through a lossy link, and
  checks the frames with a separate decoder.
