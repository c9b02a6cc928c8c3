# Paver correction message packer

A road paver steers by satellite, with the help of measurements that a fixed receiver nearby sends it
by radio. That receiver is its *base station*. This command packs a base's measurements for the radio,
decodes saved broadcasts into tables, and shows when the paver had nothing to steer by.

- An *instant* is the set of measurements that one base took at one time, with one for each signal
  of each satellite.
- A *frame* is one radio message. It carries either a part of an instant, or an *announcement* of the
  base's position. The format is invented, and [FORMAT.md](FORMAT.md) describes it.
- An instant is *released* to the paver once all its frames and its own base's position have arrived.
- A *gap* is a time when the paver had no complete, fresh set. That means no released instant
  that was measured less than `--max-age` before, which is 2 seconds by default.

## Try it

Build the program:

    stet build -o tmp/paver

Pack the example's six seconds of measurements into a broadcast:

    $ tmp/paver pack examples/measurements.csv -s examples/stations.csv -o tmp/radio.bin
    packed 6 instants into 7 frames, 843 bytes

Decode it to get the measurements back, each with its base's position:

    $ tmp/paver decode tmp/radio.bin > tmp/decoded.csv
    released 6 of 6 instants
    $ head -n 2 tmp/decoded.csv
    time,station,satellite,signal,range,phase,strength,base_x,base_y,base_z
    2027-01-07T08:00:00.000Z,17,3,1,21034567.733,110537399.386,48,3922604.5521,298873.0164,5003637.2310

Now spoil the frames of the second and third instants, and find the gap that this leaves:

    $ printf static | dd of=tmp/radio.bin bs=1 seek=285 conv=notrunc 2> /dev/null
    $ tmp/paver gaps tmp/radio.bin
    from,to,seconds,incomplete,no_position,late
    2027-01-07T08:00:02.000Z,2027-01-07T08:00:03.000Z,1.000,0,0,0
    skipped 256 damaged bytes at offset 159
    released 4 of 4 instants
    1 gap: no complete, fresh set for 1.000 of 7.000 seconds

The first instant went stale at 08:00:02, and the next good one came a second later. The last three
columns count the instants that would have helped, but lacked a frame, lacked their base's position
or were released too late. They are 0 here because no good frame of the two lost instants arrived.

## Commands

| Command | What it does | Options, with their defaults |
|-|-|-|
| `pack MEASUREMENTS -s STATIONS -o OUT` | Saves a broadcast | `--frame-bytes 255`, `--max-frames 8` for each instant, `-p SIGNAL`, `--announce-every 10s`, `--min-satellites N`, `--hold TIME`, `--send-twice` |
| `plan MEASUREMENTS -s STATIONS` | Shows what `pack` would send and leave out | Those of `pack` |
| `decode BROADCAST` | Prints the released measurements | `--station N` |
| `instants BROADCAST` | Lists each instant as `released`, `incomplete` or `no_position` | `--station N` |
| `gaps BROADCAST` | Lists the gaps | `--station N`, `--max-age 2s`, `--from TIMESTAMP`, `--to TIMESTAMP` |

Tables go to standard output as CSV, and summaries go to standard error. MEASUREMENTS, BROADCAST and
OUT may be `-`. Any base counts, unless `--station` names one. **To judge a whole shift, give `gaps`
your `--station`, `--from` and `--to`.**

Another crew's base may use your station's number, and hide your own base's outage. So if two instants
of a followed station, released or not, have the same time but different positions, `decode`,
`instants` and `gaps` end with a line such as `two bases used station 17 at once, first at …`. Their
tables still count both bases.

The exit code is 2 for a bad input or option, and 3 if the output can't be written. It is 1 after the
warning about two bases, and also when:
- `gaps` finds a gap, or damage at an end of the recording whose time you didn't give;
- `decode` or `instants` finds damage, an instant that wasn't released, or no instants;
- `plan` finds that anything would be left out, even a copy. `pack` exits with 0 in that case.

## Input tables

Both tables are CSV with a header, like those in examples/. Rows and columns may be in any order, and
other columns are ignored. A value that a frame can't carry exactly is refused, and never rounded.

| Table | Column | Value |
|-|-|-|
| both | `station` | 0 to 65535 |
| stations | `x`, `y`, `z` | Earth-centered meters, to 4 places |
| measurements | `time` | An RFC 3339 timestamp, in whole milliseconds from 1970 on, outside a leap second |
| | `satellite`, `signal` | 1 to 64, and 1 to 32 |
| | `range`, `phase` | Meters and cycles, to 3 places |
| | `strength` | Whole dB-Hz, 0 to 255 |
| | `base_x`, `base_y`, `base_z` | Optional: the base's position, as `decode` prints it |

Every station, used or not, must be 6,300 to 6,400 km from the Earth's center. A `base_x`, `base_y` or
`base_z` that isn't blank must be exactly the same number as that coordinate of the row's station.
Otherwise the table is refused, and the first such line is named. A header that would be one of those
three but for capitals or spaces around it, such as `Base_y`, is refused too. To correct a position on
purpose, remove those columns. If the base was moved, pack each setup separately, and join the files
in order of time.

## Planning for a narrow radio

`plan` writes no file. Here the radio carries one 72-byte frame for each instant:

    $ tmp/paver plan examples/measurements.csv -s examples/stations.csv --frame-bytes 72 --max-frames 1 --min-satellites 3 > tmp/plan.csv
    dropped signal 2 from 6 of 6 instants
    dropped signal 5 from 6 of 6 instants
    dropped satellites from 2 of 6 instants
    everything fits in 4 frames an instant
    $ head -n 2 tmp/plan.csv
    time,station,frames,frames_needed,dropped_signals,held_signals,dropped_satellites
    2027-01-07T08:00:00.000Z,17,1,3,2 5,,

`frames` is how many an instant takes, and `frames_needed` is how many it would with nothing left out.
An announcement is a frame on top of both, and of `--max-frames`. If the radio can't carry as many as
the summary's last line gives, tune these options, and then give `pack` the same ones:

1. **`-p SIGNAL` says which signals matter most.** Repeat it, with the best first. When an instant
   doesn't fit, its worst signals are *crowded out*, and listed in `dropped_signals`.
2. **`--min-satellites N` keeps one crowded instant from refusing the table.** If even its best signal
   doesn't fit, that's sent alone, for as many satellites as fit: the strongest first, and then the
   lowest numbers. The rest are listed in `dropped_satellites`. The table is refused if an instant
   would lose any satellite altogether, even through crowded-out or held signals, and be left with
   fewer than N. An instant that loses no satellite is never refused for having few.
3. **`--hold TIME` keeps signals from coming and going,** since the paver must lock on afresh at each
   return. A signal stays out until TIME has passed since its station last crowded it out, and so do
   those below it in any instant that has it. Those that would have fitted are *held*, and listed in
   `held_signals`. An instant's best signal is never held. When satellites must be left out, those
   that the station's previous instant sent are kept first, if that was less than TIME before.

The summaries' "dropped signal" lines count held signals too.

## Sending twice on a noisy site

One lost frame costs the paver its whole instant. If `instants` often shows `incomplete`, and the
radio has airtime to spare, give `pack` the option `--send-twice`. An instant with frames A and B then
goes out as A, B, A, B, and the paver needs only one of each.

Copies count toward `--max-frames`, and only get the room that the measurements leave. Under
`--max-frames 3`, that instant goes out as A, B, A, and both `pack` and `plan` warn of it. `plan` counts
the copies in `frames` but not in `frames_needed`, and its last line says how many frames sending
twice would take. `instants` counts a frame once, however often it comes.

## Limits

**Tables and options**
- A table that's cut short inside its last number can be packed as it stands, so a strength of 37 may
  be sent as 3.
- Lone ditto marks (`"`) in an ignored column swallow rows without a warning, since CSV reads each
  pair of them as quotes. Two extra columns with one name refuse the table.
- A wrong position that's still 6,300 to 6,400 km from the Earth's center is accepted. A column with
  a name such as `base x` is ignored, and so isn't checked.
- Of a repeated option other than `-p`, only the last counts.
- Input is kept in memory. A day of 100 measurements a second is packed or planned in about 8 seconds
  and 1 GB, and decodes in under 2 seconds and about 200 MB. Sent twice, it decodes in under 3 seconds
  and about 250 MB.

**Packing**
- An instant that's split between two runs of `pack` keeps only the half that's whole first. Nothing
  says that the other half was passed over.
- Frames are filled in order of satellite and then signal, and "fits" means in that order. Another
  order could sometimes carry more.
- A satellite without the best signal is lost if all its signals are crowded out or held, and it isn't
  listed in `dropped_satellites`.
- `plan` can advise more frames than `--max-frames` takes, which is 255 at most.
- `--send-twice` doesn't help with an outage that takes both copies. Nor does it copy announcements,
  so shorten `--announce-every` if the paver misses its base's position.
- Giving `-o` a terminal device that isn't in raw mode spoils frames, though `pack` exits with 0.
- `pack` won't save over one of its inputs, but it can't tell what's behind a pipe or `-o -`.

**Decoding and gaps**
- A recording has no times of arrival. A frame is taken to arrive at the latest time that it or any
  earlier good frame carries. With `--station N`, only station N's frames count for that, under any of
  its positions. So a steady delay isn't seen, and nor is one that only the other stations reveal.
- A wrong date, or files joined out of time order, makes what follows count as `late`. Without
  `--station`, so does a neighbor whose clock is ahead. An instant that waited for its position counts
  as `late` too, and not as `no_position`.
- An outage at either end of a recording can pass if it left no bytes, or if one stray good frame lies
  beyond its damage. Only `--from` and `--to` rule that out.
- The default period of `gaps` takes in every station's frames, even with `--station`, so that a base
  that falls silent shows a gap. A neighbor's wrong clock therefore stretches it.
- Two bases with one number pass as one that moved, if their instants never share a time.
- Frames are checked by a CRC-32, which catches nearly all accidents and no forgery. Two positions
  under one station number are told apart by a CRC-32 too, and so are two packings of one instant. Each
  such pair has about one chance in four billion of being mixed up.

## What's proved

`stet prove --thorough` proves these for every input. The proofs cover turning measurements into a
broadcast's bytes, and any bytes into instants and gaps. Most don't rule out a crash or a hang. Only
choosing what an instant sends and searching for the next frame are proved always to finish, given
enough memory.

**Packing**
- Every announced position has passed the check of its distance from the Earth's center, and every
  row has passed the check of its `base_x`, `base_y` and `base_z`.
- Each instant is sent under its own base and time, after that base's position has been announced.
  Its frames keep to `--frame-bytes`, and with their copies, to `--max-frames`.
- Copies aside, each measurement is sent once, unless its signal is crowded out or held, or its
  satellite is left out. Each of those happens just when the options above call for it.
- With `--min-satellites N`, every instant sent has at least N satellites, or all that were measured.
  An instant is refused only if it would break that rule, or if its best signal doesn't fit, either
  whole or for as few satellites as are allowed.
- With `--send-twice`, an instant's frames are repeated byte for byte and in order, until all are
  copied or `--max-frames` is reached. Nothing else is copied.
- `plan` takes each instant's frames and losses from a real packing, and exits with 0 only if that sends
  every measurement, and every copy that was asked for. Up to 255, `frames_needed` is worked out as the
  least `--max-frames` that would carry the whole instant once.

**Decoding and gaps**
- A frame decodes to exactly what was encoded, so each value keeps its satellite, signal, station
  and time.
- A frame is used only if its size and checksum are right, and each byte that's in no good frame is
  listed as damage. An intact frame is found unless it starts inside something else that passes as one.
- An instant is released exactly once, as soon as all its frames and its base's position have arrived.
  Its own station announced that position, whose checksum matches the one in the instant's frames.
- Each instant of which a good frame arrived is listed once, in order of time, with the right status
  and time of release. With `--station`, that station's good frames alone decide those.
- Within the period that's judged, the gaps are exactly the times with no complete, fresh set.
- Just the followed stations whose number two bases used at once are found, each with the first such
  time. If there is one, none of `decode`, `instants` and `gaps` exits with 0. Otherwise `gaps` exits
  with 0 just when it finds no gap, and each end of the recording is undamaged or has its time given.

**Both together**
- If nothing is lost, every instant is released and no damage is listed. Without `--station`, the
  copies then change no instant's status or time of release.
- However the frames of one run of `pack` are lost, repeated or reordered, a released instant has its
  own time, exactly its own base's position, and just the measurements that `pack` sent for it.

## What's only tested

`stet test --thorough --scripts` runs the tests. Those in src/main.tests and src/end_to_end/ run the
commands on a simulated machine, and the scripts in test/ run the built program.

- Reading the tables and options, passing them on and saving the broadcast are only tested. So are the
  two checks of a position themselves, and the refusal of a header such as `Base_x`.
- Everything that's printed is only tested, and so are the exit codes not listed as proved. The tables
  are compared with plain models of a narrow radio and of a link that loses, repeats and delays frames.
- Tests alone check that `gaps` judges the period that you asked for or the right default, how often a
  position is announced, a `frames_needed` over 255, and the counts of frames heard, losses and causes.
- Tests alone check that `--send-twice` changes no bytes but the copies, and with nothing lost, nothing
  that `decode`, `instants` or `gaps` prints. The same goes for other stations' intact frames changing
  no row under `--station`. NOTES.md has the one exception, for a frame that was cut.
- Tests alone check that a flipped bit or a cut spoils a frame, that two packings of an instant are
  told apart, and that the bytes are as FORMAT.md says. A separate decoder reads an hour's frames.
