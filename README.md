# Paver correction message packer

Packs a base station's satellite measurements into radio frames for a road paver, decodes saved
broadcasts into tables, and shows when the paver lacked a complete, fresh set. The format is
invented, and is described in [FORMAT.md](FORMAT.md).

## Try it

    stet build -o tmp/paver

Pack six instants for a radio that carries two 83-byte frames for each, keeping signals 1 and 5
before any other:

    $ tmp/paver pack examples/measurements.csv -s examples/stations.csv -o tmp/radio.bin --frame-bytes 83 --max-frames 2 -p 1 -p 5
    packed 6 instants into 13 frames, 1,005 bytes
    dropped signal 2 from 2 of 6 instants
    $ tmp/paver decode tmp/radio.bin > tmp/decoded.csv
    released 6 of 6 instants
    $ head -n 2 tmp/decoded.csv
    time,station,satellite,signal,range,phase,strength,base_x,base_y,base_z
    2027-01-07T08:00:00.000Z,17,3,1,21034567.733,110537399.386,48,3922604.5521,298873.0164,5003637.2310

Then spoil two frames, and see what that cost the paver:

    $ printf static | dd of=tmp/radio.bin bs=1 seek=360 conv=notrunc 2> /dev/null
    $ tmp/paver gaps tmp/radio.bin
    from,to,seconds,incomplete,no_position,late
    2027-01-07T08:00:02.000Z,2027-01-07T08:00:03.000Z,1.000,2,0,0
    skipped 166 damaged bytes at offset 280
    released 4 of 6 instants, 2 incomplete
    1 gap: no complete, fresh set for 1.000 of 7.000 seconds

## Commands

| Command | What it does | Options, with their defaults |
|-|-|-|
| `pack MEASUREMENTS -s STATIONS -o OUT` | Saves a broadcast | `--frame-bytes 255`, `--max-frames 8` for each instant, `-p SIGNAL` repeated with the best first, `--announce-every 10s` |
| `decode BROADCAST` | Prints the released measurements, with their base's position | `--station N` |
| `instants BROADCAST` | Lists each instant as `released`, `incomplete` or `no_position` | `--station N` |
| `gaps BROADCAST` | Lists the times with no complete, fresh set, and counts the instants that would have helped by what went wrong | `--station N`, `--max-age 2s`, `--from TIMESTAMP`, `--to TIMESTAMP` |

An instant is *released* once all its frames and its own base's position have arrived. Tables go to
standard output as CSV, and summaries to standard error. MEASUREMENTS, BROADCAST and OUT may be `-`.

The exit code is 1 if `gaps` finds a gap, or if `decode` or `instants` finds damage, a withheld
instant or no instants. It's 2 for a bad input or option, and 3 if the output can't be written.

## Input tables

Both are CSV with a header, like those in examples/. Rows and columns may be in any order, and other
columns are ignored. A value that a frame can't carry exactly is refused, and never rounded.

| Table | Column | Holds |
|-|-|-|
| both | `station` | 0 to 65535 |
| stations | `x`, `y`, `z` | Earth-centered meters, to 4 places |
| measurements | `time` | An RFC 3339 timestamp, in whole milliseconds from 1970 on |
| | `satellite`, `signal` | 1 to 64, and 1 to 32 |
| | `range`, `phase` | Meters and cycles, to 3 places |
| | `strength` | Whole dB-Hz, 0 to 255 |

Input is held in memory. A day of 100 measurements a second packs in about 8 seconds and 1 GB, and
decodes in under 2 seconds and 130 MB.

## What's proved

- A frame decodes to exactly what was encoded, so each value keeps its satellite, signal, station
  and time.
- An instant becomes complete exactly when all its frames have arrived, only once, and with just
  the measurements in those frames.
- A released instant's position was announced under its own station's number, and has the
  fingerprint that its frames carry. That's a CRC-32, so two positions announced under the *same*
  number have about one chance in four billion of being taken for each other.
- An instant's frames keep to `--frame-bytes` and `--max-frames`.
- The measurements chosen for sending are all of those above some priority, once each. So no signal
  is dropped while a lower one is kept.
- Given when each instant was released, the gaps are exactly the times with no fresh one.

## What's only tested

- That no more signals are dropped than need be, against a model that tries every way to cut the
  ordered measurements into frames.
- That damaged frames are reported and skipped, and the good ones around them found. The checksum
  catches accidents, and not forgery.
- That a complete instant is released as soon as its position is known, and the time given for that.
- Reading and printing the tables, the period that `gaps` covers, the counts of causes, and the code
  that joins the proved steps. One script sends an hour through a lossy link, and checks the frames
  with a separate decoder.
