// The command line, the files and the exit codes. No other module uses a port.
import cli
import io
import system
import ./arrivals
import ./coverage { Period }
import ./fitter { FrameBytes, Radio }
import ./frame
import ./gaps { Span }
import ./inputs
import ./measurement { SatelliteCount, Signal }
import ./message { FrameCount }
import ./packer { Broadcast, Observation }
import ./playback { Playback }
import ./receiver
import ./reports
import ./settings { Settings }
import ./station { Station }
import ./times

// Packs a base station's measurements into radio frames, and decodes saved broadcasts.
type Command =
  // pack a table of measurements into a broadcast
  | pack(measurements: cli.FileOrDash, PackingOptions, OutputOptions)
  | plan(measurements: cli.FileOrDash, PackingOptions)  // show what pack would send and leave out
  // print the measurements of the complete instants
  | decode(broadcast: cli.FileOrDash, PlaybackOptions)
  // list each instant, and whether it was released
  | instants(broadcast: cli.FileOrDash, PlaybackOptions)
  | gaps(broadcast: cli.FileOrDash, GapsOptions)  // show when there was no complete, fresh set

data OutputOptions {
  out: cli.FileOrDash,  // where to save the broadcast
}

data PackingOptions {
  stations: cli.File,               // the table of the stations' positions
  frame_bytes: FrameBytes = 255,    // the size of the largest frame
  max_frames: FrameCount = 8,       // the most frames for one instant
  priority: List<Signal>,           // a signal to keep before the others, best first
  announce_every: Interval = 10s,   // how often a position is sent
  min_satellites: SatelliteCount?,  // leave satellites out if need be, but send this many
  hold: Interval?,                  // how long a signal stays out once it's crowded out
  send_twice: Bool,                 // repeat each instant's frames, as far as --max-frames allows
}

data PlaybackOptions {
  station: Station?,  // follow only this base station
}

data GapsOptions {
  station: Station?,       // follow only this base station
  max_age: Interval = 2s,  // the age at which a set goes stale
  from: times.Argument?,   // when the work began, if not with the recording
  to: times.Argument?,     // when the work ended, if not with the recording
}

type Interval = Duration
  where it >= 1ms and it.micros() % 1000 == 0, "must be a whole number of milliseconds, above 0"

Command is cli.Cli
PlaybackOptions is cli.Cli
GapsOptions is cli.Cli { from as "--from TIMESTAMP", to as "--to TIMESTAMP" }

OutputOptions is cli.Cli { out as "-o --out" }

PackingOptions is cli.Cli {
  stations as "-s --stations", priority as "-p --priority SIGNAL"
}

// Each holds the message for the user.
type Failure = refused(Text) | output_lost(Text)

fn main() -> u8 {
  command = cli.read<Command>("paver") catch e { return cli.report(e) }
  run(command) catch failure {
    match failure {
      :refused(reason) => io.report(2, "paver: {system.unquoted_line(reason)}")
      :output_lost(reason) => io.report(3, "paver: can't write: {system.unquoted_line(reason)}")
    }
  }
}

fn run(command: Command) -> u8 fails Failure {
  match command {
    :pack(measurements, options, output) => pack(measurements, options, output)
    :plan(measurements, options) => show_plan(measurements, options)
    :decode(broadcast, options) => decode(read_bytes(broadcast.path()), options)
    :instants(broadcast, options) => list_instants(read_bytes(broadcast.path()), options)
    :gaps(broadcast, options) => show_gaps(read_bytes(broadcast.path()), options)
  }
}

fn pack(measurements: cli.FileOrDash, options: PackingOptions, output: OutputOptions) -> u8
    fails Failure {
  refuse_overwrite(options.stations.path(), output.out.path())
  refuse_overwrite(measurements.path(), output.out.path())
  (_, broadcast) = pack_tables(measurements, options)
  io.save_or_print(output.out.path(), add => add(broadcast.bytes)) catch e {
    fail :output_lost("{e}")
  }

  io.print_error(reports.pack_summary(broadcast))
  0
}

// The broadcast is really packed, and just isn't saved, so the plan can't differ from it.
fn show_plan(measurements: cli.FileOrDash, options: PackingOptions) -> u8 fails Failure {
  claim before reports.plan_table(listed, shown, _) {
    last packer.pack(packed, _) returned sent and listed == packed and shown == sent.instants
  }

  // It exits with 0 only if everything that was asked for is sent.
  claim if succeeds and result == 0 {
    last packer.pack(packed, _) returned sent and every at, each in packed {
      sent.packings[at].sends_all(each.measurements.items, options.send_twice)
    }
  }

  (observations, broadcast) = pack_tables(measurements, options)
  needed =
    observations.map(each => fitter.frames_needed(each.measurements.items, options.frame_bytes))
  print(reports.plan_table(observations, broadcast.instants, needed))
  io.print_error(reports.plan_summary(broadcast.instants, needed))
  if broadcast.instants.all(each => each.loses_nothing()) { 0 } else { 1 }
}

fn pack_tables(
  measurements: cli.FileOrDash,
  options: PackingOptions,
) -> (List<Observation>, Broadcast) fails Failure {
  // This is what round_trip.stet assumes of a run.
  claim before packer.pack(observations, _) { packer.are_unambiguous(observations) }

  // Only these positions are announced.
  claim before packer.pack(observations, _) {
    every each in observations { each.site.position.is_on_earth() }
  }

  stations_text = read_text(options.stations.path(), options.stations.text())
  positions = inputs.read_stations(stations_text) catch e {
    fail :refused("{options.stations.text()}: {e}")
  }

  measurements_text = read_text(measurements.path(), measurements.text())
  observations = inputs.read_observations(measurements_text, positions) catch e {
    fail :refused("{measurements.text()}: {e}")
  }

  radio = Radio { frame_bytes: options.frame_bytes, max_frames: options.max_frames }
  settings = Settings {
    radio,
    priority: options.priority,
    announce_every: options.announce_every,
    min_satellites: options.min_satellites,
    hold: options.hold,
    send_twice: options.send_twice,
  }

  broadcast = packer.pack(observations, settings) catch e { fail :refused(reports.refusal(e)) }
  (observations, broadcast)
}

fn decode(broadcast: [u8], options: PlaybackOptions) -> u8 fails Failure {
  spec heard = playback.followed_messages(frame.messages_in(broadcast), options.station)
  claim before reports.measurement_rows(release) {
    release.comes_from(heard) and playback.follows(options.station, release.complete.batch.instant)
  }

  claim if succeeds and arrivals.has_clash(heard) { result == 1 }

  print(reports.measurements_header)
  played =
    playback.play(broadcast, options.station, release => print(reports.measurement_rows(release)))
  io.print_error(reports.playback_summary(played))
  if played.is_clean() { 0 } else { 1 }
}

fn list_instants(broadcast: [u8], options: PlaybackOptions) -> u8 fails Failure {
  spec heard = playback.followed_messages(frame.messages_in(broadcast), options.station)
  claim before reports.instants_table(outcomes) { receiver.are_outcomes_of(outcomes, heard) }
  claim if succeeds and arrivals.has_clash(heard) { result == 1 }

  played = playback.play(broadcast, options.station, _ => {})
  print(reports.instants_table(played.outcomes))
  io.print_error(reports.playback_summary(played))
  if played.is_clean() { 0 } else { 1 }
}

fn show_gaps(broadcast: [u8], options: GapsOptions) -> u8 fails Failure {
  // The gaps that are shown are just the times in the period at which the paver couldn't steer.
  spec heard = playback.followed_messages(frame.messages_in(broadcast), options.station)
  claim before reports.gaps_table(shown, _, _) {
    last gaps.find(_, judged, _) returned _ and every now: Int {
      gaps.covers(shown, now)
        == (judged.from <= now < judged.to
          and not playback.could_steer(heard, now, options.max_age.ms()))
    }
  }

  // It's all clear just when the paver could always steer, no two bases used one number at once,
  // and each end of the recording is either undamaged or has its time given.
  spec knows_both_ends = every run in frame.damage_among(frame.pieces_in(broadcast)) {
    (run.offset > 0 or options.from is not none)
      and (run.offset + run.size < broadcast.size or options.to is not none)
  }

  claim if succeeds {
    last gaps.find(_, judged, _) returned _
      and (result == 0)
        == (knows_both_ends
          and not arrivals.has_clash(heard)
          and every now in judged.from..judged.to {
            playback.could_steer(heard, now, options.max_age.ms())
          })
  }

  max_age_ms = options.max_age.ms()
  played = playback.play(broadcast, options.station, _ => {})
  verdict = coverage.judge(played, period_to_judge(played, options), max_age_ms, proof_only(heard))
  print(reports.gaps_table(verdict.gaps, played.outcomes, max_age_ms))
  io.print_error(reports.gaps_summary(played, verdict))
  if verdict.is_all_clear() { 0 } else { 1 }
}

fn period_to_judge(played: Playback, options: GapsOptions) -> Period fails Failure {
  recorded = played.period(options.max_age.ms())
  from = period_edge("--from", options.from, recorded?.from)
  to = period_edge("--to", options.to, recorded?.to)
  if from >= to {
    fail :refused("there's no time from {times.format(from)} to {times.format(to)}")
  }

  Period {
    span: Span { from, to },
    is_start_given: options.from is not none,
    is_end_given: options.to is not none,
  }
}

fn period_edge(option: Str, given: times.Argument?, recorded: Int?) -> Int fails Failure {
  if given is some(argument) { return argument.time }
  recorded else fail :refused("the broadcast has no good frames, so {option} is needed")
}

fn print(text: Str) fails Failure {
  io.with_stdout(add => add(text)) catch e { fail :output_lost("{e}") }
}

fn refuse_overwrite(input: Path?, output: Path?) fails Failure {
  path = output else return
  replaced = io.stat(path) catch e { fail :output_lost("{e}") }
  if replaced is some(target)
      and stat_input(input) is some(source)
      and source.is_same_file(target) {
    fail :refused("--out is one of the inputs")
  }
}

// With no path, it describes the file that standard input is redirected from, if there is one.
fn stat_input(input: Path?) -> io.Stat? fails Failure {
  if input is some(path) {
    return io.stat(path) catch e { fail :refused("{e}") }
  }

  if Stdin.stat_file() is :ok(file) { file } else { none }
}

fn read_bytes(path: Path?) -> List<u8> fails Failure {
  io.reader_or_stdin(path).read_all() catch e { fail :refused("{e}") }
}

fn read_text(path: Path?, name: Str) -> Text fails Failure {
  read_bytes(path).into_text() else fail :refused("{name}: the table isn't UTF-8")
}
