// A slow, plain model of what a narrow radio sends. It shares no code with the program.
import random
import ./tables { stamp }

pub data Row { satellite: Int, signal: Int, strength: Int }

// The rows are in order of satellite, and then signal.
pub data Instant { time: Int, station: Int, rows: List<Row> }

// A hold of 0 stands for none.
pub data Options {
  frame_bytes: Int,
  max_frames: Int,
  priority: List<Int>,
  min_satellites: Int?,
  hold_ms: Int,
  send_twice: Bool,
}

pub data Outcome {
  instant: Instant,
  sent: List<Row>,
  crowded_out: List<Int>,
  held: List<Int>,
  dropped_satellites: List<Int>,
}

pub data Refused { time: Int, station: Int, satellites_left: Int }

pub fn outcomes(instants: [Instant], options: Options) -> List<Outcome> fails Refused {
  var done = List<Outcome>()
  for instant in instants {
    recent = done.filter(
      each => each.instant.station == instant.station
        and instant.time - each.instant.time < options.hold_ms
    )

    done.push(outcome(instant, recent, options))
  }

  done
}

fn outcome(instant: Instant, recent: [Outcome], options: Options) -> Outcome fails Refused {
  var signals = List<Int>()
  for signal in options.priority + List.filled_by(32, i => i + 1) {
    if instant.rows.any(row => row.signal == signal) { _ = signals.push_unique(signal) }
  }

  var sent = copy instant.rows, crowded_out = List<Int>()
  for signal in reverse signals[1..] {
    if frames(sent, options) <= options.max_frames { break }
    sent.retain(row => row.signal != signal)
    crowded_out.push(signal)
  }

  var held = List<Int>(), is_holding = false
  for signal in signals[1..] {
    if recent.any(each => each.crowded_out.has(signal)) { is_holding = true }
    if is_holding and not crowded_out.has(signal) {
      sent.retain(row => row.signal != signal)
      held.push(signal)
    }
  }

  locked = recent.last_items(1).flat_map(each => each.sent.map(row => row.satellite))
  var dropped_satellites = List<Int>()
  for worst in sent.sorted_by(row => (locked.has(row.satellite), row.strength, -row.satellite)) {
    if frames(sent, options) <= options.max_frames { break }
    sent.retain(row => row != worst)
    dropped_satellites.push(worst.satellite)
  }

  left = Set.of(sent.map(row => row.satellite)).size
  is_refused = if options.min_satellites is some(fewest) {
    left < fewest and left < Set.of(instant.rows.map(row => row.satellite)).size
  } else {
    not dropped_satellites.is_empty()
  }

  if is_refused {
    fail Refused { time: instant.time, station: instant.station, satellites_left: left }
  }

  Outcome { instant, sent, crowded_out, held, dropped_satellites }
}

// Returns the index of each frame that goes on the air for these rows.
pub fn on_air(rows: [Row], options: Options) -> List<Int> {
  once = List.filled_by(frames(rows, options), index => index)
  if options.send_twice { (once + once).first_items(options.max_frames) } else { once }
}

pub fn frames(rows: [Row], options: Options) -> Int {
  var count = 1, start = 0
  for end in 1..=rows.size {
    part = rows[start..end]
    cells = Set.of(part.map(row => row.satellite)).size * Set.of(part.map(row => row.signal)).size
    if 38 + cells.ceil_div(8) + 11 * part.size > options.frame_bytes {
      count += 1
      start = end - 1
    }
  }

  count
}

// ## Drawing its inputs

// Two stations' skies come and go, and strengths often tie.
pub fn drawn_instants(edit rng: random.Rng) -> List<Instant> {
  var instants = List<Instant>()
  for at in 0..24 {
    var rows = List<Row>()
    density = rng.below(6)
    for satellite in [1, 2, 3, 9, 10, 11, 20, 33, 63, 64] {
      for signal in [1, 2, 10, 32] {
        strength = [0, 40, 41, 255][rng.below(4)]
        if rng.below(8) < density { rows.push(Row { satellite, signal, strength }) }
      }
    }

    if not rows.is_empty() {
      instants.push(Instant { time: at / 2, station: 9 + at % 2, rows })
    }
  }

  instants
}

pub fn drawn_options(edit rng: random.Rng) -> Options {
  Options {
    frame_bytes: 50 + rng.below(60),
    max_frames: 1 + rng.below(3),
    priority: List.filled_by(rng.below(4), _ => [1, 2, 7, 10, 32][rng.below(5)]),
    min_satellites: if rng.below(6) == 0 { none } else { 1 + rng.below(3) },
    hold_ms: rng.below(5),
    send_twice: rng.below(2) == 0,
  }
}

// It keeps one instant even if that's refused, since a table can't be empty.
pub fn without_refused(instants: [Instant], options: Options) -> List<Instant> {
  _ = outcomes(instants, options) catch refused {
    others = instants.filter(each => each.time != refused.time or each.station != refused.station)
    return if others.is_empty() { instants } else { without_refused(others, options) }
  }

  instants
}

// ## As the commands read and print them

// The stations that are drawn, at the position that `as_decoded` gives.
pub const stations = "station,x,y,z\n9,1,2,6356752\n10,1,2,6356752\n"

pub fn as_arguments(options: Options) -> Text {
  var words = "in -s stations --frame-bytes {options.frame_bytes} --max-frames {options.max_frames}"
  for signal in options.priority { words.add(" -p {signal}") }
  if options.min_satellites is some(fewest) { words.add(" --min-satellites {fewest}") }
  if options.hold_ms > 0 { words.add(" --hold {options.hold_ms}ms") }
  if options.send_twice { words.add(" --send-twice") }
  words
}

pub fn as_measured(instants: [Instant]) -> Text {
  instants.map(each => as_decoded(each, each.rows)).join("")
}

pub fn as_decoded(instant: Instant, rows: [Row]) -> Text {
  origin = "{stamp(instant.time)},{instant.station}"
  rows
    .map(
      row => "{origin},{row.satellite},{row.signal},0.000,0.000,{row.strength},1.0000,2.0000,6356752.0000\n"
    )
    .join("")
}

pub fn as_planned(done: Outcome, options: Options) -> Text {
  Instant { time, station: number, rows } = done.instant
  counts = "{on_air(done.sent, options).size},{frames(rows, options)}"
  lists = [done.crowded_out, done.held, done.dropped_satellites].map(
    list => list.sorted().map(each => "{each}").join(" ")
  )

  "{stamp(time)},{number},{counts},{lists.join(",")}\n"
}
