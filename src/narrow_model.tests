// A slow, plain model of what a narrow radio sends. It shares no code with the program.

pub data Row { satellite: Int, signal: Int, strength: Int }

// The rows are in order of satellite, and then signal.
pub data Instant { time: Int, station: Int, rows: List<Row> }

// A hold of 0 stands for none.
pub data Options {
  frame_bytes: Int,
  max_frames: Int,
  priority: List<Int>,
  min_satellites: Int?,
  hold_ms: Int,
  send_twice: Bool,
}

pub data Outcome {
  instant: Instant,
  sent: List<Row>,
  crowded_out: List<Int>,
  held: List<Int>,
  dropped_satellites: List<Int>,
}

pub data Refused { time: Int, station: Int, satellites_left: Int }

pub fn outcomes(instants: [Instant], options: Options) -> List<Outcome> fails Refused {
  var done = List<Outcome>()
  for instant in instants {
    recent = done.filter(
      each => each.instant.station == instant.station
        and instant.time - each.instant.time < options.hold_ms
    )

    done.push(outcome(instant, recent, options))
  }

  done
}

fn outcome(instant: Instant, recent: [Outcome], options: Options) -> Outcome fails Refused {
  var signals = List<Int>()
  for signal in options.priority + List.filled_by(32, i => i + 1) {
    if instant.rows.any(row => row.signal == signal) { _ = signals.push_unique(signal) }
  }

  var sent = copy instant.rows, crowded_out = List<Int>()
  for signal in reverse signals[1..] {
    if frames(sent, options) <= options.max_frames { break }
    sent.retain(row => row.signal != signal)
    crowded_out.push(signal)
  }

  var held = List<Int>(), is_holding = false
  for signal in signals[1..] {
    if recent.any(each => each.crowded_out.has(signal)) { is_holding = true }
    if is_holding and not crowded_out.has(signal) {
      sent.retain(row => row.signal != signal)
      held.push(signal)
    }
  }

  locked = recent.last_items(1).flat_map(each => each.sent.map(row => row.satellite))
  var dropped_satellites = List<Int>()
  for worst in sent.sorted_by(row => (locked.has(row.satellite), row.strength, -row.satellite)) {
    if frames(sent, options) <= options.max_frames { break }
    sent.retain(row => row != worst)
    dropped_satellites.push(worst.satellite)
  }

  left = Set.of(sent.map(row => row.satellite)).size
  is_refused = if options.min_satellites is some(fewest) {
    left < fewest and left < Set.of(instant.rows.map(row => row.satellite)).size
  } else {
    not dropped_satellites.is_empty()
  }

  if is_refused {
    fail Refused { time: instant.time, station: instant.station, satellites_left: left }
  }

  Outcome { instant, sent, crowded_out, held, dropped_satellites }
}

// Returns the index of each frame that goes on the air for these rows.
pub fn on_air(rows: [Row], options: Options) -> List<Int> {
  once = List.filled_by(frames(rows, options), index => index)
  if options.send_twice { (once + once).first_items(options.max_frames) } else { once }
}

pub fn frames(rows: [Row], options: Options) -> Int {
  var count = 1, start = 0
  for end in 1..=rows.size {
    part = rows[start..end]
    cells = Set.of(part.map(row => row.satellite)).size * Set.of(part.map(row => row.signal)).size
    if 38 + cells.ceil_div(8) + 11 * part.size > options.frame_bytes {
      count += 1
      start = end - 1
    }
  }

  count
}
