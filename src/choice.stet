// Chooses what one instant sends, and says what that leaves out.
part proofs/choice

import ./fitter { rank_of }
import ./measurement { Cell, Measurement, Satellite, Signal, are_in_order }
import ./settings { Settings }

// What an instant leaves out, and why. Each list is in rising order.
pub data Omitted {
  crowded_out: List<Signal> = [],
  held: List<Signal> = [],
  satellites: List<Satellite> = [],  // Those whose measurement of the best signal isn't sent.
}

pub fn Omitted.is_empty(self) -> Bool {
  @crowded_out.is_empty() and @held.is_empty() and @satellites.is_empty()
}

pub data Choice { parts: List<List<Measurement>>, omitted: Omitted }

// Why too little of an instant can be sent.
pub type Shortage =
  | too_large  // Even its best signal doesn't fit, and no satellite may be left out.
  | too_little_room(satellites: Int)  // Its best signal only fits for fewer than were asked for.
  | too_few_satellites(left: Int)  // The others only have signals that are crowded out or held.

// Returns how many satellites are left, if any is lost altogether and that leaves too few.
pub fn Choice.too_few_left(self, measurements: [Measurement], settings: Settings) -> Int? {
  claim (result is none) == @has_enough_satellites(measurements, settings)
  claim if result is some(count) { count == @sent_satellites().size() }

  fewest = try settings.min_satellites
  left = Set.of(@parts.flat_map(part => part).map(each => each.cell.satellite))
  proof pigeonhole(left.keys(), each => each, @sent_satellites().keys())
  proof pigeonhole(@sent_satellites().keys(), each => each, left.keys())
  if left.size >= fewest or measurements.all(each => left.has(each.cell.satellite)) { return none }
  left.size
}

// What --hold carries over from the station's earlier instants.
pub data Recent {
  waiting: List<Signal> = [],
  satellites: List<Satellite> = [],  // Those that the previous instant sent anything for.
}

// Fails if even the best signal doesn't fit, for as few satellites as the settings allow.
pub fn choose(measurements: [Measurement], settings: Settings, recent: Recent) -> Choice
    fails Shortage {
  proved require are_in_order(measurements)
  claim if succeeds {
    result.is_sound(measurements, settings) and result.heeds(recent, measurements, settings)
  }

  claim if fails shortage {
    shortage is :too_large | :too_little_room(_) and is_too_large(measurements, settings)
  }

  claim never panics
  claim terminates

  Settings { radio, priority, .. } = settings
  var parts = fitter.fit(measurements, radio, priority)
    else return with_fewer_satellites(measurements, settings, recent)

  fitting = parts.flat_map(part => part)
  proof best_fit_omits_the_crowded_out(parts, measurements, settings)
  var omitted = Omitted { crowded_out: missing_signals(measurements, fitting) }
  if first_waiting(fitting, priority, recent.waiting) is some(first) {
    cutoff = fitter.rank(first, priority)
    kept = fitting.filter(each => fitter.rank(each.cell.signal, priority) < cutoff)
    proof fitter.fewer_still_fit(
      fitting,
      each => fitter.rank(each.cell.signal, priority) < cutoff,
      radio,
    )
    parts = fitter.split(kept, radio) else panic("fewer measurements take no more frames")
    omitted.held = missing_signals(fitting, kept)
    prove omitted.held.has(first) and not kept.is_empty() and are_in_order(kept)
    prove every signal: Signal {
      omitted.held.has(signal)
        == (has_signal(fitting, signal) and rank_of(signal, priority) >= cutoff)
    }

    prove every each: Measurement {
      kept.has(each) == (measurements.has(each) and not omitted.covers(each.cell))
    }
  }

  prove every signal: Signal {
    omitted.held.has(signal) == is_held(signal, measurements, settings, recent.waiting)
  } by {
    only_what_fits_holds_back(signal, fitting, measurements, settings, recent.waiting)
  }

  Choice { parts, omitted }
}

// Goes down the measurements' own signals, from the second best.
fn first_waiting(measurements: [Measurement], priority: [Signal], waiting: [Signal]) -> Signal? {
  claim if result is some(first) { holds_back(first, measurements, priority, waiting) }
  claim every other: Signal {
    if holds_back(other, measurements, priority, waiting) {
      result is some(first) and rank_of(first, priority) <= rank_of(other, priority)
    }
  }

  if waiting.is_empty() { return none }

  best = try best_signal(measurements, priority)
  best_signal(
    measurements.filter(each => each.cell.signal != best and waiting.has(each.cell.signal)),
    priority,
  )
}

// Sends the best signal alone, for as many satellites as fit.
fn with_fewer_satellites(measurements: [Measurement], settings: Settings, recent: Recent) -> Choice
    fails Shortage {
  proved require are_in_order(measurements)
  proved require fitter.best_signal_is_too_large(measurements, settings.radio, settings.priority)
  claim if succeeds {
    result.is_sound(measurements, settings) and result.heeds(recent, measurements, settings)
  }

  claim if fails shortage {
    shortage is :too_large | :too_little_room(_) and is_too_large(measurements, settings)
  }

  fewest = settings.min_satellites else fail Shortage.too_large
  room = fitter.satellites_that_fit(settings.radio)
  proof no_more_satellites_fit(settings.radio)
  if room < fewest { fail Shortage.too_little_room(room) }

  best = best_signal(measurements, settings.priority) else fail Shortage.too_large
  proof nothing_fits(best, measurements, settings)
  (kept, satellites) =
    keep_satellites(measurements.filter(each => each.cell.signal == best), room, recent.satellites)

  proof fitter.one_signal_fits(kept, settings.radio)
  parts = fitter.split(kept, settings.radio) else panic("that many satellites fit")
  omitted = Omitted { crowded_out: missing_signals(measurements, kept), satellites }
  prove kept[0].cell.signal == best

  Choice { parts, omitted }
}

// Given one signal's measurements, returns those that rank highest, and the other satellites.
fn keep_satellites(
  offered: [Measurement],
  count: Size,
  previous: [Satellite],
) -> (List<Measurement>, List<Satellite>) {
  proved require are_in_order(offered), measurement.share_a_signal(offered), count < offered.size
  claim result.0.size == count and are_in_order(result.0) and not result.1.is_empty()
  claim every each: Measurement {
    result.0.has(each) == (offered.has(each) and not result.1.has(each.cell.satellite))
  }

  claim every satellite in result.1 {
    any each in offered { each.cell.satellite == satellite }
  }

  claim every kept in result.0 {
    every each in offered { result.0.has(each) or outranks(kept, each, previous) }
  }

  ranked = offered.sorted_by(
    each => (
      not previous.has(each.cell.satellite),
      -Int(each.reading.strength),
      each.cell.satellite,
    )
  )

  kept = ranked[..count].sorted_by(each => each.cell.satellite)
  (kept, ranked[count..].map(each => each.cell.satellite).sorted())
}

fn best_signal(measurements: [Measurement], priority: [Signal]) -> Signal? {
  claim (result is none) == measurements.is_empty()
  claim every signal: Signal {
    is_best(signal, measurements, priority) == (result == signal)
  }

  measurements.min_by(each => fitter.rank(each.cell.signal, priority))?.cell.signal
}

fn missing_signals(offered: [Measurement], kept: [Measurement]) -> List<Signal> {
  claim every signal: Signal {
    result.has(signal) == (has_signal(offered, signal) and not has_signal(kept, signal))
  }

  signals_in(offered).difference(signals_in(kept)).keys().sorted()
}

fn signals_in(measurements: [Measurement]) -> Set<Signal> {
  Set.of(measurements.map(each => each.cell.signal))
}

// ## What the claims mean

// Whether the frames carry just what isn't listed as omitted, and what's listed for lack of room
// really has none.
pub spec fn Choice.is_sound(self, measurements: [Measurement], settings: Settings) -> Bool {
  opaque
  fitter.is_within_limits(@parts, settings.radio)
    and not @sent().is_empty()
    and are_in_order(@sent())
    and (every part in @parts { are_in_order(part) })
    and (every each: Measurement {
      @sent().has(each) == (measurements.has(each) and not @omitted.covers(each.cell))
    })
    and (every signal: Signal {
      @omitted.crowded_out.has(signal) == is_crowded_out(signal, measurements, settings)
    })
    and if @omitted.satellites.is_empty() {
      not @omitted.held.is_empty()
        or fitter.is_best_fit(@parts, measurements, settings.radio, settings.priority)
    } else {
      @must_omit_satellites(measurements, settings)
    }
}

pub spec fn Choice.sent(self) -> List<Measurement> { @parts.flat_map(part => part) }

pub spec fn Choice.sent_satellites(self) -> SpecSet<Satellite> {
  SpecSet.of(@sent().map(each => each.cell.satellite))
}

pub spec fn Omitted.covers(self, cell: Cell) -> Bool {
  @crowded_out.has(cell.signal) or @held.has(cell.signal) or @satellites.has(cell.satellite)
}

// Whether the best signal doesn't fit alone, and is sent for enough satellites and all that fit.
spec fn Choice.must_omit_satellites(self, measurements: [Measurement], settings: Settings) -> Bool {
  fitter.best_signal_is_too_large(measurements, settings.radio, settings.priority)
    and (settings.min_satellites is some(fewest) and @sent().size >= fewest)
    and carries_at_most(@sent().size, settings.radio)
    and every satellite in @omitted.satellites {
      any each in measurements {
        each.cell.satellite == satellite
          and is_best(each.cell.signal, measurements, settings.priority)
      }
    }
}

// Whether it sends as many satellites as were asked for, or all that were measured.
pub spec fn Choice.has_enough_satellites(
  self,
  measurements: [Measurement],
  settings: Settings,
) -> Bool {
  opaque
  if settings.min_satellites is some(fewest) and @sent_satellites().size() < fewest {
    every each in measurements { @sent_satellites().has(each.cell.satellite) }
  }
}

// Whether the best signal doesn't fit, either whole or for as few satellites as are allowed.
pub spec fn is_too_large(measurements: [Measurement], settings: Settings) -> Bool {
  opaque
  fitter.best_signal_is_too_large(measurements, settings.radio, settings.priority)
    and if settings.min_satellites is some(fewest) and not measurements.is_empty() {
      carries_at_most(fewest - 1, settings.radio)
    }
}

// Whether no signal fits for more satellites than these.
spec fn carries_at_most(satellites: Int, radio: fitter.Radio) -> Bool {
  opaque
  every more: List<Measurement> {
    if are_in_order(more) and measurement.share_a_signal(more) and more.size > satellites {
      not fitter.fits(more, radio)
    }
  }
}

// Whether just the right signals are held, and the satellites that are left out rank last.
pub spec fn Choice.heeds(
  self,
  recent: Recent,
  measurements: [Measurement],
  settings: Settings,
) -> Bool {
  opaque
  (every signal: Signal {
    @omitted.held.has(signal) == is_held(signal, measurements, settings, recent.waiting)
  })
    and every kept in @sent() {
      every lost in measurements {
        if lost.cell.signal == kept.cell.signal and @omitted.satellites.has(lost.cell.satellite) {
          outranks(kept, lost, recent.satellites)
        }
      }
    }
}

spec fn outranks(a: Measurement, b: Measurement, previous: [Satellite]) -> Bool {
  if previous.has(a.cell.satellite) != previous.has(b.cell.satellite) {
    previous.has(a.cell.satellite)
  } else if a.reading.strength != b.reading.strength {
    a.reading.strength > b.reading.strength
  } else {
    a.cell.satellite < b.cell.satellite
  }
}

pub spec fn has_signal(measurements: [Measurement], signal: Signal) -> Bool {
  any each in measurements { each.cell.signal == signal }
}

pub spec fn is_best(signal: Signal, measurements: [Measurement], priority: [Signal]) -> Bool {
  has_signal(measurements, signal) and every each in measurements {
    rank_of(signal, priority) <= rank_of(each.cell.signal, priority)
  }
}

// Whether the signal doesn't fit along with the better ones. The best only loses satellites.
pub spec fn is_crowded_out(
  signal: Signal,
  measurements: [Measurement],
  settings: Settings,
) -> Bool {
  opaque
  Settings { radio, priority, .. } = settings
  has_signal(measurements, signal)
    and not is_best(signal, measurements, priority)
    and not fitter.fits(
      fitter.ranked_above(rank_of(signal, priority) + 1, measurements, priority),
      radio,
    )
}

spec fn is_held(
  signal: Signal,
  measurements: [Measurement],
  settings: Settings,
  waiting: [Signal],
) -> Bool {
  has_signal(measurements, signal)
    and not is_crowded_out(signal, measurements, settings)
    and any other: Signal {
      holds_back(other, measurements, settings.priority, waiting)
        and rank_of(other, settings.priority) <= rank_of(signal, settings.priority)
    }
}

spec fn holds_back(
  signal: Signal,
  measurements: [Measurement],
  priority: [Signal],
  waiting: [Signal],
) -> Bool {
  waiting.has(signal)
    and has_signal(measurements, signal)
    and not is_best(signal, measurements, priority)
}
