// Chooses what one instant sends, and says what that leaves out.
import ./measurement { Measurement, Satellite, Signal }
import ./packer { Settings }
import ./plan

// What an instant leaves out, and why. Each list is in rising order.
pub data Omitted {
  crowded_out: List<Signal> = [],
  held: List<Signal> = [],
  satellites: List<Satellite> = [],  // Those whose measurement of the best signal isn't sent.
}

pub fn Omitted.is_empty(self) -> Bool {
  @crowded_out.is_empty() and @held.is_empty() and @satellites.is_empty()
}

pub data Choice { parts: List<List<Measurement>>, omitted: Omitted }

// What --hold carries over from the station's earlier instants.
pub data Recent {
  waiting: List<Signal> = [],
  satellites: List<Satellite> = [],  // Those that the previous instant sent anything for.
}

// Returns none if the instant has to be refused.
pub fn choose(measurements: [Measurement], settings: Settings, recent: Recent) -> Choice? {
  Settings { radio, priority, .. } = settings
  var parts = plan.fit(measurements, radio, priority)
    else return with_fewer_satellites(measurements, settings, recent)

  fitting = parts.flat_map(part => part)
  var omitted = Omitted { crowded_out: missing_signals(measurements, fitting) }
  if first_waiting(fitting, priority, recent.waiting) is some(first) {
    cutoff = plan.rank(first, priority)
    kept = fitting.filter(each => plan.rank(each.cell.signal, priority) < cutoff)
    parts = plan.split(kept, radio) else panic("fewer measurements take no more frames")
    omitted.held = missing_signals(fitting, kept)
  }

  Choice { parts, omitted }
}

// Goes down the measurements' own signals, from the second best.
fn first_waiting(measurements: [Measurement], priority: [Signal], waiting: [Signal]) -> Signal? {
  if waiting.is_empty() { return none }

  best = try best_signal(measurements, priority)
  best_signal(
    measurements.filter(each => each.cell.signal != best and waiting.has(each.cell.signal)),
    priority,
  )
}

// Sends the best signal alone, for as many satellites as fit.
fn with_fewer_satellites(
  measurements: [Measurement],
  settings: Settings,
  recent: Recent,
) -> Choice? {
  room = plan.satellites_that_fit(settings.radio)
  if room < try settings.min_satellites { return none }

  best = try best_signal(measurements, settings.priority)
  ranked = measurements
    .filter(each => each.cell.signal == best)
    .sorted_by(each => satellite_rank(each, recent))
  kept = ranked[..room].sorted_by(each => each.cell.satellite)
  omitted = Omitted {
    crowded_out: missing_signals(measurements, kept),
    satellites: ranked[room..].map(each => each.cell.satellite).sorted(),
  }

  Choice { parts: plan.split(kept, settings.radio) else panic("that many satellites fit"), omitted }
}

fn best_signal(measurements: [Measurement], priority: [Signal]) -> Signal? {
  measurements.min_by(each => plan.rank(each.cell.signal, priority))?.cell.signal
}

// The satellites with the lowest ranks are sent.
fn satellite_rank(measured: Measurement, recent: Recent) -> (Bool, Int, Int) {
  is_new = not recent.satellites.has(measured.cell.satellite)
  (is_new, -Int(measured.reading.strength), Int(measured.cell.satellite))
}

fn missing_signals(offered: [Measurement], kept: [Measurement]) -> List<Signal> {
  signals_in(offered).difference(signals_in(kept)).keys().sorted()
}

fn signals_in(measurements: [Measurement]) -> Set<Signal> {
  Set.of(measurements.map(each => each.cell.signal))
}
