// Chooses what one instant sends, and says what that leaves out.
import ./measurement { Measurement, Satellite, Signal }
import ./packer { Settings }
import ./plan

// What an instant leaves out, and why. Each list is in rising order.
pub data Omitted {
  crowded_out: List<Signal> = [],
  held: List<Signal> = [],
  satellites: List<Satellite> = [],  // Those whose measurement of the best signal isn't sent.
}

pub fn Omitted.is_empty(self) -> Bool {
  @crowded_out.is_empty() and @held.is_empty() and @satellites.is_empty()
}

pub data Choice { parts: List<List<Measurement>>, omitted: Omitted }

// Returns none if the instant has to be refused.
pub fn choose(measurements: [Measurement], settings: Settings) -> Choice? {
  parts = plan.fit(measurements, settings.radio, settings.priority)
    else return with_fewer_satellites(measurements, settings)

  crowded_out = missing_signals(measurements, parts.flat_map(part => part))
  Choice { parts, omitted: Omitted { crowded_out } }
}

// Sends the best signal alone, for as many satellites as fit.
fn with_fewer_satellites(measurements: [Measurement], settings: Settings) -> Choice? {
  room = plan.satellites_that_fit(settings.radio)
  if room < try settings.min_satellites { return none }

  best = try best_signal(measurements, settings.priority)
  ranked = measurements.filter(each => each.cell.signal == best).sorted_by(satellite_rank)
  kept = ranked[..room].sorted_by(each => each.cell.satellite)
  omitted = Omitted {
    crowded_out: missing_signals(measurements, kept),
    satellites: ranked[room..].map(each => each.cell.satellite).sorted(),
  }

  Choice { parts: plan.split(kept, settings.radio) else panic("that many satellites fit"), omitted }
}

fn best_signal(measurements: [Measurement], priority: [Signal]) -> Signal? {
  measurements.min_by(each => plan.rank(each.cell.signal, priority))?.cell.signal
}

// The satellites with the lowest ranks are sent.
fn satellite_rank(measured: Measurement) -> (Int, Int) {
  (-Int(measured.reading.strength), Int(measured.cell.satellite))
}

fn missing_signals(offered: [Measurement], kept: [Measurement]) -> List<Signal> {
  signals_in(offered).difference(signals_in(kept)).keys().sorted()
}

fn signals_in(measurements: [Measurement]) -> Set<Signal> {
  Set.of(measurements.map(each => each.cell.signal))
}
