// Chooses what one instant sends, and says what that leaves out.
import ./measurement { Measurement, Satellite, Signal }
import ./packer { Settings }
import ./plan

// What an instant leaves out, and why. Each list is in rising order.
pub data Omitted {
  crowded_out: List<Signal> = [],
  held: List<Signal> = [],
  satellites: List<Satellite> = [],  // Those whose measurement of the best signal isn't sent.
}

pub fn Omitted.is_empty(self) -> Bool {
  @crowded_out.is_empty() and @held.is_empty() and @satellites.is_empty()
}

pub data Choice { parts: List<List<Measurement>>, omitted: Omitted }

// Returns none if the instant has to be refused.
pub fn choose(measurements: [Measurement], settings: Settings) -> Choice? {
  parts = try plan.fit(measurements, settings.radio, settings.priority)
  crowded_out = missing_signals(measurements, parts.flat_map(part => part))
  Choice { parts, omitted: Omitted { crowded_out } }
}

fn missing_signals(offered: [Measurement], kept: [Measurement]) -> List<Signal> {
  signals_in(offered).difference(signals_in(kept)).keys().sorted()
}

fn signals_in(measurements: [Measurement]) -> Set<Signal> {
  Set.of(measurements.map(each => each.cell.signal))
}
