// What the user asks of a run of `pack`.
import ./fitter { Radio }
import ./measurement { SatelliteCount, Signal }

pub data Settings {
  radio: Radio,
  priority: List<Signal>,
  announce_every: Duration,
  min_satellites: SatelliteCount? = none,  // With none, no satellite may be left out.
  hold: Duration? = none,
  send_twice: Bool = false,
}
