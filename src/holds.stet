// Remembers what each station's earlier instants did, for as long as --hold lasts.
import ./choice { Choice, Recent }
import ./measurement { Satellite, Signal }
import ./station { Station }
import ./times { Time }

pub type Holds {
  hold: Duration?,
  crowded_out_at: Map<Station, Map<Signal, Time>> = Map(),  // The latest time for each signal.
  previous: Map<Station, Sent> = Map(),
}

data Sent { time: Time, satellites: List<Satellite> }

pub fn Holds.new(hold: Duration?) -> Holds { Holds { hold } }

pub fn Holds.recent(self, sender: Station, now: Time) -> Recent {
  var recent = Recent {}
  if @crowded_out_at.get(sender) is some(latest) {
    recent.waiting = latest.keys().filter(signal => is_within(@hold, latest[signal], now))
  }

  if @previous.get(sender) is some(sent) and is_within(@hold, sent.time, now) {
    recent.satellites = sent.satellites
  }

  recent
}

pub fn Holds.record(edit self, sender: Station, time: Time, chosen: Choice) {
  if @hold is none { return }

  edit latest = @crowded_out_at.get_or_insert(sender, Map())
  for signal in chosen.omitted.crowded_out { latest[signal] = time }

  satellites = chosen.parts.flat_map(part => part).map(each => each.cell.satellite)
  @previous[sender] = Sent { time, satellites }
}

// Whether a hold that began then still lasts now.
fn is_within(hold: Duration?, then: Time, now: Time) -> Bool {
  hold is some(length) and Duration.from_ms(now - then) < length
}
