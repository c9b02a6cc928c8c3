// Remembers what each station's earlier instants did, for as long as --hold lasts.
import ./choice { Recent }
import ./measurement { Satellite, Signal }
import ./packing { Packing }
import ./station { Station }
import ./times { Time }

pub type Holds {
  pub readonly hold: Duration?,
  by_station: Map<Station, History> = Map(),
  pub readonly sent: ProofOnly<List<Packing>> = proof_only([]),
}
  claim every sender: Station {
    if @by_station.get(sender) is some(history) {
      @hold is not none and history.sums_up(sent_by(sender, @sent))
    } else {
      @hold is none or sent_by(sender, @sent).is_empty()
    }
  }

pub fn Holds.new(hold: Duration?) -> Holds { Holds { hold } }

pub fn Holds.recent(self, sender: Station, now: Time) -> Recent {
  claim recalls(result, sent_by(sender, @sent), now, @hold)

  spec earlier = sent_by(sender, @sent)
  if @by_station.get(sender) is some(history) {
    history.recent(now, @hold, proof_only(earlier))
  } else {
    Recent {}
  }
}

pub fn Holds.record(edit self, packing: Packing) {
  claim @sent == old @sent + [packing] and @hold == old @hold

  sender = packing.batch.instant.base.station
  spec earlier = sent_by(sender, @sent)
  prove every other: Station {
    other == sender or identical(sent_by(other, @sent + [packing]), sent_by(other, @sent))
  }

  if @hold is not none {
    @by_station.get_or_insert(sender, History {}).record(packing, proof_only(earlier))
  }

  @sent = proof_only(@sent + [packing])
}

pub spec fn sent_by(sender: Station, packings: [Packing]) -> List<Packing> {
  opaque
  packings.filter(each => each.batch.instant.base.station == sender)
}

// Whether `recent` has just the signals that are waiting after a station's earlier instants, and
// just the satellites that rank first.
pub spec fn recalls(recent: Recent, earlier: [Packing], now: Time, hold: Duration?) -> Bool {
  opaque
  (every signal: Signal {
    recent.waiting.has(signal) == any each in earlier {
      is_recent(each, now, hold) and each.omitted.crowded_out.has(signal)
    }
  })
    and if earlier.last() is some(previous) and is_recent(previous, now, hold) {
      recent.satellites == previous.chosen().sent().map(each => each.cell.satellite)
    } else {
      recent.satellites.is_empty()
    }
}

spec fn is_recent(packing: Packing, now: Time, hold: Duration?) -> Bool {
  hold is some(length) and (now - packing.batch.instant.time) * 1000 < length.micros()
}

// ## One station

data History {
  crowded_out_at: Map<Signal, Time> = Map(),  // The latest time for each signal.
  previous_time: Time = 0,
  previous_satellites: List<Satellite> = [],
}

fn History.recent(self, now: Time, hold: Duration?, earlier: ProofOnly<List<Packing>>) -> Recent {
  proved require @sums_up(earlier)
  claim recalls(result, earlier, now, hold)

  Recent {
    waiting: @crowded_out_at.keys().filter(signal => is_within(hold, @crowded_out_at[signal], now)),
    satellites: if is_within(hold, @previous_time, now) { @previous_satellites } else { [] },
  }
}

fn History.record(edit self, packing: Packing, earlier: ProofOnly<List<Packing>>) {
  proved require @sums_up(earlier)
  claim @sums_up(earlier + [packing])

  time = packing.batch.instant.time
  for at, signal in packing.omitted.crowded_out {
    invariant every other: Signal {
      if packing.omitted.crowded_out[..at].has(other) {
        @crowded_out_at.get(other) == max(time, (old @crowded_out_at).get(other) else time)
      } else {
        @crowded_out_at.get(other) == (old @crowded_out_at).get(other)
      }
    }

    @crowded_out_at[signal] = max(time, @crowded_out_at.get(signal) else time)
  }

  @previous_time = time
  @previous_satellites = packing.parts.flat_map(part => part).map(each => each.cell.satellite)
}

// Whether a hold that began then still lasts now.
fn is_within(hold: Duration?, then: Time, now: Time) -> Bool {
  hold is some(length) and Duration.from_ms(now - then) < length
}

spec fn History.sums_up(self, earlier: [Packing]) -> Bool {
  opaque
  (every signal, time in @crowded_out_at {
    any each in earlier {
      each.batch.instant.time == time and each.omitted.crowded_out.has(signal)
    }
  })
    and (every each in earlier {
      every signal in each.omitted.crowded_out {
        @crowded_out_at.get(signal) is some(time) and time >= each.batch.instant.time
      }
    })
    and if earlier.last() is some(previous) {
      @previous_time == previous.batch.instant.time
        and @previous_satellites == previous.chosen().sent().map(each => each.cell.satellite)
    } else {
      @previous_satellites.is_empty()
    }
}
