// The paver's end of the radio. It releases an instant once that's complete and its own base's
// position has been announced, whichever comes last.
import ./assembler { Assembler, Complete }
import ./message { Batch, Message }
import ./station { Base, Site }
import ./times { Time }

// An instant that the paver may steer by, from the time `at`.
pub type Release { pub readonly complete: Complete, pub readonly site: Site, pub readonly at: Time }
  // Measurements are never paired with the position of a different base.
  claim @site.station == @complete.batch.instant.base.station
  claim station.fingerprint_of(@site.position) == @complete.batch.instant.base.fingerprint

pub type Status = released(Time) | incomplete | no_position

// What became of one instant.
pub data Outcome { batch: Batch, frames_heard: Int, status: Status }

pub type Receiver {
  assembler: Assembler = Assembler.new(),
  sites: Map<Base, Site> = Map(),
  awaiting_position: Map<Base, List<Complete>> = Map(),
  released: List<Outcome> = [],

  // A saved broadcast has no arrival times, so the clock is the latest time that a frame has
  // carried.
  clock: Time = 0,
  announced: ProofOnly<List<Site>> = proof_only([]),
}
  claim every base, site in @sites { site.is_at(base) and @announced.has(site) }
  claim every base, held in @awaiting_position {
    every complete in held { complete.batch.instant.base == base }
  }

pub fn Receiver.new() -> Receiver {
  claim result.announced.is_empty()

  Receiver {}
}

// Returns the instants that this message releases.
pub fn Receiver.hear(edit self, heard: Message) -> List<Release> {
  claim @announced
    == if heard is :announcement(each) { old @announced + [each.site] } else { old @announced }

  // A position is only ever one that its station announced.
  claim every release in result { @announced.has(release.site) }

  @clock = max(@clock, heard.time())
  base = match heard {
    :announcement(announcement) => @note_site(announcement.site)
    :part(part) => @note_part(part)
  }

  site = @sites.get(base) else return []
  ready = @awaiting_position.swap_remove(base) else return []
  @released += ready.map(complete => outcome_of(complete, :released(@clock)))
  ready.map(complete => Release { complete, site, at: @clock })
}

// Returns an outcome for each instant of which any frame was heard, by time and then by station.
pub fn Receiver.outcomes(self) -> List<Outcome> {
  var outcomes = copy @released
  for _, held in @awaiting_position {
    outcomes += held.map(complete => outcome_of(complete, :no_position))
  }

  for each in @assembler.incomplete() {
    outcomes.push(Outcome {
      batch: each.batch,
      frames_heard: each.frames_heard,
      status: :incomplete,
    })
  }

  outcomes.sort_by(each => (each.time(), each.station()))
  outcomes
}

pub fn Outcome.time(self) -> Time { @batch.instant.time }
pub fn Outcome.station(self) -> station.Station { @batch.instant.base.station }

fn Receiver.note_site(edit self, site: Site) -> Base {
  base = site.base()
  @announced = proof_only(@announced + [site])
  @sites[base] = site
  base
}

fn Receiver.note_part(edit self, part: message.Part) -> Base {
  base = part.slot.batch.instant.base
  if @assembler.add(part) is some(complete) {
    @awaiting_position.get_or_insert(base, []).push(complete)
  }

  base
}

fn outcome_of(complete: Complete, status: Status) -> Outcome {
  Outcome { batch: complete.batch, frames_heard: complete.parts.size, status }
}
