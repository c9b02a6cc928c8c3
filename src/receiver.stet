// The paver's end of the radio. It releases an instant once that's complete and its own base's
// position has been announced, whichever comes last.
import ./arrivals
import ./assembler { Assembler, Complete }
import ./message { Batch, Instant, Message }
import ./station { Base, Site }
import ./times { Time }

// An instant that the paver may steer by, from the time `at`.
pub type Release { pub readonly complete: Complete, pub readonly site: Site, pub readonly at: Time }
  // Measurements are never paired with the position of a different base.
  claim @site.station == @complete.batch.instant.base.station
  claim station.fingerprint_of(@site.position) == @complete.batch.instant.base.fingerprint

pub type Status = released(Time) | incomplete | no_position

// What became of one instant.
pub data Outcome { batch: Batch, frames_heard: Int, status: Status }

pub type Receiver {
  assembler: Assembler = Assembler.new(),
  sites: Map<Base, Site> = Map(),
  awaiting_position: Map<Base, List<Complete>> = Map(),
  released: List<Outcome> = [],
  clock: Time = 0,
  pub readonly heard: ProofOnly<List<Message>> = proof_only([]),
}
  claim @clock == arrivals.clock_after(@heard)
  claim has_assembled(@assembler, @heard)
  claim every base, site in @sites { site.is_at(base) and arrivals.was_announced(@heard, site) }
  claim every base: Base { @sites.has(base) == arrivals.knows_position(@heard, base) }
  claim every base, pending in @awaiting_position {
    every complete in pending {
      complete.batch.instant.base == base
        and arrivals.have_arrived(@heard, complete.batch, complete.parts)
    }
  }
  // A complete instant either awaits its position once, or has been released once.
  claim every instant: Instant {
    (@awaiting_position.get(instant.base) else []).count(each => each.batch.instant == instant)
      == once_if(@assembler.completed.has(instant) and not @sites.has(instant.base))
  }
  claim every instant: Instant {
    @released.count(each => each.batch.instant == instant)
      == once_if(arrivals.is_usable(@heard, instant))
  }
  claim every each in @released {
    each.status is :released(at) and arrivals.release_time(@heard, each.batch.instant) == at
  }

pub spec fn once_if(condition: Bool) -> Int {
  if condition { 1 } else { 0 }
}

// Whether its measurements and its position are all among the messages, and its time is right.
pub spec fn Release.comes_from(self, heard: [Message]) -> Bool {
  arrivals.have_arrived(heard, @complete.batch, @complete.parts)
    and arrivals.was_announced(heard, @site)
    and arrivals.release_time(heard, @complete.batch.instant) == @at
}

pub proof fn still_comes_from(release: Release, earlier: [Message], heard: [Message]) {
  require release.comes_from(earlier), earlier.is_prefix_of(heard)
  claim release.comes_from(heard)

  arrivals.release_time_lasts(earlier, heard, release.complete.batch.instant)
}

pub fn Receiver.new() -> Receiver {
  claim result.heard.is_empty()

  Receiver {}
}

// Returns the instants that this message releases.
pub fn Receiver.hear(edit self, received: Message) -> List<Release> {
  claim @heard == old @heard + [received]
  claim every release in result { release.comes_from(@heard) }

  // An instant is released once, by the message that makes it usable, and by no other.
  claim every instant: Instant {
    result.count(release => release.complete.batch.instant == instant) == once_if(
      arrivals.is_usable(@heard, instant) and not arrivals.is_usable(old @heard, instant)
    )
  }

  spec earlier = @heard
  prove every instant: Instant {
    if arrivals.is_usable(earlier, instant) {
      arrivals.is_usable(earlier + [received], instant)
        and arrivals.release_time(earlier + [received], instant)
          == arrivals.release_time(earlier, instant)
    } else if arrivals.is_usable(earlier + [received], instant) {
      arrivals.release_time(earlier + [received], instant)
        == arrivals.clock_after(earlier + [received])
    }
  } by {
    arrivals.release_time_is_set_once(earlier, received, instant)
  }

  base = match received {
    :announcement(announcement) => announcement.site.base()
    :part(part) => part.slot.batch.instant.base
  }

  if received is :announcement(announcement) { @sites[base] = announcement.site }
  if assemble(edit @assembler, received, @heard) is some(complete) {
    @awaiting_position.get_or_insert(base, []).push(complete)
  }

  @heard = proof_only(@heard + [received])
  @clock = max(@clock, received.time())

  site = @sites.get(base) else return []
  ready = @awaiting_position.swap_remove(base) else return []
  prove every instant: Instant {
    ready.count(each => each.batch.instant == instant)
      == once_if(arrivals.is_usable(@heard, instant) and not arrivals.is_usable(earlier, instant))
  }

  prove every each in ready {
    ready.count(other => other.batch.instant == each.batch.instant) >= 1
  }

  prove every each in ready { arrivals.release_time(@heard, each.batch.instant) == @clock }
  @released += ready.map(complete => outcome_of(complete, :released(@clock)))
  ready.map(complete => Release { complete, site, at: @clock })
}

// Returns an outcome for each instant of which any frame was heard, by time and then by station.
pub fn Receiver.outcomes(self) -> List<Outcome> {
  claim every instant: Instant {
    result.count(each => each.batch.instant == instant)
      == once_if(arrivals.has_any_frame(@heard, instant))
  }

  claim every each in result { each.status == status_after(@heard, each.batch.instant) }
  claim are_by_time(result) and ties_are_by_station(result)

  unplaced = @unplaced()
  incomplete = @incomplete()
  var outcomes = @released + unplaced + incomplete
  prove every instant: Instant {
    outcomes.count(each => each.batch.instant == instant)
      == once_if(arrivals.has_any_frame(@heard, instant))
  } by {
    arrivals.whole_has_a_frame(@heard, instant)
  }

  outcomes.sort_by(each => (each.time(), each.station()))
  outcomes
}

fn Receiver.unplaced(self) -> List<Outcome> {
  claim every each in result { each.status == status_after(@heard, each.batch.instant) }
  claim every instant: Instant {
    result.count(each => each.batch.instant == instant)
      == once_if(@assembler.completed.has(instant) and not @sites.has(instant.base))
  }

  var outcomes = List<Outcome>()
  for _base, pending in @awaiting_position {
    invariant every instant: Instant {
      outcomes.count(each => each.batch.instant == instant) == once_if(
        @assembler.completed.has(instant)
          and not @sites.has(instant.base)
          and not _rest.has(instant.base)
      )
    }

    added = pending.map(complete => outcome_of(complete, :no_position))
    prove every instant: Instant {
      added.count(each => each.batch.instant == instant)
        == pending.count(each => each.batch.instant == instant)
    }

    prove every instant: Instant {
      instant.base == _base or pending.count(each => each.batch.instant == instant) == 0
    }

    outcomes += added
  }

  outcomes
}

fn Receiver.incomplete(self) -> List<Outcome> {
  claim every each in result { each.status == status_after(@heard, each.batch.instant) }
  claim every instant: Instant {
    result.count(each => each.batch.instant == instant)
      == once_if(arrivals.has_any_frame(@heard, instant) and not @assembler.completed.has(instant))
  }

  @assembler.incomplete().map(each => Outcome {
    batch: each.batch,
    frames_heard: each.frames_heard,
    status: :incomplete,
  })
}

pub spec fn are_outcomes_of(outcomes: [Outcome], heard: [Message]) -> Bool {
  opaque
  are_by_time(outcomes)
    and ties_are_by_station(outcomes)
    and (every each in outcomes { each.status == status_after(heard, each.batch.instant) })
    and every instant: Instant {
      outcomes.count(each => each.batch.instant == instant)
        == once_if(arrivals.has_any_frame(heard, instant))
    }
}

pub spec fn status_after(heard: [Message], instant: Instant) -> Status {
  if arrivals.release_time(heard, instant) is some(at) { return :released(at) }
  if arrivals.has_all_frames(heard, instant) { :no_position } else { :incomplete }
}

pub spec fn are_by_time(outcomes: [Outcome]) -> Bool {
  every j in 0..outcomes.size {
    every i in 0..j {
      outcomes[i].batch.instant.time <= outcomes[j].batch.instant.time
    }
  }
}

pub spec fn ties_are_by_station(outcomes: [Outcome]) -> Bool {
  every j in 0..outcomes.size {
    every i in 0..j {
      if outcomes[i].time() == outcomes[j].time() { outcomes[i].station() <= outcomes[j].station() }
    }
  }
}

pub fn Outcome.time(self) -> Time { @batch.instant.time }
pub fn Outcome.station(self) -> station.Station { @batch.instant.base.station }

spec fn has_assembled(parts: Assembler, heard: [Message]) -> Bool {
  (every part: message.Part { parts.heard.has(part) == heard.has(:part(part)) })
    and every instant: Instant {
      parts.completed.has(instant) == arrivals.has_all_frames(heard, instant)
    }
}

// Returns the instant that this message completes.
fn assemble(
  edit parts: Assembler,
  received: Message,
  earlier: ProofOnly<List<Message>>,
) -> Complete? {
  proved require has_assembled(parts, earlier)
  claim has_assembled(parts, earlier + [received])
  claim if result is some(complete) {
    received is :part(part)
      and complete.batch == part.slot.batch
      and not (old parts.completed).has(complete.batch.instant)
      and arrivals.have_arrived(earlier + [received], complete.batch, complete.parts)
  }

  claim every instant: Instant {
    parts.completed.has(instant)
      == ((old parts.completed).has(instant) or result?.batch.instant == instant)
  }

  complete = if received is :part(part) { parts.add(part) } else { none }
  prove every part: message.Part {
    parts.heard.has(part) == (earlier + [received]).has(:part(part))
  }

  prove if received is :part(part) and arrivals.is_whole(earlier + [received], part.slot.batch) {
    parts.completed.has(part.slot.batch.instant)
  }

  prove every instant: Instant {
    parts.completed.has(instant) == arrivals.has_all_frames(earlier + [received], instant)
  } by {
    arrivals.only_a_part_completes(earlier, received, instant)
  }

  complete
}

fn outcome_of(complete: Complete, status: Status) -> Outcome {
  Outcome { batch: complete.batch, frames_heard: complete.parts.size, status }
}
