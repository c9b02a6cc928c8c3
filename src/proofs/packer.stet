// What the claims of `pack` mean, and what follows from them.
part of packer

// ## What each instant sends

// Whether each observation is sent in turn, and its base's position has been announced by then.
pub spec fn are_packings_of(
  packings: [Packing],
  observations: [Observation],
  settings: Settings,
) -> Bool {
  packings.size == observations.size and every at, observation in observations {
    carries(packings[at], observation, settings) and announces(packings[..at + 1], observation.site)
  }
}

// Whether the packing has the observation's chosen measurements, under its own base and time.
pub spec fn carries(packing: Packing, observation: Observation, settings: Settings) -> Bool {
  Observation { site, time, measurements } = observation
  site.is_at(packing.batch.instant.base)
    and packing.batch.instant.time == time
    and (packing.announcement is none or packing.announcement == Announcement { site, time })
    and packing.chosen().is_sound(measurements.items, settings)
    and packing.has_due_copies(settings)
}

pub spec fn announces(packings: [Packing], site: Site) -> Bool {
  any each in packings {
    each.announcement is some(announcement) and announcement.site == site
  }
}

// Whether packing the observation after the earlier ones leaves it this many satellites, and that's
// too few.
spec fn leaves_too_few(
  left: Int,
  earlier: [Observation],
  observation: Observation,
  settings: Settings,
) -> Bool {
  opaque
  any packings: List<Packing> {
    are_packings_of(packings, earlier, settings)
      and keeps_holds(packings, earlier, settings)
      and any chosen: Choice {
        chosen.is_sound(observation.measurements.items, settings)
          and heeds(chosen, packings, observation, settings)
          and chosen.sent_satellites().size() == left
          and not chosen.has_enough_satellites(observation.measurements.items, settings)
      }
  }
}

// ## Holds

// Whether each instant holds signals and ranks satellites as its station's earlier ones call for.
pub spec fn keeps_holds(
  packings: [Packing],
  observations: [Observation],
  settings: Settings,
) -> Bool {
  packings.size == observations.size and every at, observation in observations {
    heeds(packings[at].chosen(), packings[..at], observation, settings)
  }
}

spec fn heeds(
  chosen: Choice,
  earlier: [Packing],
  observation: Observation,
  settings: Settings,
) -> Bool {
  opaque
  Observation { site, time, measurements } = observation
  any recent: choice.Recent {
    holds.recalls(recent, holds.sent_by(site.station, earlier), time, settings.hold)
      and chosen.heeds(recent, measurements.items, settings)
  }
}

// Once a signal is crowded out, its station doesn't send it again until the hold has passed, except
// as an instant's best signal.
pub proof fn no_signal_returns_early(
  observations: [Observation],
  settings: Settings,
  signal: Signal,
  earlier: Size,
  later: Size,
) {
  require earlier < later < observations.size

  spec then = observations[earlier]
  spec now = observations[later]

  require then.site.station == now.site.station
  require choice.is_crowded_out(signal, then.measurements.items, settings)
  require settings.hold is some(hold) and (now.time - then.time) * 1000 < hold.micros()

  claim if pack(observations, settings) returns broadcast {
    not choice.has_signal(broadcast.packings[later].chosen().sent(), signal)
      or choice.is_best(signal, now.measurements.items, settings.priority)
  }

  if pack(observations, settings) returns broadcast {
    packings = broadcast.packings
    prove carries(packings[earlier], then, settings) and carries(packings[later], now, settings)
    prove holds.sent_by(now.site.station, packings[..later]).has(packings[earlier])

    choice.waiting_signal_stays_out(
      packings[later].chosen(),
      signal,
      now.measurements.items,
      settings,
    )
  }
}

// ## The messages on the air

pub spec fn messages_of(packings: [Packing]) -> List<Message> {
  packings.flat_map(each => each.announcement_messages() + each.instant_messages())
}

// What the same packings would send with no copies.
pub spec fn originals_of(packings: [Packing]) -> List<Message> {
  packings.flat_map(each => each.announcement_messages() + part_messages(each.batch, each.parts))
}

// The copies add no new message, and change no instant's time of release, whatever follows them.
pub proof fn copies_only_repeat(packings: [Packing], later: [Message], instant: Instant) {
  decreases packings.size
  claim every each: Message {
    messages_of(packings).has(each) == originals_of(packings).has(each)
  }

  claim arrivals.release_time(messages_of(packings) + later, instant)
    == arrivals.release_time(originals_of(packings) + later, instant)

  if packings.last() is some(last) {
    earlier = packings[..packings.size - 1]
    originals = last.announcement_messages() + part_messages(last.batch, last.parts)
    copies = part_messages(last.batch, last.parts)[..last.copy_count]
    prove messages_of(packings) == messages_of(earlier) + originals + copies
    arrivals.repeats_change_nothing(messages_of(earlier) + originals, copies, later, instant)
    copies_only_repeat(earlier, originals + later, instant)
  }
}

pub proof fn lists_just_the_packings(packings: [Packing]) {
  claim every part: Part {
    messages_of(packings).has(:part(part)) == any each in packings {
      each.batch == part.slot.batch and each.parts[part.slot.index] == part.measurements
    }
  }

  claim every announcement: Announcement {
    messages_of(packings).has(:announcement(announcement))
      == any each in packings { each.announcement == announcement }
  }

  prove every each in packings {
    every part: Part {
      if each.batch == part.slot.batch and each.parts[part.slot.index] == part.measurements {
        part_messages(each.batch, each.parts)[part.slot.index] == :part(part)
      }
    }
  }
}
