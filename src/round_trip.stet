// What the claims of `pack` and `play` come to, when they're put together. None of this runs.
import ./arrivals
import ./choice { Choice }
import ./frame
import ./message { Instant, Message, Part, Slot }
import ./packer { Observation }
import ./packing { Packing, Summary }
import ./receiver { Release }
import ./settings { Settings }
import ./station

// With nothing lost, no damage is reported, and every observation becomes usable.
pub proof fn clean_link_loses_nothing(observations: [Observation], settings: Settings, at: Size) {
  require at < observations.size
  claim if packer.pack(observations, settings) returns sent {
    frame.damage_among(frame.pieces_in(sent.bytes)).is_empty() and any instant: Instant {
      observations[at].site.is_at(instant.base)
        and observations[at].time == instant.time
        and arrivals.is_usable(frame.messages_in(sent.bytes), instant)
    }
  }

  if packer.pack(observations, settings) returns sent {
    frame.scans_back(sent.bytes, packer.messages_of(sent.packings))
    is_usable_once_sent(sent.packings, at, observations[at].site)
  }
}

// With nothing lost, the paver hears the same messages as it would with the copies taken out, and
// each instant has the same status and time of release.
pub proof fn copies_change_nothing(
  observations: [Observation],
  settings: Settings,
  instant: Instant,
) {
  claim if packer.pack(observations, settings) returns sent {
    (every each: Message {
      frame.messages_in(sent.bytes).has(each) == packer.originals_of(sent.packings).has(each)
    })
      and receiver.status_after(frame.messages_in(sent.bytes), instant)
        == receiver.status_after(packer.originals_of(sent.packings), instant)
  }

  if packer.pack(observations, settings) returns sent {
    frame.scans_back(sent.bytes, packer.messages_of(sent.packings))
    packer.copies_only_repeat(sent.packings, [], instant)
    arrivals.order_is_ignored(
      packer.messages_of(sent.packings),
      packer.originals_of(sent.packings),
      instant,
    )
  }
}

// However the frames are lost, repeated or reordered, a release has all that was chosen from one
// observation, with that observation's own time and position. It's just what `plan` shows.
pub proof fn lossy_link_misleads_nobody(
  observations: [Observation],
  settings: Settings,
  heard: [Message],
  release: Release,
) {
  require packer.are_unambiguous(observations), release.comes_from(heard)
  claim if packer.pack(observations, settings) returns sent {
    if every each in heard { frame.messages_in(sent.bytes).has(each) } {
      any at, each in observations { is_release_of(release, each, sent.instants[at], settings) }
    }
  }

  if packer.pack(observations, settings) returns sent {
    frame.scans_back(sent.bytes, packer.messages_of(sent.packings))
    if every each in heard { frame.messages_in(sent.bytes).has(each) } {
      release_was_packed(sent.packings, observations, settings, heard, release)
    }
  }
}

pub spec fn is_release_of(
  release: Release,
  observation: Observation,
  shown: Summary,
  settings: Settings,
) -> Bool {
  release.site == observation.site
    and release.complete.batch.instant.time == observation.time
    and release.complete.parts.size == shown.frame_count
    and Choice { parts: release.complete.parts, omitted: shown.omitted }.is_sound(
      observation.measurements.items, settings,
    )
}

proof fn is_usable_once_sent(packings: [Packing], at: Size, site: station.Site) {
  require at < packings.size,
    packer.announces(packings[..at + 1], site),
    site.is_at(packings[at].batch.instant.base)
  claim arrivals.is_usable(packer.messages_of(packings), packings[at].batch.instant)

  sent = packer.messages_of(packings)
  Packing { batch, parts, .. } = packings[at]
  packer.lists_just_the_packings(packings)
  prove every index in 0..batch.frame_count {
    sent.has(:part(Part { slot: Slot { batch, index }, measurements: parts[index] }))
  }

  prove arrivals.is_whole(sent, batch)
}

proof fn release_was_packed(
  packings: [Packing],
  observations: [Observation],
  settings: Settings,
  heard: [Message],
  release: Release,
) {
  require packer.are_packings_of(packings, observations, settings),
    packer.are_unambiguous(observations)
  require release.comes_from(heard), every each in heard { packer.messages_of(packings).has(each) }
  claim any at, each in observations {
    is_release_of(release, each, packings[at].summary(), settings)
  }

  batch = release.complete.batch
  parts = release.complete.parts
  packer.lists_just_the_packings(packings)
  prove every index in 0..parts.size {
    any each in packings { each.batch == batch and each.parts[index] == parts[index] }
  }

  prove any each in packings { each.batch == batch and each.parts[0] == parts[0] }
  prove packer.announces(packings, release.site)
  prove any each in observations { each.site == release.site }
  if packings.find_where(each => each.batch == batch) is some(at) {
    prove every other in 0..packings.size { other == at or packings[other].batch != batch }
    prove parts == packings[at].parts
    prove is_release_of(release, observations[at], packings[at].summary(), settings)
  }
}
