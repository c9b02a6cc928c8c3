// Turns the bases' measurements into a broadcast.
part proofs/packer

import crc
import ./arrivals
import ./choice { Choice, Shortage }
import ./fitter { Radio }
import ./frame
import ./grid
import ./holds { Holds }
import ./measurement { Measurement, MeasurementSet, Signal }
import ./message { Announcement, Batch, FrameCount, Instant, Message, Part, Slot }
import ./packing { Packing, Summary, part_messages }
import ./settings { Settings }
import ./station { Site }
import ./times { Time }

// What one base measured at one time.
pub data Observation { site: Site, time: Time, measurements: MeasurementSet }

// Whether each station has one position, and at most one observation at any time.
pub spec fn are_unambiguous(observations: [Observation]) -> Bool {
  every i, a in observations {
    every j, b in observations {
      if i != j and a.site.station == b.site.station { a.site == b.site and a.time != b.time }
    }
  }
}

// An observation of which too little can be sent.
pub data Refused { site: Site, time: Time, reason: Shortage }

pub data Broadcast {
  bytes: List<u8> = [],
  frame_count: Int = 0,
  instants: List<Summary> = [],  // One for each observation, in order.
  packings: ProofOnly<List<Packing>> = proof_only([]),
}

// The observations are sent in the order given, which should be that of their times.
pub fn pack(observations: [Observation], settings: Settings) -> Broadcast fails Refused {
  claim if succeeds {
    are_packings_of(result.packings, observations, settings)
      and frame.spells_all(result.bytes, messages_of(result.packings))
      and result.instants == result.packings.map(each => each.summary())
  }

  claim if succeeds { keeps_holds(result.packings, observations, settings) }

  // However satellites come to be lost, no instant goes out with too few.
  claim if succeeds {
    every at, each in observations {
      result.packings[at].chosen().has_enough_satellites(each.measurements.items, settings)
    }
  }

  // An instant's summary hides no loss.
  claim if succeeds {
    every at, shown in result.instants {
      if shown.loses_nothing() {
        result.packings[at].sends_all(observations[at].measurements.items, settings.send_twice)
      }
    }
  }

  // It only refuses an observation of which too little can be sent.
  claim if fails refused {
    any at, each in observations {
      refused.site == each.site and refused.time == each.time and match refused.reason {
        :too_large | :too_little_room(_) => choice.is_too_large(each.measurements.items, settings)
        :too_few_satellites(left) => leaves_too_few(left, observations[..at], each, settings)
      }
    }
  }

  claim before Broadcast.add(_, bytes) { bytes.size <= settings.radio.frame_bytes }

  var broadcast = Broadcast {}, announced_at = Map<Site, Time>()
  var active_holds = Holds.new(settings.hold)
  for at, Observation { site, time, measurements } in observations {
    invariant are_packings_of(broadcast.packings, observations[..at], settings)
    invariant active_holds.sent == broadcast.packings and active_holds.hold == settings.hold
    invariant keeps_holds(broadcast.packings, observations[..at], settings)
    invariant every known, _ in announced_at { announces(broadcast.packings, known) }

    recent = active_holds.recent(site.station, time)
    chosen = choice.choose(measurements.items, settings, recent) catch reason {
      fail Refused { site, time, reason }
    }

    if chosen.too_few_left(measurements.items, settings) is some(left) {
      prove leaves_too_few(left, observations[..at], observations[at], settings)
      fail Refused { site, time, reason: :too_few_satellites(left) }
    }

    var announcement: Announcement? = none
    if is_announcement_due(announced_at.get(site), time, settings.announce_every) {
      announcement = Announcement { site, time }
      announced_at[site] = time
    }

    Choice { parts, omitted } = take chosen
    instant = Instant { base: site.base(), time }
    batch = Batch { instant, tag: tag_of(parts), frame_count: parts.size }
    copies_wanted = if settings.send_twice { batch.frame_count } else { 0 }
    copy_count = min(copies_wanted, room_for_copies(batch.frame_count, settings.radio))
    packing = Packing { announcement, batch, parts, copy_count, copies_wanted, omitted }
    prove heeds(packing.chosen(), broadcast.packings, observations[at], settings)
    active_holds.record(packing)
    broadcast.send(packing, settings.radio)
  }

  broadcast
}

fn Broadcast.send(edit self, packing: Packing, radio: Radio) {
  proved require fitter.is_within_limits(packing.parts, radio)
  proved require packing.parts.size + packing.copy_count <= radio.max_frames
  proved require every part in packing.parts { measurement.are_in_order(part) }
  proved require frame.spells_all(@bytes, messages_of(@packings))
  claim @packings == old @packings + [packing]
  claim @instants == old @instants + [packing.summary()]
  claim frame.spells_all(@bytes, messages_of(@packings))

  if packing.announcement is some(announcement) {
    bytes = frame.encode(:announcement(announcement))
    proof frame.spells_one_more(@bytes, messages_of(@packings), bytes, :announcement(announcement))
    @add(bytes)
  }

  spec earlier = messages_of(@packings) + packing.announcement_messages()
  spec messages = packing.instant_messages()
  for index, bytes in frames_for(packing, radio) {
    invariant frame.spells_all(@bytes, earlier + messages[..index])

    proof frame.spells_one_more(@bytes, earlier + messages[..index], bytes, messages[index])
    @add(bytes)
  }

  @instants.push(packing.summary())
  @packings = proof_only(@packings + [packing])
}

fn Broadcast.add(edit self, frame_bytes: [u8]) {
  @bytes.extend(frame_bytes)
  @frame_count += 1
}

fn is_announcement_due(last: Time?, now: Time, interval: Duration) -> Bool {
  if last is some(earlier) { Duration.from_ms(now - earlier) >= interval } else { true }
}

// A copy takes the radio as long as any other frame, so copies only get the room that's left.
fn room_for_copies(frame_count: FrameCount, radio: Radio) -> Int { radio.max_frames - frame_count }

fn frames_for(packing: Packing, radio: Radio) -> List<List<u8>> {
  proved require fitter.is_within_limits(packing.parts, radio)
  proved require packing.parts.size + packing.copy_count <= radio.max_frames
  proved require every part in packing.parts { measurement.are_in_order(part) }

  // The bytes that go on the air keep to the radio's limits.
  claim result.size <= radio.max_frames
    and every bytes in result { bytes.size <= radio.frame_bytes }

  claim result.size == packing.parts.size + packing.copy_count
    and every index, bytes in result { frame.spells(bytes, packing.instant_messages()[index]) }

  // A copy is byte for byte the frame that it repeats.
  claim result[packing.parts.size..] == result[..packing.copy_count]

  Packing { batch, parts, copy_count, .. } = packing
  var frames = List<List<u8>>()
  for index, measurements in parts {
    frames.push(frame.encode(:part(Part { slot: Slot { batch, index }, measurements })))
  }

  frames.append(copy frames[..copy_count])
  frames
}

fn tag_of(parts: [List<Measurement>]) -> u32 {
  var tag = u32(0)
  for part in parts { tag = crc.crc32(tag, grid.encode(part)) }
  tag
}
