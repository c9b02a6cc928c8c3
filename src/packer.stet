// Turns the bases' measurements into a broadcast.
import crc
import ./arrivals
import ./choice { Choice }
import ./frame
import ./grid
import ./holds { Holds }
import ./measurement { Measurement, MeasurementSet, Signal }
import ./message { Announcement, Batch, FrameCount, Instant, Message, Part, Slot }
import ./packing { Packing, Summary, part_messages }
import ./plan { Radio }
import ./settings { Settings }
import ./station { Site }
import ./times { Time }

// What one base measured at one time.
pub data Observation { site: Site, time: Time, measurements: MeasurementSet }

// Whether each station has one position, and at most one observation at any time.
pub spec fn are_unambiguous(observations: [Observation]) -> Bool {
  every i, a in observations {
    every j, b in observations {
      if i != j and a.site.station == b.site.station { a.site == b.site and a.time != b.time }
    }
  }
}

// An observation of which too little can be sent.
pub data Refused { site: Site, time: Time, reason: Reason }

pub type Reason =
  | too_large  // Even its best signal doesn't fit, for as few satellites as the settings allow.
  | too_few_satellites(left: Int)  // The others only have signals that are crowded out or held.

pub data Broadcast {
  bytes: List<u8> = [],
  frame_count: Int = 0,
  instants: List<Summary> = [],  // One for each observation, in order.
  packings: ProofOnly<List<Packing>> = proof_only([]),
}

// The observations are sent in the order given, which should be that of their times.
pub fn pack(observations: [Observation], settings: Settings) -> Broadcast fails Refused {
  claim if succeeds {
    are_packings_of(result.packings, observations, settings)
      and frame.holds_all(result.bytes, messages_of(result.packings))
      and result.instants == result.packings.map(each => each.summary())
  }

  claim if succeeds { keeps_holds(result.packings, observations, settings) }

  // However satellites come to be lost, no instant goes out with too few.
  claim if succeeds {
    every at, each in observations {
      result.packings[at].chosen().has_enough_satellites(each.measurements.items, settings)
    }
  }

  // An instant's summary hides no loss.
  claim if succeeds {
    every at, shown in result.instants {
      if shown.loses_nothing(settings.send_twice) {
        result.packings[at].sends_all(observations[at].measurements.items, settings.send_twice)
      }
    }
  }

  // It only refuses an observation of which too little can be sent.
  claim if fails refused {
    any at, each in observations {
      refused.site == each.site and refused.time == each.time and match refused.reason {
        :too_large => choice.is_too_large(each.measurements.items, settings)
        :too_few_satellites(left) => leaves_too_few(left, observations[..at], each, settings)
      }
    }
  }

  claim before Broadcast.add(_, bytes) { bytes.size <= settings.radio.frame_bytes }

  var broadcast = Broadcast {}, announced_at = Map<Site, Time>(), history = Holds.new(settings.hold)
  for at, Observation { site, time, measurements } in observations {
    invariant are_packings_of(broadcast.packings, observations[..at], settings)
    invariant history.sent == broadcast.packings and history.hold == settings.hold
    invariant keeps_holds(broadcast.packings, observations[..at], settings)
    invariant every known, _ in announced_at { announces(broadcast.packings, known) }

    recent = history.recent(site.station, time)
    chosen = choice.choose(measurements.items, settings, recent)
      else fail Refused { site, time, reason: :too_large }
    if chosen.too_few_left(measurements.items, settings) is some(left) {
      prove leaves_too_few(left, observations[..at], observations[at], settings)
      fail Refused { site, time, reason: :too_few_satellites(left) }
    }

    var announcement: Announcement? = none
    if is_announcement_due(announced_at.get(site), time, settings.announce_every) {
      announcement = Announcement { site, time }
      announced_at[site] = time
    }

    Choice { parts, omitted } = take chosen
    instant = Instant { base: site.base(), time }
    batch = Batch { instant, tag: tag_of(parts), frame_count: parts.size }
    copy_count = copies_for(batch.frame_count, settings)
    packing = Packing { announcement, batch, parts, copy_count, omitted }
    prove heeds(packing.chosen(), broadcast.packings, observations[at], settings)
    history.record(packing)
    broadcast.send(packing, settings.radio)
  }

  broadcast
}

// Whether each observation is sent in turn, and its base's position has been announced by then.
pub spec fn are_packings_of(
  packings: [Packing],
  observations: [Observation],
  settings: Settings,
) -> Bool {
  packings.size == observations.size and every at, observation in observations {
    carries(packings[at], observation, settings) and announces(packings[..at + 1], observation.site)
  }
}

// Whether the packing has the observation's chosen measurements, under its own base and time.
pub spec fn carries(packing: Packing, observation: Observation, settings: Settings) -> Bool {
  Observation { site, time, measurements } = observation
  site.is_at(packing.batch.instant.base)
    and packing.batch.instant.time == time
    and (packing.announcement is none or packing.announcement == Announcement { site, time })
    and packing.chosen().is_sound(measurements.items, settings)
    and packing.has_due_copies(settings)
}

// Whether each instant holds signals and ranks satellites as its station's earlier ones call for.
pub spec fn keeps_holds(
  packings: [Packing],
  observations: [Observation],
  settings: Settings,
) -> Bool {
  packings.size == observations.size and every at, observation in observations {
    heeds(packings[at].chosen(), packings[..at], observation, settings)
  }
}

spec fn heeds(
  chosen: Choice,
  earlier: [Packing],
  observation: Observation,
  settings: Settings,
) -> Bool {
  opaque
  Observation { site, time, measurements } = observation
  any recent: choice.Recent {
    holds.recalls(recent, holds.sent_by(site.station, earlier), time, settings.hold)
      and chosen.heeds(recent, measurements.items, settings)
  }
}

// Whether packing the observation after the earlier ones leaves it this many satellites, and that's
// too few.
spec fn leaves_too_few(
  left: Int,
  earlier: [Observation],
  observation: Observation,
  settings: Settings,
) -> Bool {
  opaque
  any packings: List<Packing> {
    are_packings_of(packings, earlier, settings)
      and keeps_holds(packings, earlier, settings)
      and any chosen: Choice {
        chosen.is_sound(observation.measurements.items, settings)
          and heeds(chosen, packings, observation, settings)
          and chosen.sent_satellites().size() == left
          and not chosen.has_enough_satellites(observation.measurements.items, settings)
      }
  }
}

// Once a signal is crowded out, its station doesn't send it again until the hold has passed, except
// as an instant's best signal.
pub proof fn no_signal_returns_early(
  observations: [Observation],
  settings: Settings,
  signal: Signal,
  earlier: Size,
  later: Size,
) {
  require earlier < later < observations.size

  spec then = observations[earlier]
  spec now = observations[later]

  require then.site.station == now.site.station
  require choice.is_crowded_out(signal, then.measurements.items, settings)
  require settings.hold is some(hold) and (now.time - then.time) * 1000 < hold.micros()

  claim if pack(observations, settings) returns broadcast {
    not choice.has_signal(broadcast.packings[later].chosen().sent(), signal)
      or choice.is_best(signal, now.measurements.items, settings.priority)
  }

  if pack(observations, settings) returns broadcast {
    packings = broadcast.packings
    prove carries(packings[earlier], then, settings) and carries(packings[later], now, settings)
    prove holds.sent_by(now.site.station, packings[..later]).has(packings[earlier])

    choice.waiting_signal_stays_out(
      packings[later].chosen(),
      signal,
      now.measurements.items,
      settings,
    )
  }
}

pub spec fn announces(packings: [Packing], site: Site) -> Bool {
  any each in packings {
    each.announcement is some(announcement) and announcement.site == site
  }
}

pub spec fn messages_of(packings: [Packing]) -> List<Message> {
  packings.flat_map(each => each.announcement_messages() + each.instant_messages())
}

// What the same packings would send with no copies.
pub spec fn originals_of(packings: [Packing]) -> List<Message> {
  packings.flat_map(each => each.announcement_messages() + part_messages(each.batch, each.parts))
}

// The copies add no new message, and change no instant's time of release, whatever follows them.
pub proof fn copies_only_repeat(packings: [Packing], later: [Message], instant: Instant) {
  decreases packings.size
  claim every each: Message {
    messages_of(packings).has(each) == originals_of(packings).has(each)
  }

  claim arrivals.release_time(messages_of(packings) + later, instant)
    == arrivals.release_time(originals_of(packings) + later, instant)

  if packings.last() is some(last) {
    earlier = packings[..packings.size - 1]
    originals = last.announcement_messages() + part_messages(last.batch, last.parts)
    copies = part_messages(last.batch, last.parts)[..last.copy_count]
    prove messages_of(packings) == messages_of(earlier) + originals + copies
    arrivals.repeats_change_nothing(messages_of(earlier) + originals, copies, later, instant)
    copies_only_repeat(earlier, originals + later, instant)
  }
}

pub proof fn lists_just_the_packings(packings: [Packing]) {
  claim every part: Part {
    messages_of(packings).has(:part(part)) == any each in packings {
      each.batch == part.slot.batch and each.parts[part.slot.index] == part.measurements
    }
  }

  claim every announcement: Announcement {
    messages_of(packings).has(:announcement(announcement))
      == any each in packings { each.announcement == announcement }
  }

  prove every each in packings {
    every part: Part {
      if each.batch == part.slot.batch and each.parts[part.slot.index] == part.measurements {
        part_messages(each.batch, each.parts)[part.slot.index] == :part(part)
      }
    }
  }
}

fn Broadcast.send(edit self, packing: Packing, radio: Radio) {
  proved require plan.is_within_limits(packing.parts, radio)
  proved require packing.parts.size + packing.copy_count <= radio.max_frames
  proved require every part in packing.parts { measurement.are_in_order(part) }
  proved require frame.holds_all(@bytes, messages_of(@packings))
  claim @packings == old @packings + [packing]
  claim @instants == old @instants + [packing.summary()]
  claim frame.holds_all(@bytes, messages_of(@packings))

  if packing.announcement is some(announcement) {
    bytes = frame.encode(:announcement(announcement))
    proof frame.holds_one_more(@bytes, messages_of(@packings), bytes, :announcement(announcement))
    @add(bytes)
  }

  spec earlier = messages_of(@packings) + packing.announcement_messages()
  spec messages = packing.instant_messages()
  for index, bytes in frames_for(packing, radio) {
    invariant frame.holds_all(@bytes, earlier + messages[..index])

    proof frame.holds_one_more(@bytes, earlier + messages[..index], bytes, messages[index])
    @add(bytes)
  }

  @instants.push(packing.summary())
  @packings = proof_only(@packings + [packing])
}

fn Broadcast.add(edit self, frame_bytes: [u8]) {
  @bytes.extend(frame_bytes)
  @frame_count += 1
}

fn is_announcement_due(last: Time?, now: Time, interval: Duration) -> Bool {
  if last is some(earlier) { Duration.from_ms(now - earlier) >= interval } else { true }
}

// A copy takes the radio as long as any other frame, so copies only get the room that's left.
fn copies_for(frame_count: FrameCount, settings: Settings) -> Int {
  if settings.send_twice { min(frame_count, settings.radio.max_frames - frame_count) } else { 0 }
}

fn frames_for(packing: Packing, radio: Radio) -> List<List<u8>> {
  proved require plan.is_within_limits(packing.parts, radio)
  proved require packing.parts.size + packing.copy_count <= radio.max_frames
  proved require every part in packing.parts { measurement.are_in_order(part) }

  // The bytes that go on the air keep to the radio's limits.
  claim result.size <= radio.max_frames
    and every bytes in result { bytes.size <= radio.frame_bytes }

  claim result.size == packing.parts.size + packing.copy_count
    and every index, bytes in result { frame.holds(bytes, packing.instant_messages()[index]) }

  // A copy is byte for byte the frame that it repeats.
  claim result[packing.parts.size..] == result[..packing.copy_count]

  Packing { batch, parts, copy_count, .. } = packing
  var frames = List<List<u8>>()
  for index, measurements in parts {
    frames.push(frame.encode(:part(Part { slot: Slot { batch, index }, measurements })))
  }

  frames.append(copy frames[..copy_count])
  frames
}

fn tag_of(parts: [List<Measurement>]) -> u32 {
  var tag = u32(0)
  for part in parts { tag = crc.crc32(tag, grid.encode(part)) }
  tag
}
