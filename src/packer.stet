// Turns the bases' measurements into a broadcast.
import crc
import ./frame
import ./grid
import ./measurement { Measurement, MeasurementSet, Signal }
import ./message { Announcement, Batch, Instant, Part, Slot }
import ./plan { Radio }
import ./station { Site }
import ./times { Time }

pub data Settings { radio: Radio, priority: List<Signal>, announce_every: Duration }

// What one base measured at one time.
pub data Observation { site: Site, time: Time, measurements: MeasurementSet }

// Even the observation's best signal takes more frames than the radio allows.
pub data TooLarge { site: Site, time: Time }

pub data Broadcast {
  bytes: List<u8> = [],
  frame_count: Int = 0,
  drops: Map<Signal, Int> = Map(),  // How many instants each signal was dropped from.
}

// The observations are sent in the order given, which should be that of their times.
pub fn pack(observations: [Observation], settings: Settings) -> Broadcast fails TooLarge {
  var broadcast = Broadcast {}, announced_at = Map<Site, Time>()
  for Observation { site, time, measurements } in observations {
    if is_announcement_due(announced_at.get(site), time, settings.announce_every) {
      broadcast.add(frame.encode(:announcement(Announcement { site, time })))
      announced_at[site] = time
    }

    parts = plan.fit(measurements.items, settings.radio, settings.priority)
      else fail TooLarge { site, time }
    for bytes in frames_for(Instant { base: site.base(), time }, parts, settings.radio) {
      broadcast.add(bytes)
    }

    sent = signals_in(parts.flat_map(part => part))
    for signal in signals_in(measurements.items).difference(sent) {
      broadcast.drops.increment(signal)
    }
  }

  broadcast
}

fn Broadcast.add(edit self, frame_bytes: [u8]) {
  @bytes.extend(frame_bytes)
  @frame_count += 1
}

fn is_announcement_due(last: Time?, now: Time, interval: Duration) -> Bool {
  if last is some(earlier) { Duration.from_ms(now - earlier) >= interval } else { true }
}

fn frames_for(instant: Instant, parts: [List<Measurement>], radio: Radio) -> List<List<u8>> {
  require 1 <= parts.size <= radio.max_frames
  proved require plan.is_within_limits(parts, radio)
  proved require every part in parts { measurement.are_in_order(part) }

  // The bytes that go on the air keep to the radio's limits.
  claim result.size <= radio.max_frames
    and every bytes in result { bytes.size <= radio.frame_bytes }

  batch = Batch { instant, tag: tag_of(parts), frame_count: parts.size }
  var frames = List<List<u8>>()
  for index, measurements in parts {
    frames.push(frame.encode(:part(Part { slot: Slot { batch, index }, measurements })))
  }

  frames
}

fn tag_of(parts: [List<Measurement>]) -> u32 {
  var tag = u32(0)
  for part in parts { tag = crc.crc32(tag, grid.encode(part)) }
  tag
}

fn signals_in(measurements: [Measurement]) -> Set<Signal> {
  Set.of(measurements.map(each => each.cell.signal))
}
