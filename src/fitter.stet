// Decides which of an instant's measurements fit the radio, and which frame each goes in.
part proofs/fitter

import ./frame
import ./grid
import ./measurement { Measurement, Signal, are_in_order }
import ./message { FrameCount }

const header_bytes = frame.overhead_bytes + message.part_header_bytes

// A frame with one measurement takes 50 bytes.
pub type FrameBytes = Int where 50 <= it <= frame.max_bytes

// What the radio can send for each instant.
pub data Radio { frame_bytes: FrameBytes, max_frames: FrameCount }

// A lower rank is a higher priority. Unlisted signals come after the listed ones, by number.
pub fn rank(signal: Signal, priority: [Signal]) -> Int {
  priority.find(signal) else (priority.size + Int(signal))
}

// Returns the measurements for each frame, after dropping as few of the lowest-priority signals as
// will make them fit. Returns none if even the best signal alone doesn't.
pub fn fit(
  measurements: [Measurement],
  radio: Radio,
  priority: [Signal],
) -> List<List<Measurement>>? {
  claim if result is some(parts) {
    is_best_fit(parts, measurements, radio, priority)
  } else {
    best_signal_is_too_large(measurements, radio, priority)
  }

  claim if result is some(parts) and are_in_order(measurements) {
    every part in parts { are_in_order(part) }
  }

  claim never panics
  claim terminates

  var cutoff = priority.size + measurement.signal_count + 1
  loop {
    decreases cutoff
    invariant every other: Int {
      every cut: List<List<Measurement>> {
        if is_way_to_send(ranked_above(other, measurements, priority), cut, radio) {
          every each in ranked_above(other, measurements, priority) {
            rank(each.cell.signal, priority) < cutoff
          }
        }
      }
    }

    kept = measurements.filter(each => rank(each.cell.signal, priority) < cutoff)
    worst = try kept.map(each => rank(each.cell.signal, priority)).max()
    prove kept == ranked_above(cutoff, measurements, priority)
    if split(kept, radio) is some(parts) { return parts }

    prove every other: Int {
      if other > worst and every each in ranked_above(other, measurements, priority) {
        rank(each.cell.signal, priority) < cutoff
      } {
        ranked_above(other, measurements, priority) == kept
      }
    } by {
      same_choice(other, cutoff, measurements, priority)
    }

    cutoff = worst
  }
}

// Whether the parts keep to the radio's limits, and have all the measurements above some priority,
// once each, and nothing else. That priority has to be as low as it can be.
pub spec fn is_best_fit(
  parts: [List<Measurement>],
  measurements: [Measurement],
  radio: Radio,
  priority: [Signal],
) -> Bool {
  opaque
  sent = parts.flat_map(part => part)
  is_within_limits(parts, radio)
    and not sent.is_empty()
    and (any cutoff: Int { sent == ranked_above(cutoff, measurements, priority) })
    and omits_nothing_that_fits(sent, measurements, radio, priority)
}

// Whether `sent` has each signal that the radio could carry along with all the better ones, however
// the frames were cut.
pub spec fn omits_nothing_that_fits(
  sent: [Measurement],
  measurements: [Measurement],
  radio: Radio,
  priority: [Signal],
) -> Bool {
  every cutoff: Int {
    every cut: List<List<Measurement>> {
      if is_way_to_send(ranked_above(cutoff, measurements, priority), cut, radio) {
        every each in ranked_above(cutoff, measurements, priority) { sent.has(each) }
      }
    }
  }
}

// Whether even the best signal doesn't fit alone. If it did, sending an empty list would omit
// something that fits.
pub spec fn best_signal_is_too_large(
  measurements: [Measurement],
  radio: Radio,
  priority: [Signal],
) -> Bool {
  omits_nothing_that_fits([], measurements, radio, priority)
}

pub spec fn is_within_limits(parts: [List<Measurement>], radio: Radio) -> Bool {
  parts.size <= radio.max_frames
    and every part in parts { header_bytes + grid.size_of(part) <= radio.frame_bytes }
}

// Whether the radio can carry all of the measurements, however the frames are cut.
pub spec fn fits(measurements: [Measurement], radio: Radio) -> Bool {
  any cut: List<List<Measurement>> { is_way_to_send(measurements, cut, radio) }
}

spec fn is_way_to_send(
  measurements: [Measurement],
  cut: [List<Measurement>],
  radio: Radio,
) -> Bool {
  cut.flat_map(part => part) == measurements and is_within_limits(cut, radio)
}

pub spec fn rank_of(signal: Signal, priority: [Signal]) -> Int {
  priority.find(signal) else (priority.size + Int(signal))
}

pub spec fn ranked_above(
  cutoff: Int,
  measurements: [Measurement],
  priority: [Signal],
) -> List<Measurement> {
  measurements.filter(each => rank_of(each.cell.signal, priority) < cutoff)
}

// Fills each frame in turn. Returns none if that takes too many.
pub fn split(measurements: [Measurement], radio: Radio) -> List<List<Measurement>>? {
  claim if result is some(parts) {
    is_within_limits(parts, radio) and parts.flat_map(part => part) == measurements
  }

  claim if result is some(parts) and are_in_order(measurements) {
    every part in parts { are_in_order(part) }
  }

  claim (result is not none) == fits(measurements, radio)

  var parts = List<List<Measurement>>(), at = 0
  while at < measurements.size {
    // No other way of cutting gets further with as many frames.
    invariant every cut: List<List<Measurement>> {
      if is_way_to_send(measurements, cut, radio) { sent_after(parts.size, cut) <= at }
    }

    if parts.size == radio.max_frames { return none }
    count = count_that_fits(measurements[at..], radio.frame_bytes)
    prove every cut: List<List<Measurement>> {
      if is_way_to_send(measurements, cut, radio) { sent_after(parts.size + 1, cut) <= at + count }
    } by {
      filling_stays_ahead(measurements, cut, radio, parts.size, at, count)
    }

    parts.push(copy measurements[at..][..count])
    at += count
  }

  parts
}

// Returns how many satellites the radio can carry, with one signal each.
pub fn satellites_that_fit(radio: Radio) -> Int {
  radio.max_frames * satellites_per_frame(radio.frame_bytes)
}

// Each takes its reading, and one bit of the cell mask.
fn satellites_per_frame(frame_bytes: FrameBytes) -> Int {
  8 * (frame_bytes - header_bytes - grid.fixed_bytes) / (8 * grid.reading_bytes + 1)
}

// Returns how many frames it would take to send everything, with no limit on their number.
pub fn frames_needed(measurements: [Measurement], frame_bytes: FrameBytes) -> Int {
  claim every radio: Radio {
    if radio.frame_bytes == frame_bytes {
      fits(measurements, radio) == (result <= radio.max_frames)
    }
  }

  var frames = 0, at = 0
  spec var parts = List<List<Measurement>>()
  while at < measurements.size {
    invariant parts.size == frames and parts.flat_map(part => part) == measurements[..at]
    invariant every part in parts { header_bytes + grid.size_of(part) <= frame_bytes }
    invariant every radio: Radio {
      every cut: List<List<Measurement>> {
        if radio.frame_bytes == frame_bytes and is_way_to_send(measurements, cut, radio) {
          frames <= cut.size and sent_after(frames, cut) <= at
        }
      }
    }

    count = count_that_fits(measurements[at..], frame_bytes)
    prove every radio: Radio {
      every cut: List<List<Measurement>> {
        if radio.frame_bytes == frame_bytes and is_way_to_send(measurements, cut, radio) {
          frames < cut.size and sent_after(frames + 1, cut) <= at + count
        }
      }
    } by {
      filling_stays_ahead(measurements, cut, radio, frames, at, count)
    }

    spec parts = parts + [measurements[at..][..count]]
    at += count
    frames += 1
  }

  frames
}

// Returns how many of the first measurements one frame can carry.
fn count_that_fits(measurements: [Measurement], frame_bytes: FrameBytes) -> Int {
  require measurements.size >= 1
  claim 1 <= result <= measurements.size
  claim header_bytes + grid.size_of(measurements[..result]) <= frame_bytes
  claim result == measurements.size
    or header_bytes + grid.size_of(measurements[..result + 1]) > frame_bytes

  proof grid.size_of_one(measurements[..1])
  room = frame_bytes - header_bytes
  for count in reverse 1..min(measurements.size, room / grid.reading_bytes) + 1 {
    invariant count > 1

    if grid.byte_count(measurements[..count]) <= room { return count }
  }

  panic("the smallest frame has room for one measurement")
}
