// Decides which of an instant's measurements are sent, and which frame each goes in.
import ./frame
import ./grid
import ./measurement { Measurement, Signal, are_in_order }
import ./message { FrameCount }

const header_bytes = frame.overhead_bytes + message.part_header_bytes

// A frame with one measurement takes 50 bytes.
pub type FrameBytes = Int where 50 <= it <= frame.max_bytes

// What the radio can send for each instant.
pub data Radio { frame_bytes: FrameBytes, max_frames: FrameCount }

// A lower rank is a higher priority. Unlisted signals come after the listed ones, by number.
pub fn rank(signal: Signal, priority: [Signal]) -> Int {
  priority.find(signal) else (priority.size + Int(signal))
}

// Returns the measurements for each frame, after dropping as few of the lowest-priority signals as
// will make them fit. Returns none if even the best signal alone doesn't.
pub fn fit(
  measurements: [Measurement],
  radio: Radio,
  priority: [Signal],
) -> List<List<Measurement>>? {
  claim if result is some(parts) { parts.size >= 1 and is_within_limits(parts, radio) }

  // What's sent is all the measurements above some priority, once each, and nothing else.
  claim if result is some(parts) {
    any cutoff: Int {
      parts.flat_map(part => part) == ranked_above(cutoff, measurements, priority)
    }
  }

  claim if result is some(parts) and are_in_order(measurements) {
    every part in parts { are_in_order(part) }
  }

  var cutoff = priority.size + measurement.signal_count + 1
  loop {
    kept = measurements.filter(each => rank(each.cell.signal, priority) < cutoff)
    worst = try kept.map(each => rank(each.cell.signal, priority)).max()
    if split(kept, radio) is some(parts) {
      prove kept == ranked_above(cutoff, measurements, priority)
      return parts
    }

    cutoff = worst
  }
}

pub spec fn is_within_limits(parts: [List<Measurement>], radio: Radio) -> Bool {
  parts.size <= radio.max_frames
    and every part in parts { header_bytes + grid.size_of(part) <= radio.frame_bytes }
}

spec fn ranked_above(
  cutoff: Int,
  measurements: [Measurement],
  priority: [Signal],
) -> List<Measurement> {
  measurements.filter(
    each => (priority.find(each.cell.signal) else (priority.size + Int(each.cell.signal))) < cutoff
  )
}

// Fills each frame in turn. Returns none if that takes too many.
fn split(measurements: [Measurement], radio: Radio) -> List<List<Measurement>>? {
  claim if result is some(parts) {
    is_within_limits(parts, radio) and parts.flat_map(part => part) == measurements
  }

  claim if result is some(parts) and are_in_order(measurements) {
    every part in parts { are_in_order(part) }
  }

  var parts = List<List<Measurement>>(), at = 0
  while at < measurements.size {
    if parts.size == radio.max_frames { return none }
    count = count_that_fits(measurements[at..], radio.frame_bytes)
    parts.push(copy measurements[at..][..count])
    at += count
  }

  parts
}

// Returns how many of the first measurements one frame can hold.
fn count_that_fits(measurements: [Measurement], frame_bytes: FrameBytes) -> Int {
  require measurements.size >= 1
  claim 1 <= result <= measurements.size
  claim header_bytes + grid.size_of(measurements[..result]) <= frame_bytes

  room = frame_bytes - header_bytes
  for count in reverse 1..min(measurements.size, room / grid.reading_bytes) + 1 {
    if grid.byte_count(measurements[..count]) <= room { return count }
  }

  panic("the smallest frame has room for one measurement")
}
