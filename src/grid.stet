// A grid is some measurements as they're sent: three masks, and then the readings.
//
//   8 bytes    the satellite mask, over satellites 1 to 64
//   4 bytes    the signal mask, over signals 1 to 32
//   n bytes    the cell mask, over each marked signal of each marked satellite
//   11 bytes   for each marked cell: its range (5), phase (5) and strength (1)
import cursor
import ./fields
import ./masks
import ./measurement { Cell, Cycles, Measurement, Meters, Reading, Satellite, Signal, are_in_order }

pub const reading_bytes = 11
const satellite_mask_bytes = 8
const signal_mask_bytes = 4
pub const fixed_bytes = satellite_mask_bytes + signal_mask_bytes

// This is added to a phase's thousandths, so that the number sent is never negative.
const phase_offset = 1 << 39

const all_satellites: List<Satellite> =
  List.filled_by(measurement.satellite_count, i => Satellite(i + 1))

const all_signals: List<Signal> = List.filled_by(measurement.signal_count, i => Signal(i + 1))

// There are more readings than the masks have cells.
pub data ExtraBytes {}

pub fn encode(measurements: [Measurement]) -> List<u8> {
  claim spells(result, measurements)
  claim result.size == size_of(measurements)

  var out = masks.encode(all_satellites, measurements.map(each => each.cell.satellite))
  out += masks.encode(all_signals, measurements.map(each => each.cell.signal))
  candidates = combinations(satellites_in(measurements), signals_in(measurements))
  out += masks.encode(candidates, measurements.map(each => each.cell))
  out + encode_readings(measurements)
}

pub fn decode(bytes: [u8]) -> List<Measurement> fails cursor.Error | ExtraBytes {
  claim every sent: List<Measurement> {
    if are_in_order(sent) and spells(bytes, sent) { succeeds and result == sent }
  }

  prove every sent: List<Measurement> {
    if are_in_order(sent) { marked_cells(sent) == sent.map(each => each.cell) }
  } by {
    masks_give_cells(sent)
  }

  var input = cursor.new(bytes)
  satellites = masks.decode(all_satellites, input.bytes(satellite_mask_bytes))
  signals = masks.decode(all_signals, input.bytes(signal_mask_bytes))
  candidates = combinations(satellites, signals)
  prove every sent: List<Measurement> {
    if spells(bytes, sent) {
      satellites == marked_satellites(sent) and signals == marked_signals(sent)
    }
  }

  cells = masks.decode(candidates, input.bytes(masks.byte_count(candidates.size)))
  prove every sent: List<Measurement> {
    if spells(bytes, sent) { cells == marked_cells(sent) }
  }

  decode_readings(input.rest, cells)
}

// Every decoded value belongs to exactly the satellite and signal that were encoded.
pub proof fn reads_back(measurements: List<Measurement>) {
  require are_in_order(measurements)
  claim decode(encode(measurements)) == measurements
}

// Returns the size of the measurements' grid, without encoding them.
pub fn byte_count(measurements: [Measurement]) -> Int {
  claim result == size_of(measurements)

  candidates = satellites_in(measurements).size * signals_in(measurements).size
  satellite_mask_bytes
    + signal_mask_bytes
    + masks.byte_count(candidates)
    + reading_bytes * measurements.size
}

pub spec fn size_of(measurements: [Measurement]) -> Int {
  masks_size(measurements) + reading_bytes * measurements.size
}

pub proof fn fewer_take_no_more_room(fewer: [Measurement], more: [Measurement]) {
  require fewer.size <= more.size, every each in fewer { more.has(each) }
  claim size_of(fewer) <= size_of(more)

  narrower_filter(
    all_satellites,
    satellite => fewer.map(each => each.cell.satellite).has(satellite),
    satellite => more.map(each => each.cell.satellite).has(satellite),
  )
  narrower_filter(
    all_signals,
    signal => fewer.map(each => each.cell.signal).has(signal),
    signal => more.map(each => each.cell.signal).has(signal),
  )
}

pub proof fn size_of_one(measurements: [Measurement]) {
  require measurements.size == 1
  claim size_of(measurements) == 24

  masks_give_cells(measurements)
  filter_all(candidate_cells(measurements), cell => measurements.map(each => each.cell).has(cell))
}

pub proof fn size_of_one_signal(measurements: [Measurement]) {
  require are_in_order(measurements), measurement.share_a_signal(measurements)
  claim size_of(measurements) == 12 + (measurements.size + 7) / 8 + 11 * measurements.size

  prove every cell in candidate_cells(measurements) {
    any each in measurements { each.cell.satellite == cell.satellite }
  }

  prove every cell in candidate_cells(measurements) {
    every each in measurements { each.cell.signal == cell.signal }
  }

  prove every cell in candidate_cells(measurements) {
    measurements.map(each => each.cell).has(cell)
  }

  masks_give_cells(measurements)
}

// Whether the bytes are a grid of these measurements.
pub spec fn spells(bytes: [u8], sent: [Measurement]) -> Bool {
  opaque
  end = masks_size(sent)
  bytes.size >= end
    and masks.marks(bytes[..8], all_satellites, sent.map(each => each.cell.satellite))
    and masks.marks(bytes[8..12], all_signals, sent.map(each => each.cell.signal))
    and masks.marks(bytes[12..end], candidate_cells(sent), sent.map(each => each.cell))
    and bytes[end..] == sent.flat_map(each => bytes_of(each.reading))
}

// ## The masks

spec fn marked_satellites(sent: [Measurement]) -> List<Satellite> {
  all_satellites.filter(satellite => sent.map(each => each.cell.satellite).has(satellite))
}

spec fn marked_signals(sent: [Measurement]) -> List<Signal> {
  all_signals.filter(signal => sent.map(each => each.cell.signal).has(signal))
}

spec fn product(satellites: [Satellite], signals: [Signal]) -> List<Cell> {
  claim result.size == satellites.size * signals.size
  claim every cell: Cell {
    result.has(cell) == (satellites.has(cell.satellite) and signals.has(cell.signal))
  }

  satellite = satellites.last() else return []
  product(satellites[..satellites.size - 1], signals)
    + signals.map(signal => Cell { satellite, signal })
}

spec fn candidate_cells(sent: [Measurement]) -> List<Cell> {
  product(marked_satellites(sent), marked_signals(sent))
}

spec fn marked_cells(sent: [Measurement]) -> List<Cell> {
  candidate_cells(sent).filter(cell => sent.map(each => each.cell).has(cell))
}

spec fn masks_size(sent: [Measurement]) -> Int { 12 + (candidate_cells(sent).size + 7) / 8 }

fn satellites_in(measurements: [Measurement]) -> List<Satellite> {
  claim result == marked_satellites(measurements)

  used = measurements.map(each => each.cell.satellite)
  all_satellites.filter(satellite => used.has(satellite))
}

fn signals_in(measurements: [Measurement]) -> List<Signal> {
  claim result == marked_signals(measurements)

  used = measurements.map(each => each.cell.signal)
  all_signals.filter(signal => used.has(signal))
}

fn combinations(satellites: [Satellite], signals: [Signal]) -> List<Cell> {
  claim result == product(satellites, signals)

  var cells = List<Cell>()
  for satellite in satellites { cells += signals.map(signal => Cell { satellite, signal }) }

  cells
}

proof fn filter_keeps_order<T: Exact>(items: [T], keep: fn(T) -> Bool, before: fn(T, T) -> Bool) {
  require items.strictly_sorted(before)
  claim items.filter(keep).strictly_sorted(before)
}

proof fn narrower_filter<T: Exact>(items: [T], narrow: fn(T) -> Bool, wide: fn(T) -> Bool) {
  require every item in items {
    if narrow(item) { wide(item) }
  }

  claim items.filter(narrow).size <= items.filter(wide).size
}

proof fn product_is_in_order(satellites: [Satellite], signals: [Signal]) {
  require satellites.strictly_sorted((a, b) => a < b), signals.strictly_sorted((a, b) => a < b)
  claim product(satellites, signals).strictly_sorted((a, b) => a.is_before(b))

  if satellites.size > 0 {
    product_is_in_order(satellites[..satellites.size - 1], signals)
  }
}

// The marked cells and the measured ones have the same members, and both are in order.
proof fn masks_give_cells(sent: [Measurement]) {
  require are_in_order(sent)
  claim marked_cells(sent) == sent.map(each => each.cell)

  prove every each in sent {
    all_satellites[Int(each.cell.satellite) - 1] == each.cell.satellite
  }

  prove every each in sent { all_signals[Int(each.cell.signal) - 1] == each.cell.signal }
  prove every each in sent { candidate_cells(sent).has(each.cell) }

  prove every i in 0..all_satellites.size { Int(all_satellites[i]) == i + 1 }
  prove every i in 0..all_signals.size { Int(all_signals[i]) == i + 1 }

  filter_keeps_order(
    all_satellites,
    satellite => sent.map(each => each.cell.satellite).has(satellite),
    (a, b) => a < b,
  )
  filter_keeps_order(
    all_signals,
    signal => sent.map(each => each.cell.signal).has(signal),
    (a, b) => a < b,
  )
  product_is_in_order(marked_satellites(sent), marked_signals(sent))
  same_members_sorted(marked_cells(sent), sent.map(each => each.cell), (a, b) => a.is_before(b))
}

// ## The readings

spec fn bytes_of(reading: Reading) -> List<u8> {
  claim result.size == reading_bytes

  big_endian_bytes(reading.range.units, 5)
    + big_endian_bytes(reading.phase.units + phase_offset, 5)
    + [reading.strength]
}

fn encode_readings(measurements: [Measurement]) -> List<u8> {
  claim result == measurements.flat_map(each => bytes_of(each.reading))
  claim result.size == reading_bytes * measurements.size

  var out = List<u8>()
  for Measurement { reading, .. } in measurements {
    fields.put(edit out, reading.range.units, 5)
    fields.put(edit out, reading.phase.units + phase_offset, 5)
    out.push(reading.strength)
  }

  out
}

fn decode_readings(bytes: [u8], cells: [Cell]) -> List<Measurement> {
  claim every sent: List<Measurement> {
    if cells == sent.map(each => each.cell)
        and bytes == sent.flat_map(each => bytes_of(each.reading)) {
      succeeds and result == sent
    }
  }

  var input = cursor.new(bytes), found = List<Measurement>()
  for at, cell in cells {
    invariant every sent: List<Measurement> {
      if cells == sent.map(each => each.cell)
          and bytes == sent.flat_map(each => bytes_of(each.reading)) {
        found == sent[..at] and input.rest == sent[at..].flat_map(each => bytes_of(each.reading))
      }
    }

    found.push(Measurement { cell, reading: next_reading(edit input) })
  }

  if not input.is_at_end() { fail ExtraBytes {} }
  found
}

fn next_reading(edit input: cursor.Cursor) -> Reading {
  claim every sent: Reading {
    if (old input.rest).starts_with(bytes_of(sent)) {
      succeeds and result == sent and old input.rest == bytes_of(sent) + input.rest
    }
  }

  range = Meters.units(input.be_uint(5))
  phase = Cycles.units(input.be_uint(5) - phase_offset)
  Reading { range, phase, strength: input.u8() }
}
