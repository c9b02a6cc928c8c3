// What a base station measures. Each range is what its field in a frame can hold.

pub const satellite_count = 64
pub const signal_count = 32

pub type Satellite = distinct Int where 1 <= Int(it) <= satellite_count, "must be 1 to 64"
pub type Signal = distinct Int where 1 <= Int(it) <= signal_count, "must be 1 to 32"
pub type SatelliteCount = Int where 1 <= it <= satellite_count

pub type Meters = Decimal(3)
pub type Cycles = Decimal(3)
pub type Range = Meters where 0 <= it <= 1_099_511_627.775
pub type Phase = Cycles where -549_755_813.888 <= it <= 549_755_813.887

// One signal of one satellite.
pub data Cell { satellite: Satellite, signal: Signal }

// A pseudorange, a carrier phase, and the signal's strength in dB-Hz.
pub data Reading { range: Range, phase: Phase, strength: u8 }

pub data Measurement { cell: Cell, reading: Reading }

// Cells are sent by satellite, and then by signal.
pub fn Cell.is_before(self, other: Cell) -> Bool {
  @satellite < other.satellite or (@satellite == other.satellite and @signal < other.signal)
}

// Whether the measurements are in the order of sending, with no cell twice.
pub spec fn are_in_order(measurements: [Measurement]) -> Bool {
  every j in 0..measurements.size {
    every i in 0..j { measurements[i].cell.is_before(measurements[j].cell) }
  }
}

pub spec fn share_a_signal(measurements: [Measurement]) -> Bool {
  every a in measurements {
    every b in measurements { a.cell.signal == b.cell.signal }
  }
}

// One instant's measurements.
pub type MeasurementSet { pub readonly items: List<Measurement> = [] }
  claim are_in_order(@items)

pub fn MeasurementSet.new() -> MeasurementSet { MeasurementSet {} }

// Returns false if the cell has a reading already.
pub fn MeasurementSet.add(edit self, added: Measurement) -> Bool {
  claim result == every each in old @items { each.cell != added.cell }
  claim if result { is_permutation(@items, old @items + [added]) } else { @items == old @items }

  var at = @items.size
  while at > 0 and added.cell.is_before(@items[at - 1].cell) { at -= 1 }

  if at > 0 and @items[at - 1].cell == added.cell { return false }
  @items.insert(at, added)
  true
}
