// Values that several modules' tests use.
import ./fitter
import ./frame
import ./measurement {
  Cell, Cycles, Measurement, MeasurementSet, Meters, Reading, Satellite, Signal,
}
import ./message { Message }
import ./packer { Observation }
import ./settings { Settings }
import ./station { FineMeters, Position, Site, Station }
import ./times { Time }

// Each cell has a reading of its own, so one that lands in another cell is noticed.
pub fn measured(satellite: Int, signal: Int) -> Measurement {
  Measurement {
    cell: Cell { satellite: Satellite(satellite), signal: Signal(signal) },
    reading: Reading {
      range: Meters(satellite * 100 + signal),
      phase: Cycles(-signal * 100 - satellite),
      strength: u8(satellite + signal),
    },
  }
}

// Returns the first `signals` signals of each of the first `satellites` satellites.
pub fn sky(satellites: Int, signals: Int) -> List<Measurement> {
  List.filled_by(satellites * signals, i => measured(i / signals + 1, i % signals + 1))
}

// Sorts generated measurements, and keeps one for each cell.
pub fn in_order(measurements: [Measurement]) -> List<Measurement> {
  var sorted = measurements.sorted_by(each => (each.cell.satellite, each.cell.signal))
  sorted.dedup_by(each => each.cell)
  sorted
}

pub fn site_at(number: u16, x: Int) -> Site {
  Site { station: Station(number), position: Position { x: FineMeters(x), y: 0, z: 0 } }
}

pub fn observed(site: Site, time: Time, items: [Measurement]) -> Observation {
  var measurements = MeasurementSet.new()
  for each in items { expect measurements.add(each) }
  Observation { site, time, measurements }
}

pub fn messages_in(broadcast: [u8]) -> List<Message> {
  frame.scan(broadcast).map(piece => {
    :good(received) = piece else panic("the broadcast is damaged")
    received
  })
}

// Returns the parts that an observation is sent in. A frame of 50 bytes holds one measurement.
pub fn parts_of(observation: Observation, frame_bytes: Int = 50) -> List<message.Part> {
  radio = fitter.Radio { frame_bytes, max_frames: 255 }
  broadcast = packer.pack([observation], Settings { radio, priority: [], announce_every: 1s })
  messages_in(broadcast.bytes)
    .filter_map(received => if received is :part(part) { part } else { none })
}

pub fn announcement_frame(site: Site, time: Int) -> List<u8> {
  frame.encode(:announcement(message.Announcement { site, time }))
}
