// Reads the two CSV tables that a broadcast is packed from.
import csv
import unicode
import ./measurement { Cell, Measurement, MeasurementSet, Phase, Range, Reading, Satellite, Signal }
import ./packer { Observation }
import ./station { Coordinate, FineMeters, Position, Site, Station }
import ./times { Time }

data StationRow { station: Station, x: FineMeters, y: FineMeters, z: FineMeters }
StationRow is csv.Csv

data MeasurementRow {
  time: Text,
  station: Station,
  satellite: Satellite,
  signal: Signal,
  range: Range,
  phase: Phase,
  strength: u8,
}

MeasurementRow is csv.Csv

// The optional columns of the measurements' table.
pub type BaseColumn = base_x | base_y | base_z

pub type Problem =
  | no_rows
  | misspelled(BaseColumn)
  | bad_time(line: Int)
  | off_earth(line: Int)
  | repeated_station(line: Int)
  | unknown_station(line: Int)
  | other_position(line: Int)
  | repeated_cell(line: Int)

pub Problem is Shown {
  fn text(self) -> LogLine {
    match self {
      :no_rows => "the table has no rows"
      :misspelled(column) =>
        "a header is nearly {column.name}, so spell it just that way, with no capitals or spaces"
      :bad_time(line) => "line {line}: the time must look like 2027-01-07T08:00:00Z, and be a whole millisecond from 1970 on, outside a leap second"
      :off_earth(line) => "line {line}: this position isn't 6,300 to 6,400 km from the Earth's center, so give x, y and z in Earth-centered meters"
      :repeated_station(line) => "line {line}: this station already has a position"
      :unknown_station(line) => "line {line}: this station isn't in the table of stations"
      :other_position(line) => "line {line}: base_x, base_y or base_z differs from this station's position in the table of stations, so pack each setup separately, or remove those columns if the position is being corrected on purpose"
      :repeated_cell(line) =>
        "line {line}: this instant already has a value for this satellite and signal"
    }
  }
}

pub fn read_stations(text: Str) -> Map<Station, Position> {
  claim if succeeds {
    every _, position in result { position.is_on_earth() }
  }

  var rows = csv.named_reader(text, ','), positions = Map<Station, Position>()
  while rows.next() {
    row = rows.decode<StationRow>()
    position = row.position_on_earth() else fail Problem.off_earth(rows.line)
    if positions.has(row.station) { fail Problem.repeated_station(rows.line) }
    positions[row.station] = position
  }

  if positions.is_empty() { fail Problem.no_rows }
  positions
}

// A number that's too large for a frame, as millimeters would be, is far off the Earth too.
fn StationRow.position_on_earth(self) -> Position? {
  position = Position {
    x: try Coordinate.of(@x),
    y: try Coordinate.of(@y),
    z: try Coordinate.of(@z),
  }

  if position.is_on_earth() { position } else { none }
}

// The rows may be in any order. The result is sorted by time, and then by station.
pub fn read_observations(text: Str, positions: Map<Station, Position>) -> List<Observation> {
  claim if succeeds {
    packer.are_unambiguous(result)
      and every each in result { positions.get(each.site.station) == each.site.position }
  }

  // No row contradicts the position that it's sent under.
  claim if succeeds {
    every csv.Reader.decode<MeasurementRow>(reader, _) returned row {
      positions.get(row.station) is some(position)
        and is_blank_or_equal(reader.get("base_x"), position.x)
        and is_blank_or_equal(reader.get("base_y"), position.y)
        and is_blank_or_equal(reader.get("base_z"), position.z)
    }
  }

  // An instant that was sent after a later one would count as late, even on a perfect link.
  claim if succeeds {
    every at in 1..result.size { result[at - 1].time <= result[at].time }
  }

  var rows = csv.named_reader(text, ','), by_instant = Map<(Time, Station), Observation>()
  refuse_misspellings(rows.names)
  while rows.next() {
    invariant every key, each in by_instant {
      key == (each.time, each.site.station)
        and positions.get(each.site.station) == each.site.position
    }

    row = rows.decode<MeasurementRow>()
    time = times.parse(row.time) else fail Problem.bad_time(rows.line)
    position = positions.get(row.station) else fail Problem.unknown_station(rows.line)
    if not agrees_with(rows, position) { fail Problem.other_position(rows.line) }

    site = Site { station: row.station, position }
    edit observation = by_instant.get_or_insert((time, row.station), Observation {
      site,
      time,
      measurements: MeasurementSet.new(),
    })

    if not observation.measurements.add(row.measurement()) { fail Problem.repeated_cell(rows.line) }
  }

  if by_instant.is_empty() { fail Problem.no_rows }
  var observations = List<Observation>()
  for (_, observation) in take by_instant.into_list() { observations.push(observation) }
  prove packer.are_unambiguous(observations)
  observations.sort_by(each => (each.time, each.site.station))
  observations
}

// A column that's nearly one of the base's would be ignored, and so would go unchecked.
fn refuse_misspellings(headers: [Text]) {
  for header in headers {
    column = BaseColumn.from_name(unicode.trim(header).lower_ascii()) else continue
    if header != column.name { fail Problem.misspelled(column) }
  }
}

// The fields are read as text, so that one which isn't a coordinate gets the same refusal.
fn agrees_with(row: csv.Reader, position: Position) -> Bool {
  is_blank_or_equal(row.get("base_x"), position.x)
    and is_blank_or_equal(row.get("base_y"), position.y)
    and is_blank_or_equal(row.get("base_z"), position.z)
}

// What isn't a number to four places can't equal a coordinate.
fn is_blank_or_equal(field: Str?, coordinate: Coordinate) -> Bool {
  text = field else return true
  text.is_blank() or FineMeters.read(text.trim()) == coordinate
}

fn MeasurementRow.measurement(self) -> Measurement {
  Measurement {
    cell: Cell { satellite: @satellite, signal: @signal },
    reading: Reading { range: @range, phase: @phase, strength: @strength },
  }
}
