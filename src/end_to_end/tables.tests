// The text of the tables that the end-to-end tests write and expect.
import server/scenarios { write_file }

// ## Inputs

pub const two_stations =
  "station,x,y,z\n17,3922604.5521,298873.0164,5003637.2310\n18,3923000,299000,5003300\n"

// Where station 17 is, in that table and in the example.
pub const morning_position = "3922604.5521,298873.0164,5003637.2310"

// The header of a table of measurements, without the optional columns.
pub const required_columns = "time,station,satellite,signal,range,phase,strength"

// Replaces the files "in" and "stations".
pub fn write_tables(rows: [Text], stations: Str = two_stations) {
  write_file("stations", stations)
  write_file("in", "{required_columns}\n{rows.join("\n")}")
}

// A time in the first second of 1970.
pub fn stamp(ms: Int) -> Text { "1970-01-01T00:00:00.{ms.zero_pad(3)}Z" }

// A row's seven required fields, at a time of day on 2027-01-07.
pub fn measured_at(time: Str, number: Int) -> Text {
  "2027-01-07T{time}.000Z,{number},3,1,21034567.733,110537399.386,48"
}

// Returns an instant's rows, for cells that are a satellite, a signal and a strength.
pub fn instant_rows(seconds: Str, number: Int, cells: [(Int, Int, Int)]) -> List<Text> {
  cells.map(((satellite, signal, strength)) => {
    digits = "{satellite.zero_pad(2)}.{signal.zero_pad(3)}"
    "2027-01-07T08:00:{seconds}Z,{number},{satellite},{signal},210000{digits},1100000{digits},{strength}"
  })
}

pub fn every_pair(satellites: [Int], signals: [Int]) -> List<(Int, Int, Int)> {
  satellites.flat_map(satellite => signals.map(signal => (satellite, signal, 45)))
}

// ## Outputs

pub const gaps_header = "from,to,seconds,incomplete,no_position,late\n"

pub const plan_header =
  "time,station,frames,frames_needed,dropped_signals,held_signals,dropped_satellites\n"

// Each row begins with its seconds after 08:00.
pub fn planned(rows: [Str]) -> Text {
  plan_header + rows.map(row => "2027-01-07T08:00:{row}\n").join("")
}
