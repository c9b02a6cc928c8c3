// The tables in examples/, and where the frames of their broadcast lie.
import ./commands { pack_and_read }

pub const stations_table: [u8] = embed "../../examples/stations.csv"
pub const measurements_table: [u8] = embed "../../examples/measurements.csv"

// Packs the example into "out": an announcement, and then two parts for each second's instant.
pub fn packed_example(options: Str = "") -> List<u8> {
  pack_and_read("--frame-bytes 100 {options}")
}

pub const announcement_bytes = 31

// The later instants have another satellite, so their parts are larger.
pub type EarlySecond = Int where 0 <= it < 4
const part_bytes = [94, 72]

// Where that second's instant begins, if each is sent this many times.
pub fn instant_offset(second: EarlySecond, times_sent: Int = 1) -> Int {
  announcement_bytes + second * times_sent * part_bytes.sum()
}

// Where that instant's last part begins. Any copies come after it.
pub fn last_part_offset(second: EarlySecond, times_sent: Int = 1) -> Int {
  instant_offset(second, times_sent) + part_bytes[0]
}

// The example's table, as decode should print it.
pub fn decoded_example(without: Str = "no row") -> Text {
  lines = (measurements_table.utf8() else panic("it's text")).lines()
  rows = lines[1..].filter(row => not row.contains(without))
  "{lines[0]},base_x,base_y,base_z\n"
    + rows.map(row => "{row},3922604.5521,298873.0164,5003637.2310\n").join("")
}
