// Base stations, and how one is told from another.
import crc
import cursor
import ./fields

pub type Station = distinct u16

// Earth-centered, earth-fixed meters, as far as five bytes can hold.
pub type FineMeters = Decimal(4)
pub type Coordinate = FineMeters where -54_975_581.3888 <= it <= 54_975_581.3887
pub data Position { x: Coordinate, y: Coordinate, z: Coordinate }

const nearest_to_center: FineMeters = 6_300_000
const farthest_from_center: FineMeters = 6_400_000

// This isn't a rule of the type, since a saved broadcast may hold any position.
pub fn Position.is_on_earth(self) -> Bool {
  distance_squared = squared(@x) + squared(@y) + squared(@z)
  squared(nearest_to_center) <= distance_squared <= squared(farthest_from_center)
}

fn squared(length: Coordinate) -> i128 { i128(length.units) * i128(length.units) }

// A station at one position. Its number alone isn't enough, since a crew moves its base along the
// road without renumbering it, and the next crew may use the same number. So measurements carry a
// fingerprint of the position too.
pub data Base { station: Station, fingerprint: u32 }

pub data Site { station: Station, position: Position }

pub fn Site.base(self) -> Base {
  claim @is_at(result)

  var bytes = List<u8>()
  put_position(edit bytes, @position)
  Base { station: @station, fingerprint: crc.crc32(0, bytes) }
}

pub spec fn Site.is_at(self, base: Base) -> Bool {
  @station == base.station and fingerprint_of(@position) == base.fingerprint
}

pub spec fn fingerprint_of(position: Position) -> u32 { crc.crc32_of(0, position_bytes(position)) }

// This is added to a coordinate's ten-thousandths, so that the number sent is never negative.
const coordinate_offset = 1 << 39

pub spec fn position_bytes(position: Position) -> List<u8> {
  claim result.size == 15

  coordinate_bytes(position.x) + coordinate_bytes(position.y) + coordinate_bytes(position.z)
}

pub fn put_position(edit out: List<u8>, position: Position) {
  claim out == old out + position_bytes(position)

  fields.put(edit out, position.x.units + coordinate_offset, 5)
  fields.put(edit out, position.y.units + coordinate_offset, 5)
  fields.put(edit out, position.z.units + coordinate_offset, 5)
}

pub fn next_position(edit input: cursor.Cursor) -> Position {
  claim every sent: Position {
    if (old input.rest).starts_with(position_bytes(sent)) {
      succeeds and result == sent and old input.rest == position_bytes(sent) + input.rest
    }
  }

  x = next_coordinate(edit input)
  y = next_coordinate(edit input)
  Position { x, y, z: next_coordinate(edit input) }
}

spec fn coordinate_bytes(coordinate: Coordinate) -> List<u8> {
  big_endian_bytes(coordinate.units + coordinate_offset, 5)
}

fn next_coordinate(edit input: cursor.Cursor) -> Coordinate {
  claim every sent: Coordinate {
    if (old input.rest).starts_with(coordinate_bytes(sent)) {
      succeeds and result == sent and old input.rest == coordinate_bytes(sent) + input.rest
    }
  }

  FineMeters.units(input.be_uint(5) - coordinate_offset)
}

test "a base that's moved by the least amount is another base" {
  here = Site { station: 7, position: Position { x: 1, y: 2, z: 3 } }
  moved = Site { station: 7, position: Position { x: 1, y: 2, z: 3.0001 } }
  expect here.base() != moved.base()
}

test "the Earth's band includes its edges, and not the least bit more" {
  (a, b, c, expected): (Coordinate, Coordinate, Coordinate, Bool) = each(
    (3_780_000, 0, -5_040_000, true),
    (3_780_000, 0, -5_039_999.9999, false),
    (0, -3_840_000, 5_120_000, true),
    (0.0001, -3_840_000, 5_120_000, false),
    (0, 0, 0, false),
    (-54_975_581.3888, -54_975_581.3888, -54_975_581.3888, false),
  )

  (x, y, z) = each((a, b, c), (b, c, a), (c, a, b))
  expect Position { x, y, z }.is_on_earth() == expected
}
