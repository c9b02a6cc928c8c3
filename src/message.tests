import codec
import ./samples { in_order, sky }
import ./station { Position }

fn an_announcement() -> Message {
  site = Site { station: 258, position: Position { x: 0, y: 0.0001, z: -0.0001 } }
  :announcement(Announcement { site, time: 1000 })
}

fn a_part() -> Message {
  instant = Instant { base: Base { station: 258, fingerprint: 0xaabb_ccdd }, time: 1000 }
  slot = Slot { batch: Batch { instant, tag: 0x1122_3344, frame_count: 3 }, index: 2 }
  :part(Part { slot, measurements: sky(2, 2) })
}

test "the format, worked by hand" {
  expect codec.hex(encode(an_announcement()))
    == "01 0102 0000000003e8 8000000000 8000000001 7fffffffff".replace(" ", "")
  expect codec.hex(encode(a_part())[..19])
    == "02 0102 0000000003e8 aabbccdd 11223344 03 02".replace(" ", "")
}

test "any announcement reads back" (announcement: Announcement) {
  expect decode(encode(:announcement(announcement))) == :announcement(announcement)
}

test "any part reads back" (slot: Slot, measurements: List<Measurement>) {
  sent: Message = :part(Part { slot, measurements: in_order(measurements) })
  expect decode(encode(sent)) == sent
}

test "a message of the wrong size is refused" {
  bytes = encode(each(an_announcement(), a_part()))
  for size in 0..bytes.size { expect decode(bytes[..size]) fails Malformed {} }
  expect decode(bytes + [0]) fails Malformed {}
}

test "an impossible kind, time, frame count or index is refused" {
  (at, value) = each((0, 3), (3, 255), (17, 0), (18, 3))
  var bytes = encode(a_part())
  bytes[at] = u8(value)
  expect decode(bytes) fails Malformed {}
}
