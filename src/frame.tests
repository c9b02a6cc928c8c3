import codec
import ./message { Announcement }
import ./station { Coordinate, Position, Site }
import ./times { Time }

fn announced_at(time: Time, z: Coordinate = 0) -> Message {
  :announcement(Announcement {
    site: Site { station: 7, position: Position { x: 0, y: 0, z } },
    time,
  })
}

fn pieces(broadcast: [u8]) -> List<Piece> { scan(broadcast).list() }

fn expect_skipped(junk: List<u8>) {
  (first, last) = (announced_at(1), announced_at(3))
  damage = Damage { offset: 31, size: junk.size }
  expect pieces(encode(first) + junk + encode(last))
    == [:good(first), :damaged(damage), :good(last)]
  expect pieces(encode(first) + junk) == [:good(first), :damaged(damage)]
  expect pieces(junk + encode(last)) == [:damaged(Damage { ..damage, offset: 0 }), :good(last)]
}

test "the format, with a checksum from zlib" {
  expect codec.hex(wrap("hi")) == "b700026869fe0bcf24"
}

test "a frame may have 1,024 bytes, and no more" {
  expect unwrap(wrap(List.filled(1017, u8(0))))?.size == 1017

  var bytes = concat([[0xb7, 0x03, 0xfa], List.filled(1018, u8(0))])
  bytes.put_be32(crc.crc32(0, bytes))
  expect unwrap(bytes) is none
}

test "any flipped bit costs just its own frame" {
  for bit in 0..31 * 8 {
    var bytes = encode(announced_at(2))
    bytes[bit / 8] ^= u8(1) << (bit % 8)
    expect_skipped(bytes)
  }
}

test "a frame that's cut short costs just itself" {
  for size in 1..31 { expect_skipped(copy encode(announced_at(2))[..size]) }
}

test "noise is skipped" (first: u8, rest: List<u8>) { expect_skipped([first] + rest) }

test "a good checksum doesn't excuse a malformed message" { expect_skipped(wrap("hi")) }

test "a frame isn't lost when its first byte completes the one before" {
  var time: Time = 0
  while encode(announced_at(time)).last() != sync { time += 1 }
  (first, second) = (announced_at(time), announced_at(time + 1))
  expect pieces(concat([encode(first)[..30], encode(second)])) == [:good(first), :good(second)]
}

test "a checksum that looks like the start of a frame doesn't cost the next one" {
  (first, second) = (announced_at(1, 93_741.3272), announced_at(2, 317_157.3253))
  broadcast = encode(first) + encode(second)
  expect decode(broadcast[27..]) is not none
  expect pieces(broadcast) == [:good(first), :good(second)]
}

test "an empty broadcast has nothing in it" { expect pieces([]).is_empty() }
