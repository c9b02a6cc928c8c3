// Radio frames. A broadcast is a series of them, with nothing in between.
//
//   1 byte    0xb7
//   2 bytes   the size of the message
//   n bytes   the message
//   4 bytes   the CRC-32 of all the above
import crc
import ./message { Message }

pub const max_bytes = 1024
const sync: u8 = 0xb7
const head_bytes = 3
const checksum_bytes = 4
pub const overhead_bytes = head_bytes + checksum_bytes

pub fn encode(sent: Message) -> List<u8> {
  // Readings that were out of order would be decoded into each other's cells.
  proved require message.is_in_order(sent)
  claim result.size == overhead_bytes + message.encode(sent).size

  wrap(message.encode(sent))
}

// A run of bytes that belong to no good frame.
pub data Damage { offset: Size, size: Size }
pub type Piece = good(Message) | damaged(Damage)

// Gives a broadcast's messages and the damage between them, in order.
pub type Scanner { broadcast: [u8], at: Size }

pub fn scan(broadcast: [u8]) -> Scanner { Scanner { broadcast, at: 0 } }

pub Scanner is Iterator {
  fn next(edit self) -> Piece? {
    if @at >= @broadcast.size { return none }
    if frame_from(@broadcast, @at) is some(found) {
      @at += found.size
      return :good(found.message)
    }

    // A damaged frame's size can't be trusted, so the next frame may start at any byte.
    offset = @at
    while @at < @broadcast.size and decode(@broadcast[@at..]) is none { @at += 1 }

    :damaged(Damage { offset, size: @at - offset })
  }
}

// Returns the good frame that goes on from `at`, with the size of what's left of it there.
fn frame_from(broadcast: [u8], at: Size) -> Found? {
  // A frame that lost its last byte still passes if that equals the next frame's first byte, so
  // the next may start inside its checksum. That's tried last, as a checksum can also just happen
  // to look like the start of a frame.
  for overlap in 0..min(checksum_bytes, at) + 1 {
    if decode(broadcast[at - overlap..]) is some(found) {
      return Found { message: found.message, size: found.size - overlap }
    }
  }

  none
}

// A frame reads back as the message that was sent, whatever follows it.
pub proof fn reads_back(sent: Message, broadcast: List<u8>) {
  require message.is_in_order(sent)
  claim if encode(sent) returns bytes {
    if broadcast.starts_with(bytes) {
      decode(broadcast) is some(found) and found.message == sent and found.size == bytes.size
    }
  }
}

data Found { message: Message, size: Size }

// Returns the frame that the bytes start with, if it's a good one.
fn decode(bytes: [u8]) -> Found? {
  payload = try unwrap(bytes)
  heard = message.decode(payload) catch _ { return none }
  Found { message: heard, size: overhead_bytes + payload.size }
}

spec fn wrapped(payload: [u8]) -> List<u8> {
  checked = [sync] + big_endian_bytes(payload.size, 2) + payload
  checked + big_endian_bytes(Int(crc.crc32_of(0, checked)), 4)
}

fn wrap(payload: [u8]) -> List<u8> {
  require payload.size <= max_bytes - overhead_bytes
  claim result == wrapped(payload)

  var out: List<u8> = [sync]
  out.put_be16(u16(payload.size))
  out.extend(payload)
  out.put_be32(crc.crc32(0, out))
  out
}

fn unwrap(bytes: [u8]) -> [u8]? {
  claim every payload: List<u8> {
    if payload.size <= max_bytes - overhead_bytes and bytes.starts_with(wrapped(payload)) {
      result is some(found) and found == payload
    }
  }

  if bytes.first() != sync { return none }
  end = head_bytes + Int(try bytes.be16(1))
  if end + checksum_bytes > max_bytes { return none }
  checksum = try bytes.be32(end)
  if checksum != crc.crc32(0, bytes[..end]) { return none }
  bytes[head_bytes..end]
}
