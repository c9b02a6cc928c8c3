// Radio frames. A broadcast is a series of them, with nothing in between.
//
//   1 byte    0xb7
//   2 bytes   the size of the message
//   n bytes   the message
//   4 bytes   the CRC-32 of all the above
part proofs/frame

import crc
import ./message { Message }

pub const max_bytes = 1024
const sync: u8 = 0xb7
const head_bytes = 3
const checksum_bytes = 4
pub const overhead_bytes = head_bytes + checksum_bytes

pub fn encode(sent: Message) -> List<u8> {
  // Readings that were out of order would be decoded into each other's cells.
  proved require message.is_in_order(sent)
  claim spells(result, sent)
  claim result.size == overhead_bytes + message.encode(sent).size

  wrap(message.encode(sent))
}

// Whether the bytes are just one frame, with this message.
pub spec fn spells(bytes: [u8], sent: Message) -> Bool {
  opaque
  if not (overhead_bytes <= bytes.size <= max_bytes) { return false }
  payload = bytes[head_bytes..bytes.size - checksum_bytes]
  bytes == wrapped(payload) and message.is_in_order(sent) and message.spells(payload, sent)
}

// Whether the bytes are the frames of these messages, end to end.
pub spec fn spells_all(bytes: [u8], sent: [Message]) -> Bool {
  decreases sent.size
  claim if result { sent.size <= bytes.size }

  if sent.is_empty() { return bytes.is_empty() }
  if bytes.size < head_bytes { return false }
  end = overhead_bytes + big_endian(bytes[1..head_bytes])
  end <= bytes.size and spells(bytes[..end], sent[0]) and spells_all(bytes[end..], sent[1..])
}

// A run of bytes that belong to no good frame.
pub data Damage { offset: Size, size: Size }
pub type Piece = good(Message) | damaged(Damage)

// Gives a broadcast's messages and the damage between them, in order.
pub type Scanner { broadcast: [u8], at: Size }

pub fn scan(broadcast: [u8]) -> Scanner {
  claim result.remaining() == pieces_in(broadcast)

  Scanner { broadcast, at: 0 }
}

pub spec fn Scanner.remaining(self) -> List<Piece> { pieces_from(@broadcast, @at) }

pub Scanner is Iterator {
  fn next(edit self) -> Piece? {
    claim if result is some(piece) {
      (old self).remaining() == [piece] + @remaining()
    } else {
      (old self).remaining().is_empty()
    }

    step = try step_from(@broadcast, @at)
    @at = step.end
    step.piece
  }
}

pub spec fn pieces_in(broadcast: [u8]) -> List<Piece> { pieces_from(broadcast, 0) }

pub spec fn messages_in(broadcast: [u8]) -> List<Message> { messages_among(pieces_in(broadcast)) }

pub spec fn messages_among(pieces: [Piece]) -> List<Message> {
  pieces.flat_map(piece => if piece is :good(received) { [received] } else { [] })
}

pub spec fn damage_among(pieces: [Piece]) -> List<Damage> {
  pieces.flat_map(piece => if piece is :damaged(run) { [run] } else { [] })
}

spec fn pieces_from(broadcast: [u8], at: Size) -> List<Piece> {
  decreases max(broadcast.size - at, 0)

  step = step_from(broadcast, at) else return []
  [step.piece] + pieces_from(broadcast, step.end)
}

data Step { piece: Piece, end: Size }

// Returns the piece that follows the first `at` bytes, and where it ends.
fn step_from(broadcast: [u8], at: Size) -> Step? {
  claim never panics
  claim terminates
  claim (result is none) == (at >= broadcast.size)
  claim if result is some(step) { at < step.end <= broadcast.size }
  claim if result is some(step) {
    match step.piece {
      :good(received) => any start in 0..at + 1 {
        frame_at(broadcast, start) is some(found)
          and found.message == received
          and step.end == start + found.size
      }
      :damaged(run) => run.offset == at
        and run.size == step.end - at
        and every start in at..step.end { frame_at(broadcast, start) is none }
    }
  }

  claim if frame_at(broadcast, at) is some(found) {
    result is some(step) and step.piece == :good(found.message) and step.end == at + found.size
  }

  if at >= broadcast.size { return none }

  // A frame that lost its last byte still passes if that equals the next frame's first byte, so
  // the next may start inside its checksum. That's tried last, as a checksum can also just happen
  // to look like the start of a frame.
  for start in reverse max(at - checksum_bytes, 0)..at + 1 {
    if frame_at(broadcast, start) is some(found) {
      return Step { piece: :good(found.message), end: start + found.size }
    }
  }

  // A damaged frame's size can't be trusted, so the next frame may start at any byte.
  var end = at + 1
  while end < broadcast.size and frame_at(broadcast, end) is none { end += 1 }

  Step { piece: :damaged(Damage { offset: at, size: end - at }), end }
}

fn frame_at(broadcast: [u8], start: Size) -> Found? {
  claim if result is some(found) {
    found.size >= overhead_bytes and start + found.size <= broadcast.size
  }

  decode(try broadcast.slice(start, broadcast.size))
}

// A frame reads back as the message that was sent, whatever follows it.
pub proof fn reads_back(sent: Message, broadcast: List<u8>) {
  require message.is_in_order(sent)
  claim if encode(sent) returns bytes {
    if broadcast.starts_with(bytes) {
      decode(broadcast) is some(found) and found.message == sent and found.size == bytes.size
    }
  }
}

data Found { message: Message, size: Size }

// Returns the frame that the bytes start with, if it's a good one.
fn decode(bytes: [u8]) -> Found? {
  payload = try unwrap(bytes)
  received = message.decode(payload) catch _ { return none }
  Found { message: received, size: overhead_bytes + payload.size }
}

pub spec fn wrapped(payload: [u8]) -> List<u8> {
  checked = [sync] + big_endian_bytes(payload.size, 2) + payload
  checked + big_endian_bytes(Int(crc.crc32_of(0, checked)), 4)
}

fn wrap(payload: [u8]) -> List<u8> {
  require payload.size <= max_bytes - overhead_bytes
  claim result == wrapped(payload)

  var out: List<u8> = [sync]
  out.put_be16(u16(payload.size))
  out.extend(payload)
  out.put_be32(crc.crc32(0, out))
  out
}

fn unwrap(bytes: [u8]) -> [u8]? {
  // Nothing is accepted unless its first byte, its size and its checksum are all right.
  claim if result is some(payload) {
    payload.size <= max_bytes - overhead_bytes and bytes.starts_with(wrapped(payload))
  }

  claim every payload: List<u8> {
    if payload.size <= max_bytes - overhead_bytes and bytes.starts_with(wrapped(payload)) {
      result is some(found) and found == payload
    }
  }

  if bytes.first() != sync { return none }
  end = head_bytes + Int(try bytes.be16(1))
  if end + checksum_bytes > max_bytes { return none }
  checksum = try bytes.be32(end)
  if checksum != crc.crc32(0, bytes[..end]) { return none }
  bytes[head_bytes..end]
}
