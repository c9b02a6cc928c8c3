// What one frame says. Numbers have their most significant byte first.
//
//   An announcement: 1 (1 byte), station (2), time (6), x, y and z (5 each)
//   A part:          2 (1 byte), station (2), time (6), the position's fingerprint (4), the
//                    batch's tag (4), its frame count (1), this part's index from 0 (1), a grid
import cursor
import ./fields
import ./grid
import ./measurement { Measurement, are_in_order }
import ./station { Base, Site, Station }
import ./times { Time }

pub const part_header_bytes = 19
const announcement_kind: u8 = 1
const part_kind: u8 = 2

pub type FrameCount = Int where 1 <= it <= 255

// The time at which one base took its measurements.
pub data Instant { base: Base, time: Time }

// The frames that an instant was packed into. The tag differs if the same instant is packed again
// in another way, so that frames of the two packings can't pass for a whole one.
pub data Batch { instant: Instant, tag: u32, frame_count: FrameCount }

pub data Slot { batch: Batch, index: Int } where 0 <= index < batch.frame_count
pub data Part { slot: Slot, measurements: List<Measurement> }
pub data Announcement { site: Site, time: Time }
pub type Message = announcement(Announcement) | part(Part)

// The bytes aren't a message of this format.
pub data Malformed {}

pub fn Message.time(self) -> Time {
  match self {
    :announcement(announcement) => announcement.time
    :part(part) => part.slot.batch.instant.time
  }
}

pub fn Message.sender(self) -> Station {
  match self {
    :announcement(announcement) => announcement.site.station
    :part(part) => part.slot.batch.instant.base.station
  }
}

pub fn encode(message: Message) -> List<u8> {
  claim spells(result, message)
  claim result.size == match message {
    :announcement(_) => 24
    :part(part) => part_header_bytes + grid.size_of(part.measurements)
  }

  var out = List<u8>()
  match message {
    :announcement(announcement) => {
      out.push(announcement_kind)
      put_origin(edit out, Origin { station: announcement.site.station, time: announcement.time })
      station.put_position(edit out, announcement.site.position)
    }
    :part(part) => {
      out.push(part_kind)
      put_slot(edit out, part.slot)
      out += grid.encode(part.measurements)
    }
  }

  out
}

pub fn decode(bytes: [u8]) -> Message fails Malformed {
  claim every sent: Message {
    if is_in_order(sent) and spells(bytes, sent) { succeeds and result == sent }
  }

  kind = bytes.first() else fail Malformed {}
  if kind == announcement_kind {
    :announcement(decode_announcement(bytes[1..]) catch _ { fail Malformed {} })
  } else if kind == part_kind {
    :part(decode_part(bytes[1..]) catch _ { fail Malformed {} })
  } else {
    fail Malformed {}
  }
}

// A message keeps its station, time and position, and each value keeps its satellite and signal.
pub proof fn reads_back(message: Message) {
  require is_in_order(message)
  claim decode(encode(message)) == message
}

pub spec fn is_in_order(message: Message) -> Bool {
  if message is :part(part) { are_in_order(part.measurements) } else { true }
}

// Whether the bytes spell this message.
pub spec fn spells(bytes: [u8], message: Message) -> Bool {
  if bytes.size == 0 { return false }
  match message {
    :announcement(announcement) =>
      bytes[0] == announcement_kind and bytes[1..] == announcement_bytes(announcement)
    :part(part) => bytes[0] == part_kind and spells_part(bytes[1..], part)
  }
}

// ## Announcements

spec fn announcement_bytes(sent: Announcement) -> List<u8> {
  origin_bytes(Origin { station: sent.site.station, time: sent.time })
    + station.position_bytes(sent.site.position)
}

fn decode_announcement(bytes: [u8]) -> Announcement {
  claim every sent: Announcement {
    if bytes == announcement_bytes(sent) { succeeds and result == sent }
  }

  var input = cursor.new(bytes)
  origin = next_origin(edit input)
  position = station.next_position(edit input)
  if not input.is_at_end() { fail Malformed {} }
  Announcement { site: Site { station: origin.station, position }, time: origin.time }
}

// ## Parts

spec fn spells_part(bytes: [u8], sent: Part) -> Bool {
  bytes.starts_with(slot_bytes(sent.slot))
    and grid.spells(bytes[part_header_bytes - 1..], sent.measurements)
}

fn decode_part(bytes: [u8]) -> Part {
  claim every sent: Part {
    if are_in_order(sent.measurements) and spells_part(bytes, sent) { succeeds and result == sent }
  }

  var input = cursor.new(bytes)
  slot = next_slot(edit input)
  Part { slot, measurements: grid.decode(input.rest) }
}

spec fn slot_bytes(slot: Slot) -> List<u8> {
  claim result.size == part_header_bytes - 1

  instant = slot.batch.instant
  origin_bytes(Origin { station: instant.base.station, time: instant.time })
    + big_endian_bytes(Int(instant.base.fingerprint), 4)
    + big_endian_bytes(Int(slot.batch.tag), 4)
    + [u8(slot.batch.frame_count), u8(slot.index)]
}

fn put_slot(edit out: List<u8>, slot: Slot) {
  claim out == old out + slot_bytes(slot)

  instant = slot.batch.instant
  put_origin(edit out, Origin { station: instant.base.station, time: instant.time })
  out.put_be32(instant.base.fingerprint)
  out.put_be32(slot.batch.tag)
  out.extend([u8(slot.batch.frame_count), u8(slot.index)])
}

fn next_slot(edit input: cursor.Cursor) -> Slot {
  claim every sent: Slot {
    if (old input.rest).starts_with(slot_bytes(sent)) {
      succeeds and result == sent and old input.rest == slot_bytes(sent) + input.rest
    }
  }

  origin = next_origin(edit input)
  base = Base { station: origin.station, fingerprint: input.be32() }
  tag = input.be32()
  frame_count = input.u8()
  index = input.u8()
  if index >= frame_count { fail Malformed {} }
  Slot { batch: Batch { instant: Instant { base, time: origin.time }, tag, frame_count }, index }
}

// ## The fields that both begin with

data Origin { station: Station, time: Time }

spec fn origin_bytes(origin: Origin) -> List<u8> {
  big_endian_bytes(Int(origin.station), 2) + big_endian_bytes(origin.time, 6)
}

fn put_origin(edit out: List<u8>, origin: Origin) {
  claim out == old out + origin_bytes(origin)

  out.put_be16(u16(origin.station))
  fields.put(edit out, origin.time, 6)
}

fn next_origin(edit input: cursor.Cursor) -> Origin {
  claim every sent: Origin {
    if (old input.rest).starts_with(origin_bytes(sent)) {
      succeeds and result == sent and old input.rest == origin_bytes(sent) + input.rest
    }
  }

  number = input.be16()
  Origin { station: Station(number), time: Time.of(input.be_uint(6)) else fail Malformed {} }
}
