// What a scan of a whole broadcast finds.
part of frame

// A message is only ever taken from a frame whose size and checksum are right.
pub proof fn uses_only_checked_frames(broadcast: [u8], received: Message) {
  require pieces_in(broadcast).has(:good(received))
  claim any start in 0..broadcast.size {
    unwrap(broadcast[start..]) is some(payload)
      and broadcast[start..].starts_with(wrapped(payload))
      and message.decode(payload) returns found
      and found == received
  }

  comes_from_a_frame(broadcast, 0, received)
}

// Each byte that's in no good frame is reported.
pub proof fn reports_damage(broadcast: [u8], byte: Size) {
  require byte < broadcast.size, not is_inside_a_frame(broadcast, byte)
  require frame_at(broadcast, byte) is none
  claim is_reported(pieces_in(broadcast), byte)

  reports_damage_from(broadcast, 0, byte)
}

// An intact frame is found whatever surrounds it, unless it starts inside another good frame.
pub proof fn finds_intact_frame(broadcast: [u8], start: Size, end: Size, sent: Message) {
  require start <= end <= broadcast.size, spells(broadcast[start..end], sent)
  require not is_inside_a_frame(broadcast, start)
  claim pieces_in(broadcast).has(:good(sent))

  // The frame is good, and the scan can't step over its start.
  intact_frame_decodes(broadcast, start, end, sent)
  finds_frame_from(broadcast, 0, start, sent)
}

// An undamaged broadcast gives just the messages that were sent, in order.
pub proof fn scans_back(broadcast: [u8], sent: [Message]) {
  require spells_all(broadcast, sent)
  claim messages_in(broadcast) == sent
  claim damage_among(pieces_in(broadcast)).is_empty()

  scans_back_from(broadcast, 0, sent)
}

pub proof fn spells_one_more(bytes: [u8], sent: [Message], added: [u8], next: Message) {
  require spells_all(bytes, sent), spells(added, next)
  decreases sent.size
  claim spells_all(bytes + added, sent + [next])

  if not sent.is_empty() {
    end = overhead_bytes + big_endian(bytes[1..head_bytes])
    spells_one_more(bytes[end..], sent[1..], added, next)
  }
}

// Whether a good frame starts before this byte, and includes it.
spec fn is_inside_a_frame(broadcast: [u8], byte: Size) -> Bool {
  any start in 0..byte {
    frame_at(broadcast, start) is some(found) and byte < start + found.size
  }
}

spec fn is_reported(pieces: [Piece], byte: Int) -> Bool {
  any piece in pieces {
    piece is :damaged(run) and run.offset <= byte < run.offset + run.size
  }
}

proof fn intact_frame_decodes(broadcast: [u8], start: Size, end: Size, sent: Message) {
  require start <= end <= broadcast.size, spells(broadcast[start..end], sent)
  claim frame_at(broadcast, start) is some(found)
    and found.message == sent
    and found.size == end - start
}

proof fn comes_from_a_frame(broadcast: [u8], at: Size, received: Message) {
  require pieces_from(broadcast, at).has(:good(received))
  decreases max(broadcast.size - at, 0)
  claim any start in 0..broadcast.size {
    frame_at(broadcast, start) is some(found) and found.message == received
  }

  if step_from(broadcast, at) is some(step) and step.piece != :good(received) {
    comes_from_a_frame(broadcast, step.end, received)
  }
}

proof fn reports_damage_from(broadcast: [u8], at: Size, byte: Size) {
  require at <= byte < broadcast.size, not is_inside_a_frame(broadcast, byte)
  require frame_at(broadcast, byte) is none
  decreases byte - at
  claim is_reported(pieces_from(broadcast, at), byte)

  if step_from(broadcast, at) is some(step) and step.end <= byte {
    reports_damage_from(broadcast, step.end, byte)
  }
}

proof fn finds_frame_from(broadcast: [u8], at: Size, start: Size, sent: Message) {
  require at <= start, not is_inside_a_frame(broadcast, start)
  require frame_at(broadcast, start) is some(found) and found.message == sent
  decreases start - at
  claim pieces_from(broadcast, at).has(:good(sent))

  if step_from(broadcast, at) is some(step) and at < start {
    finds_frame_from(broadcast, step.end, start, sent)
  }
}

proof fn scans_back_from(broadcast: [u8], at: Size, sent: [Message]) {
  require at <= broadcast.size, spells_all(broadcast[at..], sent)
  decreases sent.size
  claim messages_among(pieces_from(broadcast, at)) == sent
  claim damage_among(pieces_from(broadcast, at)).is_empty()

  if not sent.is_empty() {
    size = overhead_bytes + big_endian(broadcast[at..][1..head_bytes])
    intact_frame_decodes(broadcast, at, at + size, sent[0])
    scans_back_from(broadcast, at + size, sent[1..])
  }
}
