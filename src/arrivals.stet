// What the paver is owed, given the messages that have arrived. These are the words of the claims,
// and none of it runs.
import ./measurement { Measurement }
import ./message { Batch, Instant, Message, Part, Slot }
import ./station { Base, Site, Station }
import ./times { Time }

pub spec fn is_usable(heard: [Message], instant: Instant) -> Bool {
  has_all_frames(heard, instant) and knows_position(heard, instant.base)
}

// Whether every frame of some one packing of the instant has arrived.
pub spec fn has_all_frames(heard: [Message], instant: Instant) -> Bool {
  opaque
  any batch: Batch { batch.instant == instant and is_whole(heard, batch) }
}

pub spec fn has_any_frame(heard: [Message], instant: Instant) -> Bool {
  any each in heard { each is :part(part) and part.slot.batch.instant == instant }
}

// Whether two bases both sent a frame of an instant under this number, for this time.
pub spec fn clash_at(heard: [Message], sender: Station, time: Time) -> Bool {
  any one: Instant {
    any other: Instant {
      has_any_frame(heard, one)
        and has_any_frame(heard, other)
        and one.time == other.time == time
        and one.base.station == other.base.station == sender
        and one.base.fingerprint != other.base.fingerprint
    }
  }
}

pub spec fn has_clash(heard: [Message]) -> Bool {
  opaque
  any sender: Station {
    any time: Time { clash_at(heard, sender, time) }
  }
}

pub spec fn is_whole(heard: [Message], batch: Batch) -> Bool {
  every index in 0..batch.frame_count {
    any each in heard { each is :part(part) and part.slot == Slot { batch, index } }
  }
}

// Whether there's a part for each of the batch's frames, and each arrived as that frame.
pub spec fn have_arrived(heard: [Message], batch: Batch, parts: [List<Measurement>]) -> Bool {
  parts.size == batch.frame_count and every index, measurements in parts {
    heard.has(:part(Part { slot: Slot { batch, index }, measurements }))
  }
}

pub spec fn knows_position(heard: [Message], base: Base) -> Bool {
  any each in heard {
    each is :announcement(announcement) and announcement.site.is_at(base)
  }
}

pub spec fn was_announced(heard: [Message], site: Site) -> Bool {
  any each in heard {
    each is :announcement(announcement) and announcement.site == site
  }
}

// A saved broadcast has no arrival times, so the clock is the latest time that a frame has carried.
pub spec fn clock_after(heard: [Message]) -> Time {
  claim every each in heard { each.time() <= result }
  claim heard.is_empty() or any each in heard { each.time() == result }

  last = heard.last() else return 0
  max(clock_after(heard[..heard.size - 1]), last.time())
}

// The clock's time at the message that first made the instant usable.
pub spec fn release_time(heard: [Message], instant: Instant) -> Time? {
  if heard.is_empty() or not is_usable(heard, instant) { return none }
  release_time(heard[..heard.size - 1], instant) else clock_after(heard)
}

// Whether the messages that had arrived by `now` made the instant usable.
pub spec fn is_usable_at(heard: [Message], instant: Instant, now: Int) -> Bool {
  opaque
  any count in 0..heard.size + 1 {
    clock_after(heard[..count]) <= now and is_usable(heard[..count], instant)
  }
}

pub proof fn only_a_part_completes(heard: [Message], next: Message, instant: Instant) {
  claim has_all_frames(heard + [next], instant)
    == (has_all_frames(heard, instant)
      or (next is :part(part)
        and part.slot.batch.instant == instant
        and is_whole(heard + [next], part.slot.batch)))
}

pub proof fn release_time_is_set_once(heard: [Message], next: Message, instant: Instant) {
  claim (release_time(heard, instant) is not none) == is_usable(heard, instant)
  claim if is_usable(heard, instant) {
    is_usable(heard + [next], instant)
      and release_time(heard + [next], instant) == release_time(heard, instant)
  } else if is_usable(heard + [next], instant) {
    release_time(heard + [next], instant) == clock_after(heard + [next])
  }

  only_a_part_completes(heard, next, instant)
}

pub proof fn whole_has_a_frame(heard: [Message], instant: Instant) {
  claim if has_all_frames(heard, instant) { has_any_frame(heard, instant) }
}

pub proof fn release_time_lasts(earlier: [Message], heard: [Message], instant: Instant) {
  require earlier.is_prefix_of(heard), release_time(earlier, instant) is not none
  decreases heard.size
  claim release_time(heard, instant) == release_time(earlier, instant)

  if earlier.size < heard.size {
    last = heard.size - 1
    release_time_lasts(earlier, heard[..last], instant)
    release_time_is_set_once(heard[..last], heard[last], instant)
  }
}

pub proof fn is_usable_from_release(heard: [Message], instant: Instant, now: Int) {
  decreases heard.size
  claim is_usable_at(heard, instant, now)
    == (release_time(heard, instant) is some(at) and at <= now)
  claim if release_time(heard, instant) is some(at) { instant.time <= at <= clock_after(heard) }

  if heard.size > 0 {
    last = heard.size - 1
    is_usable_from_release(heard[..last], instant, now)
  }
}

// Hearing some messages again changes no instant's time of release, whatever follows them.
pub proof fn repeats_change_nothing(
  earlier: [Message],
  repeats: [Message],
  later: [Message],
  instant: Instant,
) {
  require every each in repeats { earlier.has(each) }
  decreases repeats.size + later.size
  claim release_time(earlier + repeats + later, instant) == release_time(earlier + later, instant)

  order_is_ignored(earlier + repeats + later, earlier + later, instant)
  if not later.is_empty() {
    repeats_change_nothing(earlier, repeats, later[..later.size - 1], instant)
  } else if not repeats.is_empty() {
    repeats_change_nothing(earlier, repeats[..repeats.size - 1], [], instant)
  }
}

pub proof fn order_is_ignored(one: [Message], other: [Message], instant: Instant) {
  require every each: Message { one.has(each) == other.has(each) }
  claim has_all_frames(one, instant) == has_all_frames(other, instant)
  claim is_usable(one, instant) == is_usable(other, instant)
  claim clock_after(one) == clock_after(other)
}
