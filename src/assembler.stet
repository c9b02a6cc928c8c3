// Collects the parts of each instant until all have arrived, in any order.
import ./measurement { Measurement }
import ./message { Batch, Instant, Part, Slot }

// An instant with all its parts, by index. Only this module can make one.
pub type Complete { pub readonly batch: Batch, pub readonly parts: List<List<Measurement>> }
  claim @parts.size == @batch.frame_count

pub type Assembler {
  waiting: Map<Slot, List<Measurement>> = Map(),
  pub readonly completed: Set<Instant> = Set(),
  pub readonly heard: ProofOnly<List<Part>> = proof_only([]),
}
  // Nothing is made up, and nothing is forgotten while it's needed.
  claim every slot, measurements in @waiting { @heard.has(Part { slot, measurements }) }
  claim every part in @heard {
    @completed.has(part.slot.batch.instant) or @waiting.has(part.slot)
  }

pub fn Assembler.new() -> Assembler {
  claim result.heard.is_empty() and result.completed.is_empty()

  Assembler {}
}

// Returns the part's instant, if this was the last part that it lacked.
pub fn Assembler.add(edit self, part: Part) -> Complete? {
  spec batch = part.slot.batch
  claim @heard == old @heard + [part]

  // Each frame of a complete instant has arrived, with just these measurements.
  claim if result is some(complete) {
    complete.batch == batch and every index in 0..batch.frame_count {
      @heard.has(Part { slot: Slot { batch, index }, measurements: complete.parts[index] })
    }
  }

  // An instant is complete as soon as all its frames have arrived.
  claim if every index in 0..batch.frame_count {
    any each in @heard { each.slot == Slot { batch, index } }
  } {
    @completed.has(batch.instant)
  }

  // It's returned when it becomes complete, and never again.
  claim if (old @completed).has(batch.instant) { result is none }
  claim every instant: Instant {
    @completed.has(instant)
      == ((old @completed).has(instant) or (instant == batch.instant and result is not none))
  }

  @heard = proof_only(@heard + [part])
  if @completed.has(part.slot.batch.instant) { return none }
  @waiting[part.slot] = part.measurements
  parts = try take_parts(edit @waiting, part.slot.batch)
  @completed.add(part.slot.batch.instant)
  Complete { batch: part.slot.batch, parts }
}

// Removes the batch's parts and returns them, if they're all there.
fn take_parts(
  edit waiting: Map<Slot, List<Measurement>>,
  batch: Batch,
) -> List<List<Measurement>>? {
  claim (result is not none)
    == every index in 0..batch.frame_count { (old waiting).has(Slot { batch, index }) }
  claim if result is some(parts) {
    parts.size == batch.frame_count and have_moved(parts, batch, old waiting, waiting)
  } else {
    identical(waiting, old waiting)
  }

  for index in 0..batch.frame_count {
    if not waiting.has(Slot { batch, index }) { return none }
  }

  var parts = List<List<Measurement>>()
  for index in 0..batch.frame_count {
    invariant parts.size == index and have_moved(parts, batch, old waiting, waiting)

    parts.push(waiting.swap_remove(Slot { batch, index }) else panic("every part is there"))
  }

  parts
}

// Whether the parts are the batch's first ones in `before`, and `after` is all the rest.
spec fn have_moved(
  parts: [List<Measurement>],
  batch: Batch,
  before: Map<Slot, List<Measurement>>,
  after: Map<Slot, List<Measurement>>,
) -> Bool {
  every slot: Slot {
    if slot.batch == batch and slot.index < parts.size {
      before.get(slot) == parts[slot.index] and not after.has(slot)
    } else {
      after.get(slot) == before.get(slot)
    }
  }
}

pub data Incomplete { batch: Batch, frames_heard: Int }

// Returns the instants that still lack a frame. Of several packings of one, it gives that which
// lacks fewest.
pub fn Assembler.incomplete(self) -> List<Incomplete> {
  claim every instant: Instant {
    is_lacking = not @completed.has(instant)
      and any part in @heard { part.slot.batch.instant == instant }
    result.count(each => each.batch.instant == instant) == if is_lacking { 1 } else { 0 }
  }

  var counts = Map<Batch, Int>()
  for slot, _ in @waiting {
    invariant every batch, _ in counts {
      not @completed.has(batch.instant) and any part in @heard { part.slot.batch == batch }
    }

    invariant every other, _ in @waiting {
      _rest.has(other) or @completed.has(other.batch.instant) or counts.has(other.batch)
    }

    if not @completed.has(slot.batch.instant) { counts.increment(slot.batch) }
  }

  var found = counts.map((batch, frames_heard) => Incomplete { batch, frames_heard })
  found.sort_by(each => (each.batch.frame_count - each.frames_heard, each.batch.frame_count))
  prove every each in found { counts.has(each.batch) }
  prove every batch, _ in counts {
    any each in found { each.batch == batch }
  }

  var seen = Set<Instant>(), nearest = List<Incomplete>()
  for at, each in found {
    invariant every instant: Instant {
      seen.has(instant) == (any other in found[..at] { other.batch.instant == instant })
        and nearest.count(other => other.batch.instant == instant)
          == if seen.has(instant) { 1 } else { 0 }
    }

    if seen.add(each.batch.instant) { nearest.push(each) }
  }

  nearest
}
