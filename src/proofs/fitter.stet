// Why filling each frame in turn takes the fewest frames, and which measurements fit.
part of fitter

// How many measurements the first frames of a cut carry.
spec fn sent_after(frames: Size, cut: [List<Measurement>]) -> Int {
  cut[..min(frames, cut.size)].flat_map(part => part).size
}

// A frame of another cut that overtook ours would hold all of ours and one more, so it wouldn't
// fit.
proof fn filling_stays_ahead(
  measurements: [Measurement],
  cut: [List<Measurement>],
  radio: Radio,
  frames: Size,
  at: Size,
  count: Size,
) {
  require is_way_to_send(measurements, cut, radio), frames < radio.max_frames
  require sent_after(frames, cut) <= at, at + count <= measurements.size
  require at + count == measurements.size
    or header_bytes + grid.size_of(measurements[at..][..count + 1]) > radio.frame_bytes
  claim sent_after(frames + 1, cut) <= at + count

  if frames < cut.size {
    earlier = cut[..frames].flat_map(part => part)
    prove cut == cut[..frames + 1] + cut[frames + 1..]
    if earlier.size + cut[frames].size > at + count {
      longer = measurements[at..][..count + 1]
      grid.fewer_take_no_more_room(longer, cut[frames])
    }
  }
}

proof fn same_choice(a: Int, b: Int, measurements: [Measurement], priority: [Signal]) {
  require every each in measurements {
    (rank(each.cell.signal, priority) < a) == (rank(each.cell.signal, priority) < b)
  }

  claim ranked_above(a, measurements, priority) == ranked_above(b, measurements, priority)
}

pub proof fn fewer_still_fit(
  measurements: [Measurement],
  keep: fn(Measurement) -> Bool,
  radio: Radio,
) {
  claim if fits(measurements, radio) { fits(measurements.filter(keep), radio) }

  prove every cut: List<List<Measurement>> {
    if is_way_to_send(measurements, cut, radio) { fits(measurements.filter(keep), radio) }
  } by {
    filter_each_part(cut, keep)
    prove every part in cut { grid.size_of(part.filter(keep)) <= grid.size_of(part) } by {
      grid.fewer_take_no_more_room(part.filter(keep), part)
    }

    // Each measurement that's kept can stay in the frame that it was in.
    prove is_way_to_send(measurements.filter(keep), cut.map(part => part.filter(keep)), radio)
  }
}

proof fn filter_each_part(cut: [List<Measurement>], keep: fn(Measurement) -> Bool) {
  claim cut.map(part => part.filter(keep)).flat_map(part => part)
    == cut.flat_map(part => part).filter(keep)
}

// Whether one signal's measurements fit depends only on how many there are.
pub proof fn one_signal_fits(measurements: [Measurement], radio: Radio) {
  require are_in_order(measurements), measurement.share_a_signal(measurements)
  claim fits(measurements, radio) == (measurements.size <= satellites_that_fit(radio))

  per_frame = satellites_per_frame(radio.frame_bytes)
  prove every cut: List<List<Measurement>> {
    if is_way_to_send(measurements, cut, radio) {
      measurements.size <= radio.max_frames * per_frame
    }
  } by {
    no_cut_carries_more(cut, radio.frame_bytes)
  }

  if measurements.size <= radio.max_frames * per_frame {
    even_cut_carries_all(measurements, radio.frame_bytes, radio.max_frames)
  }
}

proof fn no_cut_carries_more(cut: [List<Measurement>], frame_bytes: FrameBytes) {
  spec sent = cut.flat_map(part => part)

  require are_in_order(sent), measurement.share_a_signal(sent)
  require every part in cut { header_bytes + grid.size_of(part) <= frame_bytes }

  claim sent.size <= cut.size * satellites_per_frame(frame_bytes)

  if cut.last() is some(last) {
    earlier = cut[..cut.size - 1].flat_map(part => part)
    prove sent == earlier + last
    no_cut_carries_more(cut[..cut.size - 1], frame_bytes)
    one_signal_fits_a_frame(last, frame_bytes)
  }
}

spec fn even_cut(
  measurements: [Measurement],
  per_frame: Size,
  frames: Size,
) -> List<List<Measurement>> {
  decreases frames
  claim result.size == frames

  if frames == 0 { return [] }
  at = max(measurements.size - per_frame, 0)
  even_cut(measurements[..at], per_frame, frames - 1) + [measurements[at..]]
}

proof fn even_cut_carries_all(measurements: [Measurement], frame_bytes: FrameBytes, frames: Size) {
  spec per_frame = satellites_per_frame(frame_bytes)
  spec cut = even_cut(measurements, per_frame, frames)

  require are_in_order(measurements), measurement.share_a_signal(measurements)
  require measurements.size <= frames * per_frame
  decreases frames

  claim cut.flat_map(part => part) == measurements
  claim every part in cut { header_bytes + grid.size_of(part) <= frame_bytes }

  if frames > 0 {
    at = max(measurements.size - per_frame, 0)
    even_cut_carries_all(measurements[..at], frame_bytes, frames - 1)
    one_signal_fits_a_frame(measurements[at..], frame_bytes)
  }
}

proof fn one_signal_fits_a_frame(part: [Measurement], frame_bytes: FrameBytes) {
  require are_in_order(part), measurement.share_a_signal(part)
  claim (header_bytes + grid.size_of(part) <= frame_bytes)
    == (part.size <= satellites_per_frame(frame_bytes))

  grid.size_of_one_signal(part)
}
