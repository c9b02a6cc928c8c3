// Why filling each frame in turn takes the fewest frames.
part of plan

// How many measurements the first frames of a cut carry.
spec fn sent_after(frames: Size, cut: [List<Measurement>]) -> Int {
  cut[..min(frames, cut.size)].flat_map(part => part).size
}

// A frame of another cut that overtook ours would hold all of ours and one more, so it wouldn't
// fit.
proof fn filling_stays_ahead(
  measurements: [Measurement],
  cut: [List<Measurement>],
  radio: Radio,
  frames: Size,
  at: Size,
  count: Size,
) {
  require is_way_to_send(measurements, cut, radio), frames < radio.max_frames
  require sent_after(frames, cut) <= at, at + count <= measurements.size
  require at + count == measurements.size
    or header_bytes + grid.size_of(measurements[at..][..count + 1]) > radio.frame_bytes
  claim sent_after(frames + 1, cut) <= at + count

  if frames < cut.size {
    earlier = cut[..frames].flat_map(part => part)
    prove cut == cut[..frames + 1] + cut[frames + 1..]
    if earlier.size + cut[frames].size > at + count {
      longer = measurements[at..][..count + 1]
      grid.fewer_take_no_more_room(longer, cut[frames])
    }
  }
}

proof fn same_choice(a: Int, b: Int, measurements: [Measurement], priority: [Signal]) {
  require every each in measurements {
    (rank(each.cell.signal, priority) < a) == (rank(each.cell.signal, priority) < b)
  }

  claim ranked_above(a, measurements, priority) == ranked_above(b, measurements, priority)
}
