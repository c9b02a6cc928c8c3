import ./samples { in_order, measured, sky }

fn signals_sent(parts: List<List<Measurement>>?) -> List<Int> {
  sent = (parts else panic("it should fit")).flat_map(part => part)
  Set.of(sent.map(each => Int(each.cell.signal))).keys().sorted()
}

test "a frame is filled to its last byte" {
  // 26 bytes of headers, 13 of masks and 6 readings of 11.
  expect fit(sky(2, 3), Radio { frame_bytes: 105, max_frames: 1 }, []) == [sky(2, 3)]
  expect fit(sky(2, 3), Radio { frame_bytes: 104, max_frames: 1 }, []) == [sky(2, 2)]
}

test "listed signals are kept first, and then the lowest numbers" {
  radio = Radio { frame_bytes: 50, max_frames: 5 }
  expect signals_sent(fit(sky(2, 4), radio, [])) == [1, 2]
  expect signals_sent(fit(sky(2, 4), radio, [4])) == [1, 4]
  expect signals_sent(fit(sky(2, 4), radio, [9, 3, 4, 1])) == [3, 4]
}

test "an instant whose best signal doesn't fit is refused" {
  expect fit(sky(3, 1) + [measured(3, 2)], Radio { frame_bytes: 50, max_frames: 2 }, []) is none
}

test "the largest instant fits the largest radio whole" {
  expect signals_sent(fit(sky(64, 32), Radio { frame_bytes: 1024, max_frames: 255 }, [])).size == 32
}

fn model_frame_size(part: [Measurement]) -> Int {
  satellites = Set.of(part.map(each => each.cell.satellite)).size
  signals = Set.of(part.map(each => each.cell.signal)).size
  38 + (satellites * signals).ceil_div(8) + 11 * part.size
}

// Tries every way of cutting the measurements into runs.
fn model_fewest_frames(measurements: [Measurement], frame_bytes: Int) -> Int {
  var fewest = List.filled_by(measurements.size + 1, count => count)
  for end in 1..=measurements.size {
    for start in 0..end {
      if model_frame_size(measurements[start..end]) <= frame_bytes {
        fewest[end] = min(fewest[end], fewest[start] + 1)
      }
    }
  }

  fewest[measurements.size]
}

type Few = Int where 1 <= it <= 6
type Tight = Int where 50 <= it <= 130

test "no signal is dropped that could have been sent" (
  cells: List<(Few, Few)>,
  listed: List<Few>,
  frame_bytes: Tight,
  max_frames: Few,
) {
  measurements = in_order(cells.map(((satellite, signal)) => measured(satellite, signal)))

  expect frames_needed(measurements, frame_bytes) == model_fewest_frames(measurements, frame_bytes)

  // The model adds signals from the best down, until one doesn't fit.
  var allowed = List<Int>(), expected = List<Measurement>()
  for signal in listed + [1, 2, 3, 4, 5, 6] {
    allowed.push(signal)
    more = measurements.filter(each => allowed.has(Int(each.cell.signal)))
    if model_fewest_frames(more, frame_bytes) > max_frames { break }
    expected = more
  }

  parts = fit(measurements, Radio { frame_bytes, max_frames }, listed.map(n => Signal(n))) else {
    expect expected.is_empty()
    return
  }

  expect parts.flat_map(part => part) == expected
  expect parts.size == model_fewest_frames(expected, frame_bytes)
  expect parts.all(part => model_frame_size(part) <= frame_bytes)
}

test "a frame holds just so many satellites of one signal" {
  radio = Radio { frame_bytes: each(50..750), max_frames: 1 }
  room = satellites_that_fit(radio)
  expect model_frame_size(sky(room, 1)) <= radio.frame_bytes < model_frame_size(sky(room + 1, 1))
}
