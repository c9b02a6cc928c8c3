import ./reports
import ./samples { in_order, messages_in, observed, site_at, sky }

fn settings_for(frame_bytes: Int, max_frames: Int) -> Settings {
  Settings { radio: Radio { frame_bytes, max_frames }, priority: [], announce_every: 2s }
}

test "each base is announced first, and again once the interval has passed" {
  (north, south) = (site_at(1, 10), site_at(2, 20))
  observations = [(north, 0), (south, 1000), (north, 1999), (north, 2000), (south, 2000)].map(
    ((site, time)) => observed(site, time, sky(1, 1))
  )

  sent = messages_in(pack(observations, settings_for(50, 1)).bytes).map(received => match received {
    :announcement(announcement) => "position {announcement.site.station}"
    :part(part) => "part {part.slot.batch.instant.base.station}"
  })

  expect sent.join(", ")
    == "position 1, part 1, position 2, part 2, part 1, position 1, part 1, part 2"
}

test "the frames hold the measurements, whatever order they came in" (
  items: List<Measurement>,
  frame_bytes: fitter.FrameBytes,
) {
  expected = in_order(items + sky(1, 1))
  site = site_at(1, 10)
  broadcast = pack([observed(site, 5, expected.reversed())], settings_for(frame_bytes, 255))
  var found = List<Measurement>()
  for index, received in messages_in(broadcast.bytes)[1..] {
    :part(part) = received else panic("only the first frame is an announcement")
    expect part.slot.index == index and part.slot.batch.frame_count == broadcast.frame_count - 1
    expect part.slot.batch.instant == Instant { base: site.base(), time: 5 }
    found += part.measurements
  }

  expect found == expected
}

test "dropped signals are counted by instant" {
  observations = [1, 2, 3, 3].map(signals => observed(site_at(1, 10), 0, sky(2, signals)))
  expect reports.pack_summary(pack(observations, settings_for(50, 2))).lines()[1..]
    == ["dropped signal 2 from 3 of 4 instants", "dropped signal 3 from 2 of 4 instants"]
}

test "an instant that can't fit is named" {
  expect pack([observed(site_at(1, 10), 5, sky(3, 1))], settings_for(50, 2)) fails Refused {
    time: 5,
    reason: :too_large,
    ..,
  }
}

// Names each frame by the order in which its bytes first came.
fn lettered(broadcast: [u8]) -> Text {
  var seen = List<List<u8>>(), letters = "", at = 0
  while broadcast.be16(at + 1) is some(size) {
    bytes = broadcast[at..][..frame.overhead_bytes + size]
    _ = seen.push_unique(copy bytes)
    letters.push('A' + u8(seen.find_where(each => each == bytes) else panic("it was added")))
    at += bytes.size
  }

  letters
}

test "an instant's copies come straight after it, and announcements have none" {
  (north, south) = (site_at(1, 10), site_at(2, 20))
  observations = [
    observed(north, 0, sky(2, 1)),
    observed(south, 0, sky(1, 1)),
    observed(north, 2000, sky(3, 1)),
  ]

  settings = settings_for(50, 6)
  expect lettered(pack(observations, settings).bytes) == "ABCDEFGHI"
  expect lettered(pack(observations, Settings { ..settings, send_twice: true }).bytes)
    == "ABCBCDEEFGHIGHI"
}

test "copies stop at the radio's limit, and crowd nothing out" {
  (max_frames, expected) = each((3, "BCD"), (4, "BCDB"), (5, "BCDBC"), (6, "BCDBCD"), (7, "BCDBCD"))
  settings = Settings { ..settings_for(50, max_frames), send_twice: true }
  expect lettered(pack([observed(site_at(1, 10), 0, sky(1, 3))], settings).bytes) == "A{expected}"
}
