import ./samples { observed, parts_of, site_at, sky }

test "an instant is complete at its last frame, whatever the order, and only once" {
  parts = parts_of(observed(site_at(1, 10), 0, sky(3, 1)))
  var assembler = Assembler.new()
  for index in [2, 0, 2, 0] { expect assembler.add(parts[index]) is none }
  expect assembler.incomplete() == [Incomplete { batch: parts[0].slot.batch, frames_heard: 2 }]
  expect assembler.add(parts[1]) is some(complete)
    and complete.parts.flat_map(part => part) == sky(3, 1)
  for part in parts { expect assembler.add(part) is none }
  expect assembler.incomplete().is_empty()
}

test "a frame of another station, position, time or packing doesn't fill a hole" {
  ours = parts_of(observed(site_at(1, 10), 0, sky(4, 1)), 61)
  theirs = each(
    parts_of(observed(site_at(2, 10), 0, sky(4, 1)), 61),
    parts_of(observed(site_at(1, 11), 0, sky(4, 1)), 61),
    parts_of(observed(site_at(1, 10), 1, sky(4, 1)), 61),
    parts_of(observed(site_at(1, 10), 0, sky(4, 1)), 72),
  )

  expect ours.size == 2 and theirs.size == 2
  var assembler = Assembler.new()
  expect assembler.add(ours[0]) is none
  expect assembler.add(theirs[1]) is none
  expect assembler.add(ours[1]) is not none
}

test "a frame of other readings doesn't fill a hole, wherever they differ" {
  var changed = sky(3, 1)
  changed[each(0..3)].reading.strength += 1
  ours = parts_of(observed(site_at(1, 10), 0, sky(3, 1)))
  theirs = parts_of(observed(site_at(1, 10), 0, changed))
  var assembler = Assembler.new()
  for part in [ours[0], theirs[1], ours[2]] { expect assembler.add(part) is none }
}

test "an instant that was packed twice is listed once, until either packing is whole" {
  observation = observed(site_at(1, 10), 0, sky(4, 1))
  (small, large) = (parts_of(observation, 50), parts_of(observation, 61))
  var assembler = Assembler.new()
  for part in [small[0], small[1], large[0]] { expect assembler.add(part) is none }
  expect assembler.incomplete() == [Incomplete { batch: large[0].slot.batch, frames_heard: 1 }]
  expect assembler.add(large[1]) is not none
  expect assembler.incomplete().is_empty()
}

test "of two unfinished packings, the one that lacks fewer frames is listed" {
  observation = observed(site_at(1, 10), 0, sky(6, 1))
  (small, large) = (parts_of(observation, 50), parts_of(observation, 61))
  var assembler = Assembler.new()
  for part in [large[0]] + small[..5] { expect assembler.add(part) is none }
  expect assembler.incomplete() == [Incomplete { batch: small[0].slot.batch, frames_heard: 5 }]
}
