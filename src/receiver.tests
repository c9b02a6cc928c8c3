import random
import ./measurement { Measurement }
import ./message { Announcement }
import ./samples { measured, observed, parts_of, site_at, sky }

fn announcing(site: Site, time: Time) -> Message { :announcement(Announcement { site, time }) }

fn whole_instant(site: Site, time: Time) -> Message {
  :part(parts_of(observed(site, time, sky(1, 1)))[0])
}

test "measurements wait for their own base's position" {
  ours = site_at(1, 10)
  other = each(site_at(2, 20), site_at(2, 10), site_at(1, 20))
  var receiver = Receiver.new()
  for received in [announcing(other, 0), whole_instant(ours, 1000), announcing(other, 1500)] {
    expect receiver.hear(received).is_empty()
  }

  expect receiver.outcomes().map(each => each.status) == [:no_position]
  expect receiver.hear(announcing(ours, 2000)) is [release] and release.site == ours
  expect receiver.outcomes().map(each => each.status) == [:released(2000)]
}

test "a late position releases its instants in the order that they became complete" {
  site = site_at(1, 10)
  var receiver = Receiver.new()
  for time in [18, 14] { expect receiver.hear(whole_instant(site, time)).is_empty() }
  releases = receiver.hear(announcing(site, 18))
  expect releases.map(each => each.complete.batch.instant.time) == [18, 14]
}

type Three = Int where 0 <= it < 3
type Two = Int where 0 <= it < 2

// One of three bases sends a frame: its position, or a half of one of two instants.
data Arrival { sender: Three, time: Two, half: Two? }

test "frames that are lost, repeated and mixed are released as the rules say" (
  seed: u64,
  count: u8,
) {
  // Two of the bases share a number.
  sites = [site_at(1, 10), site_at(1, 20), site_at(2, 30)]
  var receiver = Receiver.new(), rng = random.new(seed)
  var arrived = List<Arrival>(), released = Set<(Int, Int)>()
  for _ in 0..Int(count) % 40 {
    half: Two? = if rng.below(4) == 0 { none } else { rng.below(2) }
    arrival = Arrival { sender: rng.below(3), time: rng.below(2), half }
    arrived.push(arrival)
    site = sites[arrival.sender]
    parts = parts_of(observed(site, arrival.time, measured_by(arrival.sender, arrival.time)))
    received: Message = if half is some(index) {
      :part(parts[index])
    } else {
      announcing(site, arrival.time)
    }

    for release in receiver.hear(received) {
      time = release.complete.batch.instant.time
      expect release.site == site
      expect release.complete.parts.flat_map(part => part) == measured_by(arrival.sender, time)
      expect release.at == arrived.map(each => each.time).max()
      expect released.add((arrival.sender, time))
    }

    for sender in 0..3 {
      for time in 0..2 {
        is_due = arrived.has(Arrival { sender, time, half: 0 })
          and arrived.has(Arrival { sender, time, half: 1 })
          and arrived.any(each => each.sender == sender and each.half is none)
        expect released.has((sender, time)) == is_due
      }
    }
  }

  started =
    Set.of(arrived.filter(each => each.half is not none).map(each => (each.sender, each.time)))
  expect receiver.outcomes().size == started.size
  expect receiver.outcomes().count(each => each.status is :released(_)) == released.size
}

fn measured_by(sender: Int, time: Int) -> List<Measurement> {
  [measured(1 + sender, 1 + time), measured(11 + sender, 1 + time)]
}
