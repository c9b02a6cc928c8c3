// A slow, plain model of what the paver makes of three bases' frames, in whatever order they
// arrive. It shares no code with the program.
import ./tables { stamp }

// Two of the bases share a number, as one that was moved does.
pub const bases = [(1, 6_378_010), (1, 6_378_020), (2, 6_378_030)]

// The two that share a number measure at different times, so their rows have only one order.
pub fn times_of(base: Int) -> List<Int> { [10, 14, 18].map(time => time + base % 2) }

pub fn rows_of(base: Int, time: Int) -> Text {
  (number, x) = bases[base]
  [1 + base, 40 + time]
    .map(
      satellite => "{stamp(time)},{number},{satellite},{time},{satellite}.000,-{x}.000,{time},{x}.0000,0.0000,0.0000\n"
    )
    .join("")
}

// A frame on the air: a base's position, or a half of one of its instants.
pub data Arrival { base: Int, time: Int, half: Int?, bytes: List<u8> }

// Its last two fields are positions among the arrivals.
pub data Instant { base: Int, time: Int, frames_heard: Int, last_new_frame: Int, released_by: Int? }

pub fn instants_in(heard: [Arrival], followed: Int?) -> List<Instant> {
  var instants = List<Instant>()
  for base, (number, _) in bases {
    for time in times_of(base) {
      position = heard.find_where(each => each.base == base and each.half is none)
      halves = [0, 1].filter_map(
        half => heard.find_where(
          each => each.base == base and each.time == time and each.half == half
        )
      )
      if halves.is_empty() or (followed is some(chosen) and chosen != number) { continue }

      last_new_frame = halves.max() else panic("one was heard")
      released_by = if halves.size == 2 {
        position.map(at => max(at, last_new_frame))
      } else {
        none
      }

      instants.push(Instant { base, time, frames_heard: halves.size, last_new_frame, released_by })
    }
  }

  instants.sorted_by(each => each.time)
}

pub fn Instant.released_at(self, heard: [Arrival], followed: Int?) -> Int? {
  heard[..=try @released_by]
    .filter(each => followed is none or followed == bases[each.base].0)
    .map(each => each.time)
    .max()
}

pub fn Instant.status(self) -> Str {
  if @frames_heard < 2 {
    "incomplete"
  } else if @released_by is none {
    "no_position"
  } else {
    "released"
  }
}

// Judges each millisecond by itself.
pub fn gaps_in(heard: [Arrival], followed: Int?, instants: [Instant], max_age: Int) -> List<Text> {
  var runs = List<List<Int>>()
  for now in 0..40 {
    is_recorded = heard.any(each => each.time <= now)
      and (heard.any(each => each.time >= now) or instants.any(each => now - each.time < max_age))
    can_steer = instants.any(
      each => each.released_at(heard, followed) is some(at)
        and at <= now
        and now - each.time < max_age
    )
    if can_steer or not is_recorded { continue }
    if not runs.any(run => run.has(now - 1)) { runs.push([]) }
    runs[runs.size - 1].push(now)
  }

  runs.map(run => {
    missed = instants.filter(each => run.any(now => 0 <= now - each.time < max_age))
    counts = ["incomplete", "no_position", "released"].map(
      status => "{missed.count(each => each.status() == status)}"
    )
    "{stamp(run[0])},{stamp(run[0] + run.size)},0.{run.size.zero_pad(3)},{counts.join(",")}"
  })
}
