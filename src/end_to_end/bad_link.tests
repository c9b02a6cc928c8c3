// `decode`, `instants` and `gaps`, against the plain model of a link.
import random
import server/scenarios { run_command, write_file }
import ../main { with_tool }
import ../reports
import ./commands { pack_and_read, rows_printed }
import ./example { announcement_bytes }
import ./link_model
import ./tables { stamp }

// Packs the base's table, and says which of the model's frames each piece of the broadcast is.
fn frames_of(base: Int) -> List<link_model.Arrival> {
  (number, x) = link_model.bases[base]
  write_file("stations", "station,x,y,z\n{number},{x},0,0\n")
  write_file(
    "in",
    reports.measurements_header
      + link_model.times_of(base).map(time => link_model.rows_of(base, time)).join(""),
  )

  var rest = pack_and_read("--frame-bytes 50 --announce-every 8ms")
  var frames = List<link_model.Arrival>()
  for at, time in link_model.times_of(base) {
    halves: List<Int?> = if at == 1 { [0, 1] } else { [none, 0, 1] }
    for half in halves {
      size = if half is none { announcement_bytes } else { 50 }
      frames.push(link_model.Arrival { base, time, half, bytes: rest[..size] })
      rest.remove_range(0, size)
    }
  }

  expect rest.is_empty()
  frames
}

test "three bases on one bad link are decoded as a plain model says" (seed: u64) with scenarios {
  with_tool(() => {
    // Frames are lost, repeated and delayed.
    var rng = random.new(seed), arrivals = List<(Int, link_model.Arrival)>()
    for sent in [0, 1, 2].flat_map(frames_of) {
      for _ in 0..[0, 1, 1, 2][rng.below(4)] { arrivals.push((sent.time + rng.below(6), sent)) }
    }

    heard = arrivals.sorted_by(each => each.0).map(each => each.1)
    write_file("heard", heard.flat_map(each => each.bytes))
    followed: Int? = if rng.below(2) == 0 { none } else { 1 + rng.below(2) }
    options = if followed is some(number) { "heard --station {number}" } else { "heard" }
    instants = link_model.instants_in(heard, followed)
    released = instants
      .filter(each => each.released_by is not none)
      .sorted_by(each => (each.released_by else 0, each.last_new_frame))
    exit_code = if released.size == instants.size and released.size > 0 { 0 } else { 1 }

    decoded = run_command("decode {options}")
    expect decoded.stdout
      == reports.measurements_header
        + released.map(each => link_model.rows_of(each.base, each.time)).join("")
    expect decoded.exit_code == exit_code

    listed = run_command("instants {options}")
    expect rows_printed(listed) == instants.map(each => {
      released_at = each.released_at(heard, followed).map(stamp) else ""
      "{stamp(each.time)},{link_model.bases[each.base].0},{each.frames_heard},2,{each.status()},{released_at}"
    })

    expect listed.exit_code == exit_code

    max_age = 1 + rng.below(9)
    expected = link_model.gaps_in(heard, followed, instants, max_age)
    shown = run_command("gaps {options} --max-age {max_age}ms")
    expect rows_printed(shown) == expected
    expect shown.exit_code == if expected.is_empty() { 0 } else { 1 }
  })
}
