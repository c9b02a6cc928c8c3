// Recordings in which another base is heard too.
import random
import server/scenarios { CommandResult, run_command, write_file }
import ../frame
import ../main { with_tool }
import ../message
import ../samples
import ./commands { gap_rows, pack_and_read, rows_printed }
import ./tables { gaps_header, measured_at, morning_position, stamp, two_stations, write_tables }

// ## Following one station among others

// Packs a measurement for each of these stations, at each of its seconds after 08:00.
fn packed_seconds(senders: [(Int, List<Int>)], stations: Str = two_stations) -> List<u8> {
  var rows = List<Text>()
  for (number, seconds) in senders {
    for second in seconds { rows.push(measured_at("08:00:{second.zero_pad(2)}", number)) }
  }

  write_tables(rows, stations)
  pack_and_read()
}

test "a neighbor's clock doesn't make the followed station late" with scenarios {
  seconds: List<Int> = [0, 1, 2, 3, 4, 5]
  with_tool(() => {
    broadcast = packed_seconds([(18, [18])]) + packed_seconds([(17, seconds)])
    expect gap_rows(broadcast, "--station 17 --to 2027-01-07T08:00:07Z").is_empty()
    expect rows_printed(run_command("instants - --station 17", input: broadcast)) == seconds.map(
      second => "2027-01-07T08:00:0{second}.000Z,17,1,1,released,2027-01-07T08:00:0{second}.000Z"
    )

    // It still stretches the default period, and is the clock if no station is followed.
    expect gap_rows(broadcast, "--station 17") == ["07.000,18.001,11.001,0,0,0"]
    expect gap_rows(broadcast, "--to 2027-01-07T08:00:07Z") == ["00.000,07.000,7.000,0,0,6"]
  })
}

test "a base that falls silent while its neighbor goes on shows a gap" with scenarios {
  with_tool(() => {
    broadcast = packed_seconds([(17, [0, 1]), (18, [0, 1, 2, 3, 4, 5, 6, 7, 8, 9])])
    expect gap_rows(broadcast, "--station 17") == ["03.000,09.001,6.001,0,0,0"]
  })
}

test "a neighbor's frame can supply the byte that a cut frame lost" with scenarios {
  ours = samples.site_at(17, 0)
  var time = 0
  while samples.announcement_frame(ours, time).last() != 0xb7 { time += 1 }
  position = samples.announcement_frame(ours, time)
  neighbor = samples.announcement_frame(samples.site_at(18, 0), time)
  instant =
    frame.encode(:part(samples.parts_of(samples.observed(ours, time, samples.sky(1, 1)))[0]))
  cut = instant + position[..position.size - 1]

  // These are also the bytes of a whole frame and then a damaged one, which mustn't cost it.
  expect cut + neighbor == instant + position + neighbor[1..]
  with_tool(() => {
    expect rows_printed(run_command("decode - --station 17", input: cut)).size == 0
    expect rows_printed(run_command("decode - --station 17", input: cut + neighbor)).size == 1
  })
}

// Draws a frame of this station at one of four positions: that position, or a part of an instant.
fn drawn_frame(edit rng: random.Rng, number: u16, time: Int) -> List<u8> {
  site = samples.site_at(number, rng.below(4))
  if rng.below(8) == 0 { return samples.announcement_frame(site, time) }
  parts = samples.parts_of(samples.observed(site, time, samples.sky(1 + rng.below(2), 1)))
  frame.encode(:part(parts[rng.below(parts.size)]))
}

test "--station gives the rows of that station's frames alone" (seed: u64) with scenarios {
  // Instants of several positions share a time, so the order of such rows is compared too.
  var rng = random.new(seed), alone = List<u8>(), mixed = List<u8>()
  for at in 0..60 {
    if rng.below(2) == 0 {
      number = u16(2 * rng.below(2))
      time = rng.below([4, 40][rng.below(2)])
      mixed += drawn_frame(edit rng, number, time)
    } else {
      time = 10 + at / 20 * 4 + rng.below(2)
      var bytes = drawn_frame(edit rng, 1, time)
      if rng.below(10) == 0 { bytes[rng.below(bytes.size)] ^= 1 }
      alone += bytes
      mixed += bytes
    }
  }

  period = "--from {stamp(rng.below(15))} --to {stamp(15 + rng.below(15))}"
  with_tool(() => {
    for command in ["decode -", "instants -", "gaps - --max-age 5ms {period}"] {
      expected = run_command(command, input: alone)
      expect expected.exit_code <= 1
      for broadcast in [alone, mixed] {
        followed = run_command("{command} --station 1", input: broadcast)
        expect followed.stdout == expected.stdout
        expect followed.exit_code == expected.exit_code
      }
    }
  })
}

// ## Two bases with one number

// What a station 17 at this position sends, for each of its first seconds after 08:00.
fn messages_from(position: Str, count: Int) -> List<message.Message> {
  seconds = List.filled_by(count, second => second)
  samples.messages_in(packed_seconds([(17, seconds)], "station,x,y,z\n17,{position}\n"))
}

test "another base with our number doesn't hide our outage" with scenarios {
  minute = "--from 2027-01-07T08:00:00Z --to 2027-01-07T08:01:00Z"
  with_tool(() => {
    ours = messages_from(morning_position, 10)
    theirs = messages_from("3922604.5521,299233.0164,5003637.2310", 60)
    write_file("heard", (ours + theirs).sorted_by(each => each.time()).flat_map(frame.encode))
    expect run_command("gaps heard --station 17 {minute}") == CommandResult {
      exit_code: 1,
      stdout: gaps_header,
      stderr: "released 70 of 70 instants\n"
        + "0 gaps: no complete, fresh set for 0.000 of 60.000 seconds\n"
        + "two bases used station 17 at once, first at 2027-01-07T08:00:00.000Z\n",
    }
  })
}

data Sent { number: Int, position: Int, time: Int }

test "each number that two bases used at once is named, and no other" (seed: u64) with scenarios {
  // On a bad link, some instants are incomplete or have no position.
  var rng = random.new(seed), sent = List<Sent>(), broadcast = List<u8>()
  is_link_good = rng.below(2) == 0
  numbers = [2, 10, 300]
  for _ in 0..1 + rng.below(20) {
    drawn = Sent { number: numbers[rng.below(3)], position: rng.below(3), time: rng.below(4) }
    site = samples.site_at(u16(drawn.number), drawn.position)
    if is_link_good or rng.below(3) == 0 {
      broadcast += samples.announcement_frame(site, rng.below(4))
    }

    parts = samples.parts_of(samples.observed(site, drawn.time, samples.sky(1 + rng.below(2), 1)))
    for part in if is_link_good { parts[..] } else { parts[..1] } {
      broadcast += frame.encode(:part(part))
    }

    sent.push(drawn)
  }

  followed: Int? = if rng.below(2) == 0 { none } else { sent[0].number }
  warnings = numbers.filter(number => followed is none or followed == number).filter_map(number => {
    own = sent.filter(each => each.number == number)
    shared = own.filter(a => own.any(b => a.time == b.time and a.position != b.position))
    "two bases used station {number} at once, first at {stamp(try shared.map(each => each.time).min())}"
  })

  options = if followed is some(number) { "--station {number}" } else { "" }
  with_tool(() => {
    // No set is missing from this period, and every clash comes before it.
    for (command, summaries) in [("decode", 1), ("instants", 1), ("gaps --from {stamp(4)}", 2)] {
      shown = run_command("{command} - {options}", input: broadcast)
      expect shown.stderr.lines()[summaries..].join("\n") == warnings.join("\n")
      if is_link_good or not warnings.is_empty() {
        expect shown.exit_code == if warnings.is_empty() { 0 } else { 1 }
      }
    }
  })
}
