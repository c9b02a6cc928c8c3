// What `plan` shows and `pack` leaves out, when the radio can't carry everything.
import random
import server/scenarios { CommandResult, read_file, read_file_bytes, run_command, write_file }
import ../main { with_tool }
import ../reports
import ../samples
import ./commands { refusal, saved_broadcast }
import ./example { measurements_table }
import ./narrow_model
import ./tables {
  every_pair, instant_rows, morning_position, plan_header, planned, stamp, write_tables,
}

test "plan lists what each instant loses, and says what would lose nothing" with scenarios {
  with_tool(() => {
    expect run_command("plan in -s stations --frame-bytes 128 --max-frames 1 -p 1 -p 5")
      == CommandResult {
        exit_code: 1,
        stdout: planned([
          "00.000Z,17,1,1,,,",
          "01.000Z,17,1,1,,,",
          "02.000Z,17,1,1,,,",
          "03.000Z,17,1,1,,,",
          "04.000Z,17,1,2,2,,",
          "05.000Z,17,1,2,2,,",
        ]),
        stderr: "dropped signal 2 from 2 of 6 instants\neverything fits in 2 frames an instant\n",
      }

    roomy = run_command("plan - -s stations --announce-every 1s", input: measurements_table)
    expect roomy.exit_code == 0 and roomy.stderr == "everything fits in 1 frame an instant\n"
  })
}

test "plan counts more frames than any radio allows" with scenarios {
  cells = every_pair(List.filled_by(64, i => i + 1), List.filled_by(32, i => i + 1))
  dropped = List.filled_by(29, i => "{i + 3}").join(" ")
  with_tool(() => {
    write_tables(instant_rows("00", 17, cells))
    shown = run_command("plan in -s stations --frame-bytes 50 --max-frames 255 -p 32")
    expect shown.stdout == planned(["00.000Z,17,192,2048,{dropped},,"])
    expect shown.stderr.lines().last() == "everything fits in 2,048 frames an instant"
  })
}

test "plan refuses what pack does, and prints no rows" with scenarios {
  arguments = each(
    "stations -s stations",
    "in -s in",
    "in -s stations --frame-bytes 50 --max-frames 3",
    "in -s stations --frame-bytes 50 --max-frames 3 --min-satellites 4",
    "in -s stations --min-satellites 0",
    "in -s stations --min-satellites 65",
    "in -s stations --max-frames 256",
    "in -s stations --announce-every 0s",
    "in -s stations --hold 0s",
    "in -s stations --hold 1500us",
  )

  with_tool(() => {
    refused = run_command("plan {arguments}")
    expect refused.exit_code == 2 and refused.stdout == ""
    expect refused == run_command("pack {arguments} -o out")
  })
}

test "plan takes no output file" with scenarios {
  with_tool(() => {
    expect run_command("plan in -s stations -o out").exit_code == 2
    expect read_file_bytes("out") is none
  })
}

// A frame of 72 bytes has room for three of these satellites.
fn crowded_sky() -> List<Text> {
  later = [(3, 1, 30), (9, 1, 44), (12, 1, 48), (20, 1, 46)]
  instant_rows("00.000", 17, [(3, 1, 40), (7, 1, 45), (9, 1, 40), (12, 1, 48), (20, 1, 35)])
    + instant_rows("00.000", 17, [(20, 2, 55), (30, 2, 60)])
    + instant_rows("01.000", 17, later)
    + instant_rows("03.000", 17, later)
    + instant_rows("04.000", 17, every_pair([3, 9], [1]))
}

const one_small_frame = "in -s stations --frame-bytes 72 --max-frames 1"

test "the weakest satellites are left out, and then the highest numbers" with scenarios {
  options = "{one_small_frame} --min-satellites {each(1, 3)}"
  drops = "dropped signal 2 from 1 of 4 instants\ndropped satellites from 3 of 4 instants\n"
  with_tool(() => {
    write_tables(crowded_sky())
    expect run_command("plan {options}") == CommandResult {
      exit_code: 1,
      stdout: planned([
        "00.000Z,17,1,3,2,,9 20",
        "01.000Z,17,1,2,,,3",
        "03.000Z,17,1,2,,,3",
        "04.000Z,17,1,1,,,",
      ]),
      stderr: "{drops}everything fits in 3 frames an instant\n",
    }

    expect run_command("pack {options} -o out")
      == CommandResult { stderr: "packed 4 instants into 5 frames, 308 bytes\n{drops}" }
  })
}

test "too few satellites refuse the table, but only where some must be left out" with scenarios {
  with_tool(() => {
    write_tables(crowded_sky())
    expect run_command("plan {one_small_frame} --min-satellites 4") == refusal(
      "station 17 at 2027-01-07T08:00:00.000Z: the best signal fits for only 3 satellites, so raise --frame-bytes or --max-frames, or lower --min-satellites"
    )

    write_tables(instant_rows("00", 17, every_pair([3, 7, 9], [1, 2])))
    expect run_command("plan {one_small_frame} --min-satellites 64").stdout
      == planned(["00.000Z,17,1,2,2,,"])
  })
}

fn too_few_at(seconds: Str, left: Str) -> CommandResult {
  refusal(
    "station 17 at 2027-01-07T08:00:{seconds}Z: dropping the signals that are crowded out or held would leave only {left}, so raise --frame-bytes or --max-frames, or lower --min-satellites"
  )
}

const at_least_four = "in -s stations --frame-bytes 100 --max-frames 1 --min-satellites 4"

test "a crowded-out signal doesn't take an instant below --min-satellites" with scenarios {
  cells = every_pair([1], [1]) + every_pair([2, 3, 4, 5, 6, 7, 8, 9], [2])
  with_tool(() => {
    write_tables(instant_rows("00", 17, cells))
    write_file("out", "old")
    expect run_command("pack {at_least_four} -o out") == too_few_at("00.000", "1 satellite")
    expect read_file("out") == "old"
  })
}

test "a held signal doesn't either, but an instant that loses no satellite may have few"
    with scenarios {
  with_tool(() => {
    write_tables(
      instant_rows("00", 17, every_pair([1, 2, 3, 4], [1]) + every_pair([5, 6], [2]))
        + instant_rows("01", 17, every_pair([1, 2, 3], [1]) + every_pair([5], [2]))
        + instant_rows("05", 17, every_pair([1, 2, 3], [1, 2]))
    )

    expect run_command("plan {at_least_four}") == CommandResult {
      exit_code: 1,
      stdout: planned(["00.000Z,17,1,2,2,,", "01.000Z,17,1,1,,,", "05.000Z,17,1,2,2,,"]),
      stderr: "dropped signal 2 from 2 of 3 instants\neverything fits in 2 frames an instant\n",
    }

    expect run_command("plan {at_least_four} --hold 2s") == too_few_at("01.000", "3 satellites")
  })
}

test "a hold keeps the satellites of the previous instant, if that was recent" with scenarios {
  options = "{one_small_frame} --min-satellites 3 --hold 2s"
  rows = crowded_sky()
  with_tool(() => {
    write_tables(rows)
    shown = run_command("plan {options}")
    expect shown.exit_code == 1
    expect shown.stdout == planned([
      "00.000Z,17,1,3,2,,9 20",
      "01.000Z,17,1,2,,,9",
      "03.000Z,17,1,2,,,3",
      "04.000Z,17,1,1,,,",
    ])

    packed = run_command("pack {options} -o out")
    expect packed.exit_code == 0 and packed.stdout == ""
    expect packed.stderr.lines().last() == "dropped satellites from 3 of 4 instants"

    sent = [0, 1, 3, 7, 9, 10, 12, 13, 14, 15, 16].map(at => "{rows[at]},{morning_position}\n")
    expect run_command("decode out") == CommandResult {
      stdout: reports.measurements_header + sent.join(""),
      stderr: "released 4 of 4 instants\n",
    }
  })
}

test "a signal waits from the last time that its own station crowded it out" with scenarios {
  (few, many) = (every_pair([3, 7], [1, 2]), every_pair([3, 7, 9], [1, 2]))
  command = "plan in -s stations --frame-bytes 83 --hold 3s"
  with_tool(() => {
    write_tables(
      ["00", "02", "05.999", "06"].flat_map(seconds => instant_rows(seconds, 17, few))
        + ["01", "03"].flat_map(seconds => instant_rows(seconds, 17, many))
        + instant_rows("02", 18, few)
    )

    expect run_command("{command} --max-frames 1") == CommandResult {
      exit_code: 1,
      stdout: planned([
        "00.000Z,17,1,1,,,", "01.000Z,17,1,2,2,,", "02.000Z,17,1,1,,2,", "02.000Z,18,1,1,,,",
        "03.000Z,17,1,2,2,,", "05.999Z,17,1,1,,2,", "06.000Z,17,1,1,,,",
      ]),
      stderr: "dropped signal 2 from 4 of 7 instants\neverything fits in 2 frames an instant\n",
    }

    expect run_command("{command} --max-frames 2") == CommandResult {
      stdout: planned([
        "00.000Z,17,1,1,,,", "01.000Z,17,2,2,,,", "02.000Z,17,1,1,,,", "02.000Z,18,1,1,,,",
        "03.000Z,17,2,2,,,", "05.999Z,17,1,1,,,", "06.000Z,17,1,1,,,",
      ]),
      stderr: "everything fits in 2 frames an instant\n",
    }
  })
}

test "a waiting signal holds back those below it, unless it's the best or absent" with scenarios {
  with_tool(() => {
    write_tables(
      instant_rows("00", 17, every_pair([3, 7], [1, 5]))
        + instant_rows("01", 17, every_pair([3], [1, 2, 5]))
        + instant_rows("02", 17, every_pair([3], [2, 5]))
        + instant_rows("03", 17, every_pair([3], [1, 2]))
        + instant_rows("04", 17, every_pair([3], [1, 2, 5, 7]))
    )

    shown = run_command("plan {one_small_frame} -p 5 --hold {each("10s", "100000000h")}")
    expect shown.exit_code == 1
    expect shown.stdout == planned([
      "00.000Z,17,1,2,1,,",
      "01.000Z,17,1,1,,1 2,",
      "02.000Z,17,1,1,,,",
      "03.000Z,17,1,1,,,",
      "04.000Z,17,1,2,7,1 2,",
    ])
  })
}

fn part_indexes(broadcast: [u8]) -> List<Int> {
  samples.messages_in(broadcast)
    .filter_map(received => if received is :part(part) { part.slot.index } else { none })
}

test "plan and pack both follow the plain model of a narrow radio" (seed: u64) with scenarios {
  var rng = random.new(seed)
  var instants = narrow_model.drawn_instants(edit rng)
  options = narrow_model.drawn_options(edit rng)

  // One instant can refuse a table, so most tables would otherwise try nothing else.
  if rng.below(2) == 0 { instants = narrow_model.without_refused(instants, options) }
  header = reports.measurements_header
  with_tool(() => {
    write_file("stations", narrow_model.stations)
    write_file("in", header + narrow_model.as_measured(instants.reversed()))
    shown = run_command("plan {narrow_model.as_arguments(options)}")
    packed = run_command("pack {narrow_model.as_arguments(options)} -o out")
    expected = narrow_model.outcomes(instants, options) catch refused {
      expect shown == packed and shown.exit_code == 2
      expect shown.stderr.starts_with("paver: station {refused.station} at {stamp(refused.time)}: ")
      if options.min_satellites is not none {
        expect shown.stderr.contains(" only {refused.satellites_left} satellite")
      }

      return
    }

    expect shown.stdout
      == plan_header + expected.map(each => narrow_model.as_planned(each, options)).join("")
    expect packed.exit_code == 0
    on_air = expected.map(each => narrow_model.on_air(each.sent, options))
    expect part_indexes(saved_broadcast()) == on_air.flat_map(each => each)

    losses = packed.stderr.lines()[1..]
    cut_short = on_air.count(indexes => indexes.size < 2 * Set.of(indexes).size)
    lacks_copies = options.send_twice and cut_short > 0
    expect lacks_copies
      == (losses.last() is some(line) and line.contains("to copy every frame in {cut_short} of "))
    expect shown.exit_code
      == if lacks_copies or expected.any(each => each.sent != each.instant.rows) { 1 } else { 0 }
    expect shown.stderr.lines().size == losses.size + 1
      and shown.stderr.lines()[..losses.size] == losses
    expect run_command("decode out").stdout
      == header + expected.map(each => narrow_model.as_decoded(each.instant, each.sent)).join("")
  })
}
