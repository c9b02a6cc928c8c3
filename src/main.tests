// These tests run the real main on a simulated machine.
import random
import server/scenarios {
  CommandResult, check_all_or_nothing, main_host, read_file, read_file_bytes, run_command,
  start_command, write_file,
}
import ./end_to_end/commands { gap_rows, refusal, rows_printed, saved_broadcast }
import ./end_to_end/example {
  decoded_example, last_part_offset, measurements_table, packed_example, stations_table,
}
import ./end_to_end/narrow_model
import ./end_to_end/tables {
  every_pair, instant_rows, morning_position, plan_header, planned, stamp, write_tables,
}
import ./samples

// Runs the scene on a machine that has the example's tables, in the files "in" and "stations".
pub fn with_tool(scene: fn()) {
  scenarios.run(main, autostart: false, () => {
    write_file("stations", stations_table)
    write_file("in", measurements_table)
    scene()
  })
}

test "pack says what it sent and what it dropped" with scenarios {
  with_tool(() => {
    // An announcement of 31 bytes, four frames of 128 and two of 150.
    expect run_command("pack in -s stations -o out")
      == CommandResult { stderr: "packed 6 instants into 7 frames, 843 bytes\n" }
    expect read_file_bytes("out")?.size == 843
    expect run_command(
      "pack - -s stations -o out --frame-bytes 128 --max-frames 1 -p 1 -p 5",
      input: measurements_table,
    ).stderr
      == "packed 6 instants into 7 frames, 775 bytes\ndropped signal 2 from 2 of 6 instants\n"
  })
}

test "a refused pack leaves the output as it was" with scenarios {
  with_tool(() => {
    write_file("out", "old")
    write_file("other", "station,x,y,z\n1,6378000,0,0\n")
    expect run_command("pack in -s other -o out")
      == refusal("in: line 2: this station isn't in the table of stations")
    expect run_command("pack none -s stations -o out")
      == refusal("\"none\": no such file or folder")
    expect run_command("pack - -s stations -o out", input: [0xff])
      == refusal("-: the table isn't UTF-8")
    expect run_command("pack out -s stations -o out") == refusal("--out is one of the inputs")
    expect run_command("pack in -s out -o out") == refusal("--out is one of the inputs")
    expect run_command("pack in -s stations -o out --frame-bytes 50 --max-frames 3") == refusal(
      "station 17 at 2027-01-07T08:00:04.000Z: even the best signal doesn't fit, so raise --frame-bytes or --max-frames"
    )

    for option in [
      "--frame-bytes 49",
      "--frame-bytes 1025",
      "--max-frames 0",
      "-p 33",
      "--announce-every 0s",
    ] {
      expect run_command("pack in -s stations -o out {option}").exit_code == 2
    }

    expect read_file("out") == "old"
  })
}

test "an input isn't replaced under another spelling of its name" with scenarios {
  with_tool(() => {
    table = read_file("in") else panic("the example is there")
    expect run_command("pack in -s stations -o ./in") == refusal("--out is one of the inputs")
    expect read_file("in") == table
  })
}

test "pack exits with 3 if it can't save" with scenarios {
  with_tool(() => {
    expect run_command("pack in -s stations -o nowhere/out").exit_code == 3
  })
}

test "an output that can't even be looked at is one that can't be saved" with scenarios {
  with_tool(() => {
    main_host().edit_disk(disk => disk.denied.push("out"))
    expect run_command("pack in -s stations -o out")
      == CommandResult { exit_code: 3, stderr: "paver: can't write: \"out\": access is denied\n" }
  })
}

test "whatever is wrong with a file, it's 2 for an input and 3 for the output" with scenarios {
  path = each("denied", "nowhere/file", "in/file", ".", "file/", "long".repeat(100))
  with_tool(() => {
    main_host().edit_disk(disk => disk.denied.push("denied"))
    expect run_command("pack in -s stations -o {path}").exit_code == 3

    write_file("out", "old")
    for command in [
      "pack -s stations -o out",
      "pack in -o out -s",
      "plan -s stations",
      "plan in -s",
      "decode",
      "instants",
      "gaps",
    ] {
      expect run_command("{command} {path}").exit_code == 2
    }
  })
}

test "whatever fails, the broadcast is saved whole or not at all" with scenarios {
  with_tool(() => check_all_or_nothing("pack in -s stations -o out"))
}

test "a reader that goes away ends the tool quietly, with 141" with scenarios {
  with_tool(() => {
    _ = packed_example()
    process = start_command("decode out")
    process.close_output()
    expect process.wait_for_exit(1m) == 141
  })
}

// ## Planning for a narrow radio

test "plan lists what each instant loses, and says what would lose nothing" with scenarios {
  with_tool(() => {
    expect run_command("plan in -s stations --frame-bytes 128 --max-frames 1 -p 1 -p 5")
      == CommandResult {
        exit_code: 1,
        stdout: planned([
          "00.000Z,17,1,1,,,",
          "01.000Z,17,1,1,,,",
          "02.000Z,17,1,1,,,",
          "03.000Z,17,1,1,,,",
          "04.000Z,17,1,2,2,,",
          "05.000Z,17,1,2,2,,",
        ]),
        stderr: "dropped signal 2 from 2 of 6 instants\neverything fits in 2 frames an instant\n",
      }

    roomy = run_command("plan - -s stations --announce-every 1s", input: measurements_table)
    expect roomy.exit_code == 0 and roomy.stderr == "everything fits in 1 frame an instant\n"
  })
}

test "plan counts more frames than any radio allows" with scenarios {
  cells = every_pair(List.filled_by(64, i => i + 1), List.filled_by(32, i => i + 1))
  dropped = List.filled_by(29, i => "{i + 3}").join(" ")
  with_tool(() => {
    write_tables(instant_rows("00", 17, cells))
    shown = run_command("plan in -s stations --frame-bytes 50 --max-frames 255 -p 32")
    expect shown.stdout == planned(["00.000Z,17,192,2048,{dropped},,"])
    expect shown.stderr.lines().last() == "everything fits in 2,048 frames an instant"
  })
}

test "plan refuses what pack does, and prints no rows" with scenarios {
  arguments = each(
    "stations -s stations",
    "in -s in",
    "in -s stations --frame-bytes 50 --max-frames 3",
    "in -s stations --frame-bytes 50 --max-frames 3 --min-satellites 4",
    "in -s stations --min-satellites 0",
    "in -s stations --min-satellites 65",
    "in -s stations --max-frames 256",
    "in -s stations --announce-every 0s",
    "in -s stations --hold 0s",
    "in -s stations --hold 1500us",
  )

  with_tool(() => {
    refused = run_command("plan {arguments}")
    expect refused.exit_code == 2 and refused.stdout == ""
    expect refused == run_command("pack {arguments} -o out")
  })
}

test "plan takes no output file" with scenarios {
  with_tool(() => {
    expect run_command("plan in -s stations -o out").exit_code == 2
    expect read_file_bytes("out") is none
  })
}

// A frame of 72 bytes has room for three of these satellites.
fn crowded_sky() -> List<Text> {
  later = [(3, 1, 30), (9, 1, 44), (12, 1, 48), (20, 1, 46)]
  instant_rows("00.000", 17, [(3, 1, 40), (7, 1, 45), (9, 1, 40), (12, 1, 48), (20, 1, 35)])
    + instant_rows("00.000", 17, [(20, 2, 55), (30, 2, 60)])
    + instant_rows("01.000", 17, later)
    + instant_rows("03.000", 17, later)
    + instant_rows("04.000", 17, every_pair([3, 9], [1]))
}

const one_small_frame = "in -s stations --frame-bytes 72 --max-frames 1"

test "the weakest satellites are left out, and then the highest numbers" with scenarios {
  options = "{one_small_frame} --min-satellites {each(1, 3)}"
  drops = "dropped signal 2 from 1 of 4 instants\ndropped satellites from 3 of 4 instants\n"
  with_tool(() => {
    write_tables(crowded_sky())
    expect run_command("plan {options}") == CommandResult {
      exit_code: 1,
      stdout: planned([
        "00.000Z,17,1,3,2,,9 20",
        "01.000Z,17,1,2,,,3",
        "03.000Z,17,1,2,,,3",
        "04.000Z,17,1,1,,,",
      ]),
      stderr: "{drops}everything fits in 3 frames an instant\n",
    }

    expect run_command("pack {options} -o out")
      == CommandResult { stderr: "packed 4 instants into 5 frames, 308 bytes\n{drops}" }
  })
}

test "too few satellites refuse the table, but only where some must be left out" with scenarios {
  with_tool(() => {
    write_tables(crowded_sky())
    expect run_command("plan {one_small_frame} --min-satellites 4") == refusal(
      "station 17 at 2027-01-07T08:00:00.000Z: the best signal fits for only 3 satellites, so raise --frame-bytes or --max-frames, or lower --min-satellites"
    )

    write_tables(instant_rows("00", 17, every_pair([3, 7, 9], [1, 2])))
    expect run_command("plan {one_small_frame} --min-satellites 64").stdout
      == planned(["00.000Z,17,1,2,2,,"])
  })
}

fn too_few_at(seconds: Str, left: Str) -> CommandResult {
  refusal(
    "station 17 at 2027-01-07T08:00:{seconds}Z: dropping the signals that are crowded out or held would leave only {left}, so raise --frame-bytes or --max-frames, or lower --min-satellites"
  )
}

const at_least_four = "in -s stations --frame-bytes 100 --max-frames 1 --min-satellites 4"

test "a crowded-out signal doesn't take an instant below --min-satellites" with scenarios {
  cells = every_pair([1], [1]) + every_pair([2, 3, 4, 5, 6, 7, 8, 9], [2])
  with_tool(() => {
    write_tables(instant_rows("00", 17, cells))
    write_file("out", "old")
    expect run_command("pack {at_least_four} -o out") == too_few_at("00.000", "1 satellite")
    expect read_file("out") == "old"
  })
}

test "a held signal doesn't either, but an instant that loses no satellite may have few"
    with scenarios {
  with_tool(() => {
    write_tables(
      instant_rows("00", 17, every_pair([1, 2, 3, 4], [1]) + every_pair([5, 6], [2]))
        + instant_rows("01", 17, every_pair([1, 2, 3], [1]) + every_pair([5], [2]))
        + instant_rows("05", 17, every_pair([1, 2, 3], [1, 2]))
    )

    expect run_command("plan {at_least_four}") == CommandResult {
      exit_code: 1,
      stdout: planned(["00.000Z,17,1,2,2,,", "01.000Z,17,1,1,,,", "05.000Z,17,1,2,2,,"]),
      stderr: "dropped signal 2 from 2 of 3 instants\neverything fits in 2 frames an instant\n",
    }

    expect run_command("plan {at_least_four} --hold 2s") == too_few_at("01.000", "3 satellites")
  })
}

test "a hold keeps the satellites of the previous instant, if that was recent" with scenarios {
  options = "{one_small_frame} --min-satellites 3 --hold 2s"
  rows = crowded_sky()
  with_tool(() => {
    write_tables(rows)
    shown = run_command("plan {options}")
    expect shown.exit_code == 1
    expect shown.stdout == planned([
      "00.000Z,17,1,3,2,,9 20",
      "01.000Z,17,1,2,,,9",
      "03.000Z,17,1,2,,,3",
      "04.000Z,17,1,1,,,",
    ])

    packed = run_command("pack {options} -o out")
    expect packed.exit_code == 0 and packed.stdout == ""
    expect packed.stderr.lines().last() == "dropped satellites from 3 of 4 instants"

    sent = [0, 1, 3, 7, 9, 10, 12, 13, 14, 15, 16].map(at => "{rows[at]},{morning_position}\n")
    expect run_command("decode out") == CommandResult {
      stdout: reports.measurements_header + sent.join(""),
      stderr: "released 4 of 4 instants\n",
    }
  })
}

test "a signal waits from the last time that its own station crowded it out" with scenarios {
  (few, many) = (every_pair([3, 7], [1, 2]), every_pair([3, 7, 9], [1, 2]))
  command = "plan in -s stations --frame-bytes 83 --hold 3s"
  with_tool(() => {
    write_tables(
      ["00", "02", "05.999", "06"].flat_map(seconds => instant_rows(seconds, 17, few))
        + ["01", "03"].flat_map(seconds => instant_rows(seconds, 17, many))
        + instant_rows("02", 18, few)
    )

    expect run_command("{command} --max-frames 1") == CommandResult {
      exit_code: 1,
      stdout: planned([
        "00.000Z,17,1,1,,,", "01.000Z,17,1,2,2,,", "02.000Z,17,1,1,,2,", "02.000Z,18,1,1,,,",
        "03.000Z,17,1,2,2,,", "05.999Z,17,1,1,,2,", "06.000Z,17,1,1,,,",
      ]),
      stderr: "dropped signal 2 from 4 of 7 instants\neverything fits in 2 frames an instant\n",
    }

    expect run_command("{command} --max-frames 2") == CommandResult {
      stdout: planned([
        "00.000Z,17,1,1,,,", "01.000Z,17,2,2,,,", "02.000Z,17,1,1,,,", "02.000Z,18,1,1,,,",
        "03.000Z,17,2,2,,,", "05.999Z,17,1,1,,,", "06.000Z,17,1,1,,,",
      ]),
      stderr: "everything fits in 2 frames an instant\n",
    }
  })
}

test "a waiting signal holds back those below it, unless it's the best or absent" with scenarios {
  with_tool(() => {
    write_tables(
      instant_rows("00", 17, every_pair([3, 7], [1, 5]))
        + instant_rows("01", 17, every_pair([3], [1, 2, 5]))
        + instant_rows("02", 17, every_pair([3], [2, 5]))
        + instant_rows("03", 17, every_pair([3], [1, 2]))
        + instant_rows("04", 17, every_pair([3], [1, 2, 5, 7]))
    )

    shown = run_command("plan {one_small_frame} -p 5 --hold {each("10s", "100000000h")}")
    expect shown.exit_code == 1
    expect shown.stdout == planned([
      "00.000Z,17,1,2,1,,",
      "01.000Z,17,1,1,,1 2,",
      "02.000Z,17,1,1,,,",
      "03.000Z,17,1,1,,,",
      "04.000Z,17,1,2,7,1 2,",
    ])
  })
}

fn part_indexes(broadcast: [u8]) -> List<Int> {
  samples.messages_in(broadcast)
    .filter_map(heard => if heard is :part(part) { part.slot.index } else { none })
}

test "plan and pack both follow the plain model of a narrow radio" (seed: u64) with scenarios {
  var rng = random.new(seed)
  var instants = narrow_model.drawn_instants(edit rng)
  options = narrow_model.drawn_options(edit rng)

  // One instant can refuse a table, so most tables would otherwise try nothing else.
  if rng.below(2) == 0 { instants = narrow_model.without_refused(instants, options) }
  header = reports.measurements_header
  with_tool(() => {
    write_file("stations", narrow_model.stations)
    write_file("in", header + narrow_model.as_measured(instants.reversed()))
    shown = run_command("plan {narrow_model.as_arguments(options)}")
    packed = run_command("pack {narrow_model.as_arguments(options)} -o out")
    expected = narrow_model.outcomes(instants, options) catch refused {
      expect shown == packed and shown.exit_code == 2
      expect shown.stderr.starts_with("paver: station {refused.station} at {stamp(refused.time)}: ")
      if options.min_satellites is not none {
        expect shown.stderr.contains(" only {refused.satellites_left} satellite")
      }

      return
    }

    expect shown.stdout
      == plan_header + expected.map(each => narrow_model.as_planned(each, options)).join("")
    expect packed.exit_code == 0
    on_air = expected.map(each => narrow_model.on_air(each.sent, options))
    expect part_indexes(saved_broadcast()) == on_air.flat_map(each => each)

    losses = packed.stderr.lines()[1..]
    cut_short = on_air.count(indexes => indexes.size < 2 * Set.of(indexes).size)
    lacks_copies = options.send_twice and cut_short > 0
    expect lacks_copies
      == (losses.last() is some(line) and line.contains("to copy every frame in {cut_short} of "))
    expect shown.exit_code
      == if lacks_copies or expected.any(each => each.sent != each.instant.rows) { 1 } else { 0 }
    expect shown.stderr.lines().size == losses.size + 1
      and shown.stderr.lines()[..losses.size] == losses
    expect run_command("decode out").stdout
      == header + expected.map(each => narrow_model.as_decoded(each.instant, each.sent)).join("")
  })
}

// ## Sending each frame twice

// In frames of 72 bytes, these instants take two, one, one and three.
fn noisy_site() -> List<Text> {
  instant_rows("00.000", 17, every_pair([3, 7], [1, 2]))
    + instant_rows("00.000", 18, every_pair([3], [1]))
    + instant_rows("01.000", 17, every_pair([3, 7], [1]))
    + instant_rows("02.000", 17, every_pair([3, 7, 9], [1, 2]) + every_pair([12], [1]))
}

const small_frames = "in -s stations --frame-bytes 72 --announce-every 2s"

test "pack's summary counts the copies, and the reading commands don't" with scenarios {
  rows = noisy_site()
  decoded = rows.map(row => {
    position = if row.contains("Z,18,") {
      "3923000.0000,299000.0000,5003300.0000"
    } else {
      morning_position
    }

    "{row},{position}\n"
  })

  with_tool(() => {
    write_tables(rows)
    expect run_command("pack {small_frames} -o once")
      == CommandResult { stderr: "packed 4 instants into 10 frames, 520 bytes\n" }
    expect run_command("pack {small_frames} -o out --send-twice")
      == CommandResult { stderr: "packed 4 instants into 17 frames, 947 bytes\n" }
    expect run_command("decode out") == CommandResult {
      stdout: reports.measurements_header + decoded.join(""),
      stderr: "released 4 of 4 instants\n",
    }

    listed = run_command("instants out")
    expect listed.exit_code == 0
    expect rows_printed(listed) == [
      "2027-01-07T08:00:00.000Z,17,2,2,released,2027-01-07T08:00:00.000Z",
      "2027-01-07T08:00:00.000Z,18,1,1,released,2027-01-07T08:00:00.000Z",
      "2027-01-07T08:00:01.000Z,17,1,1,released,2027-01-07T08:00:01.000Z",
      "2027-01-07T08:00:02.000Z,17,3,3,released,2027-01-07T08:00:02.000Z",
    ]

    expect gap_rows(saved_broadcast()).is_empty()
  })
}

test "plan counts the copies in frames, and not in frames_needed" with scenarios {
  with_tool(() => {
    write_tables(noisy_site())
    expect run_command("plan {small_frames} --send-twice") == CommandResult {
      stdout: planned([
        "00.000Z,17,4,2,,,", "00.000Z,18,2,1,,,", "01.000Z,17,2,1,,,", "02.000Z,17,6,3,,,",
      ]),
      stderr: "everything fits in 3 frames an instant, or 6 sent twice\n",
    }

    expect run_command("plan {small_frames} --send-twice --max-frames 3") == CommandResult {
      exit_code: 1,
      stdout: planned([
        "00.000Z,17,3,2,,,", "00.000Z,18,2,1,,,", "01.000Z,17,2,1,,,", "02.000Z,17,3,3,,,",
      ]),
      stderr: "--max-frames left no room to copy every frame in 2 of 4 instants\n"
        + "everything fits in 3 frames an instant, or 6 sent twice\n",
    }
  })
}

test "plan doesn't say that everything fits when the copies don't" with scenarios {
  with_tool(() => {
    shown = run_command("plan in -s stations --send-twice --frame-bytes 100 --max-frames 2")
    expect shown.exit_code == 1
    expect shown.stderr.lines() == [
      "--max-frames left no room to copy every frame in 6 of 6 instants",
      "everything fits in 2 frames an instant, or 4 sent twice",
    ]
  })
}

test "one missing copy is enough for plan to exit with 1" with scenarios {
  with_tool(() => {
    write_tables(
      instant_rows("00", 17, every_pair([3, 7], [1, 2]))
        + instant_rows("01", 17, every_pair([3, 7], [1]))
    )

    expect run_command("plan in -s stations --frame-bytes 72 --max-frames 3 --send-twice")
      == CommandResult {
        exit_code: 1,
        stdout: planned(["00.000Z,17,3,2,,,", "01.000Z,17,2,1,,,"]),
        stderr: "--max-frames left no room to copy every frame in 1 of 2 instants\n"
          + "everything fits in 2 frames an instant, or 4 sent twice\n",
      }
  })
}

test "pack says how many instants had no room for all their copies" with scenarios {
  (max_frames, summary) = each(
    (2, "11 frames, 559 bytes\ndropped signal 2 from 1 of 4 instants\n"),
    (5, "16 frames, 897 bytes\n"),
  )

  cut_short = if max_frames == 2 { 2 } else { 1 }
  with_tool(() => {
    write_tables(noisy_site())
    expect run_command("pack {small_frames} -o out --send-twice --max-frames {max_frames}")
      == CommandResult {
        stderr: "packed 4 instants into {summary}"
          + "--max-frames left no room to copy every frame in {cut_short} of 4 instants\n",
      }
  })
}

test "what's left after drops and holds is sent twice" with scenarios {
  few = [(3, 1, 45), (3, 2, 45), (7, 1, 45)]
  with_tool(() => {
    write_tables(
      instant_rows("00.000", 17, every_pair([3, 7, 9], [1, 2]) + every_pair([12], [2]))
        + ["01.000", "02.000"].flat_map(seconds => instant_rows(seconds, 17, few))
    )

    expect run_command("plan in -s stations --frame-bytes 72 --max-frames 2 --hold 2s --send-twice")
      == CommandResult {
        exit_code: 1,
        stdout: planned(["00.000Z,17,2,3,2,,", "01.000Z,17,2,1,,2,", "02.000Z,17,2,1,,,"]),
        stderr: "dropped signal 2 from 2 of 3 instants\n"
          + "everything fits in 3 frames an instant, or 6 sent twice\n",
      }
  })
}

test "a copy saves the instant that a damaged frame would have cost" with scenarios {
  with_tool(() => {
    var broadcast = packed_example("--send-twice")
    damaged = last_part_offset(second: 1, times_sent: 2)
    broadcast[damaged + 43] ^= 1
    expect run_command("decode -", input: broadcast) == CommandResult {
      exit_code: 1,
      stdout: decoded_example(),
      stderr: "skipped 72 damaged bytes at offset {damaged}\nreleased 6 of 6 instants\n",
    }
  })
}

test "with nothing lost, the copies change nothing that's printed" (seed: u64) with scenarios {
  var rng = random.new(seed)
  instants = narrow_model.drawn_instants(edit rng)
  options = narrow_model.Options {
    ..narrow_model.drawn_options(edit rng),
    max_frames: 1 + rng.below(12),
    send_twice: false,
  }

  arguments = "{narrow_model.as_arguments(options)} --announce-every {1 + rng.below(5)}ms"
  followed = ["", "--station 9"][rng.below(2)]
  with_tool(() => {
    write_file("stations", narrow_model.stations)
    write_file("in", reports.measurements_header + narrow_model.as_measured(instants))
    once = run_command("pack {arguments} -o once")
    twice = run_command("pack {arguments} -o twice --send-twice")
    if once.exit_code != 0 {
      expect twice == once
      return
    }

    for command in ["decode", "instants", "gaps --max-age 1ms"] {
      expect run_command("{command} twice {followed}") == run_command("{command} once {followed}")
    }
  })
}
