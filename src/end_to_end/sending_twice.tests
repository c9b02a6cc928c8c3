// What --send-twice adds to a broadcast, and what it leaves alone.
import random
import server/scenarios { CommandResult, run_command, write_file }
import ../main { with_tool }
import ../reports
import ./commands { gap_rows, rows_printed, saved_broadcast }
import ./example { decoded_example, last_part_offset, packed_example }
import ./narrow_model
import ./tables { every_pair, instant_rows, morning_position, planned, write_tables }

// In frames of 72 bytes, these instants take two, one, one and three.
fn noisy_site() -> List<Text> {
  instant_rows("00.000", 17, every_pair([3, 7], [1, 2]))
    + instant_rows("00.000", 18, every_pair([3], [1]))
    + instant_rows("01.000", 17, every_pair([3, 7], [1]))
    + instant_rows("02.000", 17, every_pair([3, 7, 9], [1, 2]) + every_pair([12], [1]))
}

const small_frames = "in -s stations --frame-bytes 72 --announce-every 2s"

test "pack's summary counts the copies, and the reading commands don't" with scenarios {
  rows = noisy_site()
  decoded = rows.map(row => {
    position = if row.contains("Z,18,") {
      "3923000.0000,299000.0000,5003300.0000"
    } else {
      morning_position
    }

    "{row},{position}\n"
  })

  with_tool(() => {
    write_tables(rows)
    expect run_command("pack {small_frames} -o once")
      == CommandResult { stderr: "packed 4 instants into 10 frames, 520 bytes\n" }
    expect run_command("pack {small_frames} -o out --send-twice")
      == CommandResult { stderr: "packed 4 instants into 17 frames, 947 bytes\n" }
    expect run_command("decode out") == CommandResult {
      stdout: reports.measurements_header + decoded.join(""),
      stderr: "released 4 of 4 instants\n",
    }

    listed = run_command("instants out")
    expect listed.exit_code == 0
    expect rows_printed(listed) == [
      "2027-01-07T08:00:00.000Z,17,2,2,released,2027-01-07T08:00:00.000Z",
      "2027-01-07T08:00:00.000Z,18,1,1,released,2027-01-07T08:00:00.000Z",
      "2027-01-07T08:00:01.000Z,17,1,1,released,2027-01-07T08:00:01.000Z",
      "2027-01-07T08:00:02.000Z,17,3,3,released,2027-01-07T08:00:02.000Z",
    ]

    expect gap_rows(saved_broadcast()).is_empty()
  })
}

test "plan counts the copies in frames, and not in frames_needed" with scenarios {
  with_tool(() => {
    write_tables(noisy_site())
    expect run_command("plan {small_frames} --send-twice") == CommandResult {
      stdout: planned([
        "00.000Z,17,4,2,,,", "00.000Z,18,2,1,,,", "01.000Z,17,2,1,,,", "02.000Z,17,6,3,,,",
      ]),
      stderr: "everything fits in 3 frames an instant, or 6 sent twice\n",
    }

    expect run_command("plan {small_frames} --send-twice --max-frames 3") == CommandResult {
      exit_code: 1,
      stdout: planned([
        "00.000Z,17,3,2,,,", "00.000Z,18,2,1,,,", "01.000Z,17,2,1,,,", "02.000Z,17,3,3,,,",
      ]),
      stderr: "--max-frames left no room to copy every frame in 2 of 4 instants\n"
        + "everything fits in 3 frames an instant, or 6 sent twice\n",
    }
  })
}

test "plan doesn't say that everything fits when the copies don't" with scenarios {
  with_tool(() => {
    shown = run_command("plan in -s stations --send-twice --frame-bytes 100 --max-frames 2")
    expect shown.exit_code == 1
    expect shown.stderr.lines() == [
      "--max-frames left no room to copy every frame in 6 of 6 instants",
      "everything fits in 2 frames an instant, or 4 sent twice",
    ]
  })
}

test "one missing copy is enough for plan to exit with 1" with scenarios {
  with_tool(() => {
    write_tables(
      instant_rows("00", 17, every_pair([3, 7], [1, 2]))
        + instant_rows("01", 17, every_pair([3, 7], [1]))
    )

    expect run_command("plan in -s stations --frame-bytes 72 --max-frames 3 --send-twice")
      == CommandResult {
        exit_code: 1,
        stdout: planned(["00.000Z,17,3,2,,,", "01.000Z,17,2,1,,,"]),
        stderr: "--max-frames left no room to copy every frame in 1 of 2 instants\n"
          + "everything fits in 2 frames an instant, or 4 sent twice\n",
      }
  })
}

test "pack says how many instants had no room for all their copies" with scenarios {
  (max_frames, summary) = each(
    (2, "11 frames, 559 bytes\ndropped signal 2 from 1 of 4 instants\n"),
    (5, "16 frames, 897 bytes\n"),
  )

  cut_short = if max_frames == 2 { 2 } else { 1 }
  with_tool(() => {
    write_tables(noisy_site())
    expect run_command("pack {small_frames} -o out --send-twice --max-frames {max_frames}")
      == CommandResult {
        stderr: "packed 4 instants into {summary}"
          + "--max-frames left no room to copy every frame in {cut_short} of 4 instants\n",
      }
  })
}

test "what's left after drops and holds is sent twice" with scenarios {
  few = [(3, 1, 45), (3, 2, 45), (7, 1, 45)]
  with_tool(() => {
    write_tables(
      instant_rows("00.000", 17, every_pair([3, 7, 9], [1, 2]) + every_pair([12], [2]))
        + ["01.000", "02.000"].flat_map(seconds => instant_rows(seconds, 17, few))
    )

    expect run_command("plan in -s stations --frame-bytes 72 --max-frames 2 --hold 2s --send-twice")
      == CommandResult {
        exit_code: 1,
        stdout: planned(["00.000Z,17,2,3,2,,", "01.000Z,17,2,1,,2,", "02.000Z,17,2,1,,,"]),
        stderr: "dropped signal 2 from 2 of 3 instants\n"
          + "everything fits in 3 frames an instant, or 6 sent twice\n",
      }
  })
}

test "a copy saves the instant that a damaged frame would have cost" with scenarios {
  with_tool(() => {
    var broadcast = packed_example("--send-twice")
    damaged = last_part_offset(second: 1, times_sent: 2)
    broadcast[damaged + 43] ^= 1
    expect run_command("decode -", input: broadcast) == CommandResult {
      exit_code: 1,
      stdout: decoded_example(),
      stderr: "skipped 72 damaged bytes at offset {damaged}\nreleased 6 of 6 instants\n",
    }
  })
}

test "with nothing lost, the copies change nothing that's printed" (seed: u64) with scenarios {
  var rng = random.new(seed)
  instants = narrow_model.drawn_instants(edit rng)
  options = narrow_model.Options {
    ..narrow_model.drawn_options(edit rng),
    max_frames: 1 + rng.below(12),
    send_twice: false,
  }

  arguments = "{narrow_model.as_arguments(options)} --announce-every {1 + rng.below(5)}ms"
  followed = ["", "--station 9"][rng.below(2)]
  with_tool(() => {
    write_file("stations", narrow_model.stations)
    write_file("in", reports.measurements_header + narrow_model.as_measured(instants))
    once = run_command("pack {arguments} -o once")
    twice = run_command("pack {arguments} -o twice --send-twice")
    if once.exit_code != 0 {
      expect twice == once
      return
    }

    for command in ["decode", "instants", "gaps --max-age 1ms"] {
      expect run_command("{command} twice {followed}") == run_command("{command} once {followed}")
    }
  })
}
