// These tests run the real main on a simulated machine.
import server/scenarios {
  CommandResult, check_all_or_nothing, read_file, read_file_bytes, run_command, write_file,
}

const stations_table: [u8] = embed "../examples/stations.csv"
const measurements_table: [u8] = embed "../examples/measurements.csv"

fn with_tool(scene: fn()) {
  scenarios.run(main, autostart: false, () => {
    write_file("stations", stations_table)
    write_file("in", measurements_table)
    scene()
  })
}

fn refusal(reason: Str) -> CommandResult {
  CommandResult { exit_code: 2, stderr: "paver: {reason}\n" }
}

test "pack says what it sent and what it dropped" with scenarios {
  with_tool(() => {
    // An announcement of 31 bytes, four frames of 128 and two of 150.
    expect run_command("pack in -s stations -o out")
      == CommandResult { stderr: "packed 6 instants into 7 frames, 843 bytes\n" }
    expect read_file_bytes("out")?.size == 843
    expect run_command(
      "pack - -s stations -o out --frame-bytes 128 --max-frames 1 -p 1 -p 5",
      input: measurements_table,
    ).stderr
      == "packed 6 instants into 7 frames, 775 bytes\ndropped signal 2 from 2 of 6 instants\n"
  })
}

test "a refused pack leaves the output as it was" with scenarios {
  with_tool(() => {
    write_file("out", "old")
    write_file("other", "station,x,y,z\n1,0,0,0\n")
    expect run_command("pack in -s other -o out")
      == refusal("in: line 2: this station isn't in the table of stations")
    expect run_command("pack none -s stations -o out")
      == refusal("\"none\": no such file or folder")
    expect run_command("pack - -s stations -o out", input: [0xff])
      == refusal("-: the table isn't UTF-8")
    expect run_command("pack out -s stations -o out") == refusal("--out is one of the inputs")
    expect run_command("pack in -s out -o out") == refusal("--out is one of the inputs")
    expect run_command("pack in -s stations -o out --frame-bytes 50 --max-frames 3") == refusal(
      "station 17 at 2027-01-07T08:00:04.000Z: even the best signal doesn't fit, so raise --frame-bytes or --max-frames"
    )

    for option in [
      "--frame-bytes 49",
      "--frame-bytes 1025",
      "--max-frames 0",
      "-p 33",
      "--announce-every 0s",
    ] {
      expect run_command("pack in -s stations -o out {option}").exit_code == 2
    }

    expect read_file("out") == "old"
  })
}

test "pack exits with 3 if it can't save" with scenarios {
  with_tool(() => {
    expect run_command("pack in -s stations -o nowhere/out").exit_code == 3
  })
}

test "whatever fails, the broadcast is saved whole or not at all" with scenarios {
  with_tool(() => check_all_or_nothing("pack in -s stations -o out"))
}
