// These tests run the real main on a simulated machine, and try its files and streams. Those of
// what each command works out are in end_to_end/.
import server/scenarios {
  CommandResult, check_all_or_nothing, main_host, read_file, read_file_bytes, run_command,
  start_command, write_file,
}
import ./end_to_end/commands { refusal }
import ./end_to_end/example { measurements_table, packed_example, stations_table }

// Runs the scene on a machine that has the example's tables, in the files "in" and "stations".
pub fn with_tool(scene: fn()) {
  scenarios.run(main, autostart: false, () => {
    write_file("stations", stations_table)
    write_file("in", measurements_table)
    scene()
  })
}

test "pack says what it sent and what it dropped" with scenarios {
  with_tool(() => {
    // An announcement of 31 bytes, four frames of 128 and two of 150.
    expect run_command("pack in -s stations -o out")
      == CommandResult { stderr: "packed 6 instants into 7 frames, 843 bytes\n" }
    expect read_file_bytes("out")?.size == 843
    expect run_command(
      "pack - -s stations -o out --frame-bytes 128 --max-frames 1 -p 1 -p 5",
      input: measurements_table,
    ).stderr
      == "packed 6 instants into 7 frames, 775 bytes\ndropped signal 2 from 2 of 6 instants\n"
  })
}

test "a refused pack leaves the output as it was" with scenarios {
  with_tool(() => {
    write_file("out", "old")
    write_file("other", "station,x,y,z\n1,6378000,0,0\n")
    expect run_command("pack in -s other -o out")
      == refusal("in: line 2: this station isn't in the table of stations")
    expect run_command("pack none -s stations -o out")
      == refusal("\"none\": no such file or folder")
    expect run_command("pack - -s stations -o out", input: [0xff])
      == refusal("-: the table isn't UTF-8")
    expect run_command("pack out -s stations -o out") == refusal("--out is one of the inputs")
    expect run_command("pack in -s out -o out") == refusal("--out is one of the inputs")
    expect run_command("pack in -s stations -o out --frame-bytes 50 --max-frames 3") == refusal(
      "station 17 at 2027-01-07T08:00:04.000Z: even the best signal doesn't fit, so raise --frame-bytes or --max-frames"
    )

    for option in [
      "--frame-bytes 49",
      "--frame-bytes 1025",
      "--max-frames 0",
      "-p 33",
      "--announce-every 0s",
    ] {
      expect run_command("pack in -s stations -o out {option}").exit_code == 2
    }

    expect read_file("out") == "old"
  })
}

test "an input isn't replaced under another spelling of its name" with scenarios {
  with_tool(() => {
    table = read_file("in") else panic("the example is there")
    expect run_command("pack in -s stations -o ./in") == refusal("--out is one of the inputs")
    expect read_file("in") == table
  })
}

test "pack exits with 3 if it can't save" with scenarios {
  with_tool(() => {
    expect run_command("pack in -s stations -o nowhere/out").exit_code == 3
  })
}

test "an output that can't even be looked at is one that can't be saved" with scenarios {
  with_tool(() => {
    main_host().edit_disk(disk => disk.denied.push("out"))
    expect run_command("pack in -s stations -o out")
      == CommandResult { exit_code: 3, stderr: "paver: can't write: \"out\": access is denied\n" }
  })
}

test "whatever is wrong with a file, it's 2 for an input and 3 for the output" with scenarios {
  path = each("denied", "nowhere/file", "in/file", ".", "file/", "long".repeat(100))
  with_tool(() => {
    main_host().edit_disk(disk => disk.denied.push("denied"))
    expect run_command("pack in -s stations -o {path}").exit_code == 3

    write_file("out", "old")
    for command in [
      "pack -s stations -o out",
      "pack in -o out -s",
      "plan -s stations",
      "plan in -s",
      "decode",
      "instants",
      "gaps",
    ] {
      expect run_command("{command} {path}").exit_code == 2
    }
  })
}

test "whatever fails, the broadcast is saved whole or not at all" with scenarios {
  with_tool(() => check_all_or_nothing("pack in -s stations -o out"))
}

test "a reader that goes away ends the tool quietly, with 141" with scenarios {
  with_tool(() => {
    _ = packed_example()
    process = start_command("decode out")
    process.close_output()
    expect process.wait_for_exit(1m) == 141
  })
}
