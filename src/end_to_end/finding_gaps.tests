// What `gaps` shows, the period that it judges, and when it gives the all-clear.
import server/scenarios { CommandResult, run_command, write_file }
import ../main { with_tool }
import ../reports
import ./commands { gap_rows, pack_and_read, refusal, rows_printed }
import ./example { announcement_bytes, instant_offset, last_part_offset, packed_example }
import ./tables { gaps_header }

test "gaps shows when a lost frame left the paver with a stale set" with scenarios {
  with_tool(() => {
    var broadcast = packed_example()
    expect gap_rows(broadcast, "--max-age 1s").is_empty()
    broadcast.remove_range(last_part_offset(second: 1), instant_offset(second: 2))
    expect gap_rows(broadcast).is_empty()
    expect run_command("gaps - --max-age 1500ms", input: broadcast) == CommandResult {
      exit_code: 1,
      stdout: gaps_header + "2027-01-07T08:00:01.500Z,2027-01-07T08:00:02.000Z,0.500,1,0,0\n",
      stderr: "released 5 of 6 instants, 1 incomplete\n"
        + "1 gap: no complete, fresh set for 0.500 of 6.500 seconds\n",
    }
  })
}

test "a paver that misses the position has nothing until the next announcement" with scenarios {
  with_tool(() => {
    expect gap_rows(packed_example("--announce-every 3s")[announcement_bytes..])
      == ["00.000,03.000,3.000,0,0,3"]
    expect gap_rows(packed_example()[announcement_bytes..]) == ["00.000,07.000,7.000,0,6,0"]
  })
}

test "gaps at the edges of a recording are shown" with scenarios {
  shift = "--from 2027-01-07T08:00:01Z --to 2027-01-07T08:00:30Z"
  with_tool(() => {
    broadcast = packed_example()
    expect gap_rows(broadcast, shift) == ["07.000,30.000,23.000,0,0,0"]
    expect gap_rows([], shift) == ["01.000,30.000,29.000,0,0,0"]
    expect gap_rows(broadcast[..last_part_offset(second: 0)]) == ["00.000,02.000,2.000,1,0,0"]
    expect gap_rows(broadcast, "--station 5") == ["00.000,05.001,5.001,0,0,0"]
    expect gap_rows(broadcast, "--max-age 1000000h").is_empty()
  })
}

test "a recording that ends in static doesn't get an all-clear" with scenarios {
  with_tool(() => {
    // Only the first of the six instants is left.
    var broadcast = packed_example()
    static_from = instant_offset(second: 1)
    for edit byte in broadcast[static_from..] { byte = 0 }
    expect gap_rows(broadcast, "--to 2027-01-07T08:00:06Z") == ["02.000,06.000,4.000,0,0,0"]
    expect run_command("gaps -", input: broadcast) == CommandResult {
      exit_code: 1,
      stdout: gaps_header,
      stderr: "skipped 874 damaged bytes at offset {static_from}\nreleased 1 of 1 instant\n"
        + "0 gaps: no complete, fresh set for 0.000 of 2.000 seconds\n"
        + "the recording ends in damage, which may hide a gap, so give --to\n",
    }
  })
}

test "a recording of nothing but static is one gap" with scenarios {
  shift = "--from 2027-01-07T08:00:00Z --to 2027-01-07T08:00:30Z"
  with_tool(() => {
    expect run_command("gaps - {shift}", input: "static") == CommandResult {
      exit_code: 1,
      stdout: gaps_header + "2027-01-07T08:00:00.000Z,2027-01-07T08:00:30.000Z,30.000,0,0,0\n",
      stderr: "skipped 6 damaged bytes at offset 0\nreleased 0 of 0 instants\n"
        + "1 gap: no complete, fresh set for 30.000 of 30.000 seconds\n",
    }
  })
}

test "damage at either end is doubted, unless that end's time is given" with scenarios {
  (head, tail) = (each("", "?"), each("", "?"))
  from = each("", "--from 2027-01-07T08:00:00Z")
  to = each("", "--to 2027-01-07T08:00:06Z")
  (doubts_start, doubts_end) = (head != "" and from == "", tail != "" and to == "")
  with_tool(() => {
    sent = packed_example()
    between = instant_offset(second: 1)
    recording = concat([head, sent[..between], "?", sent[between..], tail])
    shown = run_command("gaps - {from} {to}", input: recording)
    expect shown.stderr.contains("give --from") == doubts_start
    expect shown.stderr.contains("give --to") == doubts_end
    expect shown.exit_code == if doubts_start or doubts_end { 1 } else { 0 }
  })
}

test "gaps refuses a period that it can't judge" with scenarios {
  with_tool(() => {
    _ = packed_example()
    expect run_command("gaps in")
      == refusal("the broadcast has no good frames, so --from is needed")
    expect run_command("gaps out --to 1960-01-01T00:00:00Z") == refusal(
      "--to must look like 2027-01-07T08:00:00Z, and be a whole millisecond from 1970 on, outside a leap second (see --help)"
    )
    expect run_command("gaps out --from 2027-01-07T09:00:00Z")
      == refusal("there's no time from 2027-01-07T09:00:00.000Z to 2027-01-07T08:00:07.000Z")
  })
}

test "gaps doesn't move a leap second past a gap" with scenarios {
  with_tool(() => {
    write_file("in", "{reports.measurements_header}2017-01-01T00:00:00.9Z,17,1,1,0,0,0,,,")
    _ = pack_and_read()
    expect run_command("gaps out --from 2017-01-01T00:00:00Z").exit_code == 1
    expect run_command("gaps out --from 2016-12-31T23:59:60.9Z").exit_code == 2
  })
}

test "a time means the same in an option as in a table, or both refuse it" with scenarios {
  second = each("2016-12-31T23:59:59", "2016-12-31 23:59:60", "1969-12-31T23:59:59")
  text = second + each("", ".5", ".0005", ".5000000000", ".0000000005") + each("Z", "-01:00", "")
  with_tool(() => {
    write_file("in", "{reports.measurements_header}{text},17,1,1,0,0,0,,,")
    from = run_command("gaps - --from '{text}' --to 9999-01-01T00:00:00Z")
    to = run_command("gaps - --from 1970-01-01T00:00:00Z --to '{text}'")
    if run_command("pack in -s stations -o out").exit_code == 0 {
      packed = rows_printed(run_command("decode out"))[0].split(',').first()
      expect rows_printed(from)[0].split(',').get(0) == packed
      expect rows_printed(to)[0].split(',').get(1) == packed
    } else {
      expect from.exit_code == 2 and to.exit_code == 2
    }
  })
}
