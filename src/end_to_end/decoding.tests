// What `decode` and `instants` print, for whole and damaged broadcasts.
import server/scenarios { CommandResult, run_command, write_file }
import ../frame
import ../main { with_tool }
import ../reports
import ../samples
import ../station
import ./commands { pack_and_read }
import ./example {
  announcement_bytes, decoded_example, instant_offset, last_part_offset, packed_example,
}
import ./tables { stamp }

test "decode gives back the table, which packs into the same bytes" with scenarios {
  with_tool(() => {
    broadcast = packed_example()
    expect run_command("decode out")
      == CommandResult { stdout: decoded_example(), stderr: "released 6 of 6 instants\n" }
    write_file("in", decoded_example())
    expect packed_example() == broadcast
  })
}

test "one damaged frame withholds its whole instant, and no other" with scenarios {
  with_tool(() => {
    var broadcast = packed_example()
    damaged = last_part_offset(second: 1)
    broadcast[damaged + 9] ^= 1
    expect run_command("decode -", input: broadcast) == CommandResult {
      exit_code: 1,
      stdout: decoded_example(without: "08:00:01"),
      stderr: "skipped 72 damaged bytes at offset {damaged}\nreleased 5 of 6 instants, 1 incomplete\n",
    }

    first_two = broadcast[..instant_offset(second: 2)]
    expect run_command("instants -", input: first_two).stdout.lines() == [
      "time,station,frames_heard,frames_sent,status,released_at",
      "2027-01-07T08:00:00.000Z,17,2,2,released,2027-01-07T08:00:00.000Z",
      "2027-01-07T08:00:01.000Z,17,1,2,incomplete,",
    ]
  })
}

test "damage is reported even if it cost no instant" with scenarios {
  with_tool(() => {
    broadcast = concat(["?", packed_example(), "??"])
    expect run_command("decode -", input: broadcast) == CommandResult {
      exit_code: 1,
      stdout: decoded_example(),
      stderr: "skipped 1 damaged byte at offset 0\n"
        + "skipped 2 damaged bytes at offset {broadcast.size - 2}\nreleased 6 of 6 instants\n",
    }
  })
}

test "a moved base's measurements aren't paired with its old position" with scenarios {
  with_tool(() => {
    before = packed_example()
    write_file("stations", "station,x,y,z\n17,3922900,298873,5003400\n")
    broadcast = concat([before[..announcement_bytes], packed_example()[announcement_bytes..]])
    expect run_command("decode -", input: broadcast) == CommandResult {
      exit_code: 1,
      stdout: reports.measurements_header,
      stderr: "released 0 of 6 instants, 6 with no base position\n",
    }

    expect run_command("instants -", input: broadcast).stdout.lines()[1]
      == "2027-01-07T08:00:00.000Z,17,2,2,no_position,"
  })
}

test "two stations keep their own positions, and the extreme values survive" with scenarios {
  low = "1970-01-01T00:00:00.000Z,0,1,1,0.000,-549755813.888,0,-6399999.9999,0.0000,-0.0001\n"
  high = "9999-12-31T23:59:59.999Z,65535,64,32,1099511627.775,549755813.887,255,1.0000,2.0000,6399999.9999\n"
  header = reports.measurements_header
  with_tool(() => {
    write_file("stations", "station,x,y,z\n65535,1,2,6399999.9999\n0,-6399999.9999,0,-0.0001\n")
    write_file("in", header + high + low)
    _ = pack_and_read()
    expect run_command("decode out").stdout == header + low + high
    expect run_command("decode out --station 65535")
      == CommandResult { stdout: header + high, stderr: "released 1 of 1 instant\n" }
    expect run_command("decode out --station 5")
      == CommandResult { exit_code: 1, stdout: header, stderr: "released 0 of 0 instants\n" }
  })
}

test "a saved broadcast decodes, whatever its position" with scenarios {
  (position, printed) = each(
    (station.Position { x: -54975581.3888, y: 0, z: -0.0001 }, "-54975581.3888,0.0000,-0.0001"),
    (station.Position { x: 1, y: 2, z: 54975581.3887 }, "1.0000,2.0000,54975581.3887"),
    (station.Position { x: 0, y: 0, z: 0 }, "0.0000,0.0000,0.0000"),
  )

  site = station.Site { station: station.Station(17), position }
  part = samples.parts_of(samples.observed(site, 0, samples.sky(1, 1)))[0]
  with_tool(() => {
    write_file("saved", samples.announcement_frame(site, 0) + frame.encode(:part(part)))
    expect run_command("decode saved") == CommandResult {
      stdout: "{reports.measurements_header}{stamp(0)},17,1,1,101.000,-101.000,2,{printed}\n",
      stderr: "released 1 of 1 instant\n",
    }
  })
}
