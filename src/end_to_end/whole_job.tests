// One table is packed, and its broadcast is then read by each of the other commands.
import server/scenarios { CommandResult, run_command, write_file }
import ../main { with_tool }
import ../reports
import ./commands { refusal }
import ./tables { gaps_header, two_stations }

// Its rows and columns are out of order, its times are in three zones, and it has an extra column.
const untidy_table = """
  station,note,time,signal,satellite,strength,phase,range
  17,,2027-01-07T09:00:05+01:00,1,3,47,110537404.386,21034568.733
  18,"kerb, north",2027-01-07T03:00:03.25-05:00,2,7,41,-12.5,22000000
  17,,2027-01-07T08:00:00Z,1,3,48,110537399.386,21034567.733
  18,,2027-01-07T08:00:03.250Z,5,3,44,110537402,21034568.4
  17,trees,2027-01-07T08:00:01Z,1,3,48,110537400.386,21034567.933
  """

// Runs the scene with that table's broadcast in "out".
fn with_broadcast(scene: fn()) {
  with_tool(() => {
    write_file("stations", two_stations)
    expect run_command("pack - -s stations -o out", input: "{untidy_table}\n")
      == CommandResult { stderr: "packed 4 instants into 6 frames, 273 bytes\n" }
    scene()
  })
}

test "an untidy table decodes in order, in UTC and to full places" with scenarios {
  position = "3923000.0000,299000.0000,5003300.0000"
  with_broadcast(() => {
    expect run_command("decode out --station 18") == CommandResult {
      stdout: reports.measurements_header
        + "2027-01-07T08:00:03.250Z,18,3,5,21034568.400,110537402.000,44,{position}\n"
        + "2027-01-07T08:00:03.250Z,18,7,2,22000000.000,-12.500,41,{position}\n",
      stderr: "released 1 of 1 instant\n",
    }
  })
}

test "either station's sets count, within a period that's given in two zones" with scenarios {
  period = "--from 2027-01-07T07:59:59Z --to 2027-01-07T09:00:08+01:00"
  with_broadcast(() => {
    expect run_command("gaps out --max-age 1500ms {period}") == CommandResult {
      exit_code: 1,
      stdout: gaps_header
        + "2027-01-07T07:59:59.000Z,2027-01-07T08:00:00.000Z,1.000,0,0,0\n"
        + "2027-01-07T08:00:02.500Z,2027-01-07T08:00:03.250Z,0.750,0,0,0\n"
        + "2027-01-07T08:00:04.750Z,2027-01-07T08:00:05.000Z,0.250,0,0,0\n"
        + "2027-01-07T08:00:06.500Z,2027-01-07T08:00:08.000Z,1.500,0,0,0\n",
      stderr: "released 4 of 4 instants\n"
        + "4 gaps: no complete, fresh set for 3.500 of 9.000 seconds\n",
    }
  })
}

test "instants lists nothing for a station that wasn't heard, and exits with 1" with scenarios {
  with_broadcast(() => {
    expect run_command("instants out --station 5") == CommandResult {
      exit_code: 1,
      stdout: "time,station,frames_heard,frames_sent,status,released_at\n",
      stderr: "released 0 of 0 instants\n",
    }
  })
}

test "gaps refuses a period that begins just where the recording's ends" with scenarios {
  with_broadcast(() => {
    expect run_command("gaps out --from 2027-01-07T08:00:07Z")
      == refusal("there's no time from 2027-01-07T08:00:07.000Z to 2027-01-07T08:00:07.000Z")
  })
}
