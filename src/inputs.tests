import ./samples { measured, observed, site_at }

fn read_rows(rows: [Str]) -> List<Observation> {
  positions = read_stations("station,x,y,z\n1,6378010,0,0\n2,6378020,0,0\n")
  read_observations(
    "time,station,satellite,signal,range,phase,strength\n" + rows.join("\n"),
    positions,
  )
}

test "rows in any order are grouped into instants" {
  found = read_rows([
    "1970-01-01T00:00:02Z,1,1,2,102,-201,3",
    "1970-01-01T00:00:01Z,2,3,1,301,-103,4",
    "1970-01-01T00:00:01Z,1,1,2,102,-201,3",
    "1970-01-01T01:00:01+01:00,2,1,2,102.000,-201,3",
  ])

  expect found == [
    observed(site_at(1, 6_378_010), 1000, [measured(1, 2)]),
    observed(site_at(2, 6_378_020), 1000, [measured(1, 2), measured(3, 1)]),
    observed(site_at(1, 6_378_010), 2000, [measured(1, 2)]),
  ]
}

test "a value that a frame can't carry exactly is refused" {
  cells = each(
    "65536,1,1,0,0,0",
    "1,0,1,0,0,0",
    "1,65,1,0,0,0",
    "1,1,0,0,0,0",
    "1,1,33,0,0,0",
    "1,1,1,-0.001,0,0",
    "1,1,1,1099511627.776,0,0",
    "1,1,1,0.0001,0,0",
    "1,1,1,0,549755813.888,0",
    "1,1,1,0,-549755813.889,0",
    "1,1,1,0,,0",
    "1,1,1,0,0,256",
    "1,1,1,0,0,4.5",
  )

  expect read_rows(["1970-01-01T00:00:01Z,{cells}"]) fails csv.RecordError { line: 2, .. }
}

test "a table that's ambiguous or incomplete is refused" {
  row = "1970-01-01T00:00:01Z,1,1,1,0,0,0"
  expect read_rows([row, row]) fails Problem.repeated_cell(3)
  expect read_rows(["1970-01-01T00:00:01Z,3,1,1,0,0,0"]) fails Problem.unknown_station(2)
  expect read_rows(["noon,1,1,1,0,0,0"]) fails Problem.bad_time(2)
  expect read_rows([]) fails Problem.no_rows
  expect read_stations(
    "station,x,y,z\n1,6378000,0,0\n1,6378000,0,1"
  ) fails Problem.repeated_station(3)
  expect read_stations("") fails Problem.no_rows
}
