// Which tables `pack` and `plan` refuse, and what they say of them.
import random
import server/scenarios { CommandResult, read_file, read_file_bytes, run_command, write_file }
import ../main { with_tool }
import ../reports
import ./commands { refusal }
import ./tables {
  measured_at, morning_position, planned, required_columns, stamp, two_stations, write_tables,
}

test "a satellite or a signal that's out of range is refused with its range" with scenarios {
  header = "{required_columns}\n"
  with_tool(() => {
    expect run_command(
      "pack - -s stations -o out",
      input: "{header}2027-01-07T08:00:00Z,17,65,1,0,0,0",
    ) == refusal("-: satellite: must be 1 to 64, on line 2")
    expect run_command("pack in -s stations -o out -p 33")
      == refusal("--priority: must be 1 to 32 (see --help)")
  })
}

test "a table that's ambiguous or empty is refused with its line" with scenarios {
  header = "{required_columns}\n"
  row = "2017-01-01T00:00:00Z,17,1,1,0,0,0\n"
  command = "pack - -s stations -o out"
  with_tool(() => {
    expect run_command(command, input: "{header}2016-12-31T23:59:60Z,17,2,1,0,0,0\n{row}")
      == refusal(
        "-: line 2: the time must look like 2027-01-07T08:00:00Z, and be a whole millisecond from 1970 on, outside a leap second"
      )
    expect run_command(command, input: "{header}{row}{row}")
      == refusal("-: line 3: this instant already has a value for this satellite and signal")
    expect run_command(command, input: header) == refusal("-: the table has no rows")
    write_file("stations", "station,x,y,z\n17,6378000,0,0\n17,6378000,0,1\n")
    expect run_command(command, input: "{header}{row}")
      == refusal("stations: line 3: this station already has a position")
  })
}

test "a cell is repeated if it's the same station's at the same time, in any zone" with scenarios {
  with_tool(() => {
    write_tables([
      measured_at("08:00:00", 17),
      measured_at("08:00:00", 18),
      "2027-01-07T09:00:00+01:00,17,3,1,21034567.733,110537399.386,48",
    ])

    expect run_command("pack in -s stations -o out")
      == refusal("in: line 4: this instant already has a value for this satellite and signal")
    expect read_file_bytes("out") is none
  })
}

// ## Packing a table that gives its base's position

fn contradiction_on(line: Int) -> CommandResult {
  refusal(
    "in: line {line}: base_x, base_y or base_z differs from this station's position in the table of stations, so pack each setup separately, or remove those columns if the position is being corrected on purpose"
  )
}

test "a row isn't packed under a position that it contradicts" with scenarios {
  header = reports.measurements_header
  morning = "{measured_at("08:00:00", 17)},{morning_position}\n"
  moved = "{measured_at("13:00:00", 17)},3922904.5521,298873.0164,5003437.2310\n"
  unchecked = "{measured_at("08:00:01", 17)},,,\n"
  misplaced = "{measured_at("08:00:01", 18)},{morning_position}\n"
  with_tool(() => {
    write_file("stations", two_stations)
    write_file("in", header + morning + moved)
    expect run_command("pack in -s stations -o out") == contradiction_on(3)

    write_file("in", "base_z,{required_columns}\n5003637.2311,{measured_at("08:00:00", 17)}\n")
    expect run_command("pack in -s stations -o out") == contradiction_on(2)

    write_file("in", header + morning + unchecked + misplaced)
    expect run_command("pack in -s stations -o out") == contradiction_on(4)
    expect read_file_bytes("out") is none
  })
}

test "a row's position is compared as numbers, and its blank fields aren't" with scenarios {
  header = reports.measurements_header
  (first, later) = (measured_at("08:00:00", 17), measured_at("08:00:01", 17))
  neighbor = "{measured_at("08:00:00", 18)},3923000.0000,299000.0000,5003300.0000\n"
  with_tool(() => {
    write_file("stations", two_stations)
    write_file(
      "in",
      "{header}{first},3922604.5521,298873.0164,5003637.231\n{neighbor}{later},,298873.0164,\n",
    )
    expect run_command("pack in -s stations -o out")
      == CommandResult { stderr: "packed 3 instants into 5 frames, 212 bytes\n" }
    expect run_command("decode out") == CommandResult {
      stdout: "{header}{first},{morning_position}\n{neighbor}{later},{morning_position}\n",
      stderr: "released 3 of 3 instants\n",
    }
  })
}

// Fields that leave a coordinate of this many meters uncontradicted.
fn agreeing_fields(meters: Int) -> List<Text> {
  ["", " ", "\"\"", "{meters}", "{meters}.0000", "{meters}.000000", " {meters} ", "{meters}0e-1"]
}

// The numbers in the test below are 1 apart between axes, and 10 apart between stations.
fn contradicting_fields(meters: Int) -> List<Text> {
  [0, -meters, meters - 1, meters + 1, meters - 10, meters + 10].map(other => "{other}")
    + [".0001", ".00001", ".00000000000000000001", "0".repeat(9), "0".repeat(30), " m"].map(
      suffix => "{meters}{suffix}"
    )
    + ["NaN", "-"]
}

test "a table is packed just when no field contradicts its station" (seed: u64) with scenarios {
  var rng = random.new(seed), axes = [("base_x", 1), ("base_y", 2), ("base_z", 3)].map(axis => axis)
  rng.shuffle(edit axes)
  axes.truncate(rng.below(4))

  var plain = "{required_columns}\n"
  var table = axes.map(((name, _)) => "{name},").join("") + plain
  var first_wrong_line: Int? = none
  for line in 2..8 {
    number = 1 + rng.below(2)
    for (_, axis) in axes {
      is_wrong = rng.below(10) == 0
      meters = 3_670_000 + 10 * number + axis
      fields = if is_wrong { contradicting_fields(meters) } else { agreeing_fields(meters) }
      table.add("{fields[rng.below(fields.size)]},")
      if is_wrong and first_wrong_line is none { first_wrong_line = line }
    }

    // Rows share instants, and aren't in order of time.
    row = "{stamp(rng.below(2))},{number},{line},1,0,0,0\n"
    table.add(row)
    plain.add(row)
  }

  with_tool(() => {
    write_file("stations", "station,x,y,z\n1,3670011,3670012,3670013\n2,3670021,3670022,3670023\n")
    write_file("in", table)
    write_file("out", "old")
    packed = run_command("pack in -s stations -o out")
    if first_wrong_line is some(line) {
      expect packed == contradiction_on(line)
      expect read_file("out") == "old"
    } else {
      expect packed == run_command("pack - -s stations -o plain", input: plain)
      expect read_file_bytes("out") == read_file_bytes("plain")
      expect packed.exit_code == 0
    }
  })
}

fn misspelling_of(name: Str) -> CommandResult {
  refusal("in: a header is nearly {name}, so spell it just that way, with no capitals or spaces")
}

test "a nearly right header doesn't let a wrong position through" with scenarios {
  header = "{required_columns},base_x,Base_y,base_z\n"
  with_tool(() => {
    write_file(
      "in",
      "{header}{measured_at("08:00:00", 17)},3922604.5521,299233.0164,5003637.2310\n",
    )
    expect run_command("pack in -s stations -o out") == misspelling_of("base_y")
    expect read_file_bytes("out") is none
  })
}

// Draws capitals for a header, and spaces to go around it.
fn respelled(edit rng: random.Rng, name: Str) -> Text {
  spaces = ["", "", "", "", " ", "  ", "\t", "\u{a0}"]
  var header = "{spaces[rng.below(spaces.size)]}"
  for at in 0..name.size {
    letter = name[at..at + 1]
    header.add(if rng.below(8) == 0 { letter.upper_ascii() } else { letter })
  }

  header + spaces[rng.below(spaces.size)]
}

test "a column that reads as the base's is never ignored, and any other is" (seed: u64)
    with scenarios {
  var rng = random.new(seed)
  (checked, others) = (["base_x", "base_y", "base_z"], ["base_xy", "base x", "base_", "my_base_z"])
  name = if rng.below(3) > 0 { checked[rng.below(3)] } else { others[rng.below(4)] }
  header = respelled(edit rng, name)
  quote = ["", "\""][rng.below(2)]
  field = ["", "5"][rng.below(2)]

  // The column goes anywhere among those of decode's table.
  var columns = reports.measurements_header.trim().split(',').map(each => "{each}")
  var cells = "{measured_at("08:00:00", 17)},{morning_position}".split(',').map(each => "{each}")
  kept = if header == name { 7 } else { 7 + rng.below(4) }
  at = rng.below(kept + 1)
  columns.insert(at, "{quote}{header}{quote}")
  cells.insert(at, field)
  with_tool(() => {
    write_file("in", "{columns[..=kept].join(",")}\n{cells[..=kept].join(",")}\n")
    write_file("out", "old")
    shown = run_command("plan in -s stations")
    packed = run_command("pack in -s stations -o out")
    if others.has(name) or (header == name and field == "") {
      expect packed.exit_code == 0 and shown.exit_code == 0
    } else {
      expect packed == if header == name { contradiction_on(2) } else { misspelling_of(name) }
      expect shown == packed and read_file("out") == "old"
    }
  })
}

// ## Positions that aren't on Earth

fn off_earth_on(line: Int) -> CommandResult {
  refusal(
    "stations: line {line}: this position isn't 6,300 to 6,400 km from the Earth's center, so give x, y and z in Earth-centered meters"
  )
}

test "a latitude, longitude and height aren't broadcast as meters" with scenarios {
  with_tool(() => {
    write_file("stations", "station,x,y,z\n17,52.0116,4.3571,45.2\n")
    expect run_command("pack in -s stations -o out") == off_earth_on(2)
    expect read_file_bytes("out") is none
  })
}

test "the first row that's off the Earth is named, even if it isn't used" with scenarios {
  position =
    each("0,-3840000,5120000.0001", "6299999.9999,0,0", "3922604552.1,298873016.4,5003637231")
  with_tool(() => {
    write_file("stations", "station,x,y,z\n17,3780000,0,-5040000\n18,{position}\n19,0,0,0\n")
    write_file("out", "old")
    expect run_command("plan in -s stations") == off_earth_on(3)
    expect run_command("pack in -s stations -o out") == off_earth_on(3)
    expect read_file("out") == "old"
  })
}

test "stations at exactly 6,300 and 6,400 km pass" with scenarios {
  header = "{required_columns},Base_xy\n"
  with_tool(() => {
    write_file("stations", "station,x,y,z\n17,3780000,0,-5040000\n18,0,-3840000,5120000\n")
    write_file("in", "{header}{measured_at("08:00:00", 17)},1\n{measured_at("08:00:00", 18)},2\n")
    expect run_command("plan in -s stations") == CommandResult {
      stdout: planned(["00.000Z,17,1,1,,,", "00.000Z,18,1,1,,,"]),
      stderr: "everything fits in 1 frame an instant\n",
    }
  })
}
