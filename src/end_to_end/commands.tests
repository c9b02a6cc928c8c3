// Helpers that run a command, and read what it printed or saved.
import server/scenarios { CommandResult, read_file_bytes, run_command }

// Packs the files "in" and "stations" into "out", and returns that broadcast.
pub fn pack_and_read(options: Str = "") -> List<u8> {
  expect run_command("pack in -s stations -o out {options}").exit_code == 0
  saved_broadcast()
}

pub fn saved_broadcast() -> List<u8> { read_file_bytes("out") else panic("pack succeeded") }

pub fn refusal(reason: Str) -> CommandResult {
  CommandResult { exit_code: 2, stderr: "paver: {reason}\n" }
}

pub fn rows_printed(run: CommandResult) -> List<Text> {
  run.stdout.lines()[1..].map(row => "{row}")
}

// Returns the rows of the table of gaps, with their times cut down to the seconds.
pub fn gap_rows(broadcast: [u8], options: Str = "") -> List<Text> {
  run = run_command("gaps - {options}", input: broadcast)
  rows = rows_printed(run).map(row => row.replace("2027-01-07T08:00:", "").replace("Z", ""))
  expect run.exit_code == if rows.is_empty() { 0 } else { 1 }
  rows
}
