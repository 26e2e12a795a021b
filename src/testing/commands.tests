// Runs the real main on a simulated machine, with the real library.
import server/scenarios { CommandResult, check_concurrent, read_file, run_command }
import ../main
import ../report { Entry, Report }
import ./streams { stream_text }

pub const needs_second = "interval 1: it needs a second reading, to show that --interval is right"

// Runs a test's commands on a machine that has streams for two units.
pub fn with_tool(scene: fn()) {
  t1 = stream_text([1.0, 1.0, 1.0, 1.0])
  t2 = stream_text([0.8, 1.4, 1.5, 0.6])
  scenarios.run(main.main, autostart: false, files: [("T1.csv", t1), ("wave/T2.csv", t2)], scene)
}

// `constants` names a file in testdata/, and `folder` is the report's.
pub fn command_line(arguments: Str, constants: Str = "constants", folder: Str = "out") -> Text {
  "--constants testdata/{constants}.txt --report {folder} {arguments}"
}

pub fn thermal(arguments: Str, constants: Str = "constants", folder: Str = "out") -> CommandResult {
  run_command(command_line(arguments, constants, folder))
}

// Checks that two runs at once act as if one ran after the other, or else one is turned away.
pub fn check_runs_at_once(first: Str, second: Str) {
  check_concurrent(command_line(first), command_line(second), busy: ["another run"])
}

// Returns the status, the resume point and the aging from a unit's row in the summary.
pub fn row(result: CommandResult, unit: Str) -> Text {
  line = result.stdout.lines().first_where(line => line.starts_with("{unit} ")) else return "no row"
  line.words().list()[1..4].join(" ")
}

pub fn saved_report(folder: Str = "out") -> Text {
  read_file("{folder}/report.json") else panic("no report was saved in {folder}")
}

pub fn saved_units(folder: Str = "out") -> Map<Text, Entry> {
  Report.decode(saved_report(folder)).units
}
