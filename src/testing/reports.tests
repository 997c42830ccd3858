// Runs the command on a model, and reads its reports. Call these inside `main.with_tool`.
import json { Json }
import server/scenarios { CommandResult, run_command }
import ./test_model { TestModel }

// A line of --json.
pub data Reported {
  faults: List<Text>,
  given: Text?,
  verdict: Text,
  sizes: List<ReportedSize> = [],
  reason: Text?,
  solution: Solved?,
}

Reported is Json

pub data Solved {
  temperatures_c: Map<Text, F64>,
  misses: List<ReportedMiss>,
  heaters: List<ReportedHeater>,
  heat_in: List<ReportedPath>,
  heat_out: List<ReportedPath>,
}

pub data ReportedSize { fault: Text, at: F64, fits: List<[F64; 2]> }
pub data ReportedMiss { part: Text, miss_k: F64 }
pub data ReportedHeater { name: Text, state: Text, duty: F64, mean_power_w: F64 }
pub data ReportedPath { source: Text?, watts: F64, hops: List<ReportedHop> }
pub data ReportedHop { from: Text, to: Text, watts: F64 }

// The case's name and its verdict, as the text gives them.
pub fn Reported.name(self) -> Text {
  if @faults.is_empty() { "nominal" } else { @faults.join(" + ") }
}

pub fn Reported.label(self) -> Text { @verdict.replace("_", " ") }

pub fn Reported.solved(self) -> Solved { @solution else panic("{@name()} has no solution") }

// An undecided case has none.
pub fn Reported.temperatures(self) -> Map<Text, F64> {
  (@solution else return Map()).temperatures_c
}

// What the command prints for a model that it has to accept.
pub fn output_for(model: TestModel, options: Str = "") -> Text {
  result = run_command("- {options}", input: model.source())
  expect result.exit_code == 0 and result.stderr == ""
  result.stdout
}

pub fn json_lines(model: TestModel, options: Str = "") -> List<Text> {
  output = output_for(model, "--json {options}")
  lines = output.lines().map(line => copy line)
  expect output == lines.join("\n") + "\n"
  lines
}

pub fn reported(model: TestModel, options: Str = "") -> List<Reported> {
  json_lines(model, options).map(line => json.decode_strict<Reported>(line))
}

// Each case's verdict, and the temperature of its part named battery.
pub fn outcomes(model: TestModel, options: Str = "") -> List<Text> {
  reported(model, options)
    .map(line => "{line.name()}: {line.label()} at {line.temperatures()["battery"]}")
}

pub fn expect_refused(model: TestModel, message: Str) {
  for arguments in ["-", "- --json"] {
    expect run_command(arguments, input: model.source())
      == CommandResult { exit_code: 1, stderr: "heatcase: {message}\n" }
  }
}

// Each case's result, in a form that doesn't depend on the order of the cases or of their faults.
pub fn by_faults(lines: [Reported]) -> Map<List<Text>, Text> {
  Map.of(lines, line => (line.faults.sorted(), json.encode(Reported { ..line, faults: [] })))
}

// The cells of the table that's under a heading.
pub fn table_under(heading: Str, report: Str) -> List<List<Text>> {
  expect report.count("\n{heading}\n") <= 1
  (_, some(rest)) = report.cut_text("\n{heading}\n") else return []
  rest.cut_text("\n\n").0.lines().map(row => {
    row.split_text("  ").filter_map(cell => if cell.is_empty() { none } else { copy cell.trim() })
  })
}

// The headings of the cases that a report explains.
pub fn explained(report: Str) -> List<Text> {
  report.lines().filter(line => line.starts_with("== ")).map(line => copy line)
}
