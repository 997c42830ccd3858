// heatcase MODEL: reads a thermal model, solves each fault case, and prints the report.
import cli
import io
import system
import ./cases { Case }
import ./detail
import ./explanations { simplest_explanations }
import ./json_report
import ./model { Model }
import ./model_file
import ./study { Finding }
import ./summary

type Iterations = Int where it >= 1, "must be 1 or more"

// If an option that isn't a list is repeated, its last value is silently used.
type AtMostOne = List<Text> where it.size <= 1, "can be used only once"

// Shows which faults, alone or in pairs, could explain a spacecraft's observed temperatures.
data Options {
  model: cli.FileOrDash,              // the model, in JSON, or - for standard input
  given: AtMostOne,                   // take this fault as present in every case
  show: List<Text>,                   // explain this case, such as nominal, torn or torn+stuck
  json: Bool,                         // print a line of JSON for each case, in place of the text
  max_iterations: Iterations = 1000,  // leave a case undecided after N Newton steps
} where not json or show.is_empty(), "--json has every case, so it doesn't take --show"

Options is cli.Cli {
  model as "MODEL",
  given as "--given FAULT",
  show as "--show CASE",
  max_iterations as "--max-iterations N"
}

fn report_error(exit_code: u8, message: Str) -> u8 {
  io.report(exit_code, "heatcase: {system.unquoted_line(message)}")
}

// The generated help says that any list can be repeated, which isn't true of --given.
fn report_usage(stop: cli.Error) -> u8 {
  if stop.reason is not :help { return cli.report(stop) }
  for line in stop.help.map(line => "{line}") {
    Console.print(
      if line.contains("--given") { line.trim_suffix(" (can be repeated)") } else { line }
    )
  }

  0
}

// If the user asked for no case, it explains the simplest consistent ones.
fn write_text(model: Model, findings: [Finding], shown: [Case], add: fn([u8]) fails io.Error) {
  add(summary.write(model, findings))
  positions = Map.of_pairs(List.filled_by(findings.size, at => (findings[at].case, at)))
  nominal = findings[positions[Case.nominal]]
  for case in if shown.is_empty() { simplest_explanations(findings) } else { copy shown } {
    add(detail.write(model, findings[positions[case]], nominal))
  }
}

fn main() -> u8 {
  options = cli.read<Options>("heatcase", prints_help: false) catch e { return report_usage(e) }
  source = io.reader_or_stdin(options.model.path()).read_all() catch e {
    return report_error(2, "{e}")
  }

  var model = model_file.parse(source) catch e { return report_error(1, e.message) }
  if options.given.first() is some(name) {
    model.take_as_given(name) catch e { return report_error(2, "--given: {e.message}") }
  }

  shown = options.show.map(name => model.case_named(name)) catch e {
    return report_error(2, "--show: {e.message}")
  }

  findings = study.run(model, options.max_iterations)
  {
    if options.json {
      json_report.print(model, findings)
    } else {
      io.with_stdout(add => write_text(model, findings, shown, add))
    }
  } catch e {
    return report_error(3, "the report is incomplete: {e}")
  }

  0
}
