// heatcase MODEL: reads a thermal model, solves each fault case, and prints the report.
import cli
import io
import system
import ./detail
import ./model { Model }
import ./model_file
import ./study { Finding }
import ./summary

type Iterations = Int where it >= 1, "must be 1 or more"

// Shows which faults, alone or in pairs, could explain a spacecraft's observed temperatures.
data Options {
  model: cli.FileOrDash,              // the model, in JSON, or - for standard input
  max_iterations: Iterations = 1000,  // leave a case undecided after N Newton steps
}

Options is cli.Cli { model as "MODEL", max_iterations as "--max-iterations N" }

fn report_error(exit_code: u8, message: Str) -> u8 {
  io.report(exit_code, "heatcase: {system.unquoted_line(message)}")
}

fn write_text(model: Model, findings: [Finding], add: fn([u8]) fails io.Error) {
  add(summary.write(model, findings))
  nominal = study.finding_for(findings, :nominal)
  for finding in study.simplest_explanations(findings) {
    add(detail.write(model, finding, nominal))
  }
}

fn main() -> u8 {
  options = cli.read<Options>("heatcase") catch e { return cli.report(e) }
  source = io.reader_or_stdin(options.model.path()).read_all() catch e {
    return report_error(2, "{e}")
  }

  model = model_file.parse(source) catch e { return report_error(1, e.message) }
  findings = study.run(model, options.max_iterations)
  io.with_stdout(add => write_text(model, findings, add)) catch e {
    return report_error(3, "the report is incomplete: {e}")
  }

  0
}
