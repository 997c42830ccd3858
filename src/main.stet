// heatcase MODEL: reads a thermal model, solves each fault case, and prints the report.
import cli
import io
import system
import ./cases { Case }
import ./detail
import ./json_report
import ./model { Model }
import ./model_file
import ./study { Finding }
import ./summary

type Iterations = Int where it >= 1, "must be 1 or more"

// Shows which faults, alone or in pairs, could explain a spacecraft's observed temperatures.
data Options {
  model: cli.FileOrDash,              // the model, in JSON, or - for standard input
  show: List<Text>,                   // explain this case, such as nominal, torn or torn+stuck
  json: Bool,                         // print a line of JSON for each case, in place of the text
  max_iterations: Iterations = 1000,  // leave a case undecided after N Newton steps
} where not json or show.is_empty(), "--json has every case, so it doesn't take --show"

Options is cli.Cli {
  model as "MODEL", show as "--show CASE", max_iterations as "--max-iterations N"
}

fn report_error(exit_code: u8, message: Str) -> u8 {
  io.report(exit_code, "heatcase: {system.unquoted_line(message)}")
}

// If the user asked for no case, it explains the simplest consistent ones.
fn write_text(model: Model, findings: [Finding], shown: [Case], add: fn([u8]) fails io.Error) {
  add(summary.write(model, findings))
  positions = Map.of_pairs(List.filled_by(findings.size, at => (findings[at].case, at)))
  nominal = findings[positions[Case.nominal]]
  for case in if shown.is_empty() { study.simplest_explanations(findings) } else { copy shown } {
    add(detail.write(model, findings[positions[case]], nominal))
  }
}

fn main() -> u8 {
  options = cli.read<Options>("heatcase") catch e { return cli.report(e) }
  source = io.reader_or_stdin(options.model.path()).read_all() catch e {
    return report_error(2, "{e}")
  }

  model = model_file.parse(source) catch e { return report_error(1, e.message) }
  shown = options.show.map(name => model.case_named(name)) catch e {
    return report_error(2, "--show: {e.message}")
  }

  findings = study.run(model, options.max_iterations)
  {
    if options.json {
      json_report.print(model, findings)
    } else {
      io.with_stdout(add => write_text(model, findings, shown, add))
    }
  } catch e {
    return report_error(3, "the report is incomplete: {e}")
  }

  0
}
