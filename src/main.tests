// The command line and the exit codes. The command's other tests are in end_to_end/, by subject.
import server/scenarios { CommandResult, run_command, start_command }
import ./testing/samples { box, example_source }

// Installs the real main on a simulated machine, which has the box in box.json.
pub fn with_tool(scene: fn()) {
  scenarios.run(main, autostart: false, files: [("box.json", box.source())], scene)
}

test "--show refuses a case that isn't tried" with scenarios {
  (name, problem) = each(
    ("welded+snapped", "those faults are mutually exclusive"),
    ("short+short", "a pair needs two different faults"),
    ("short+torn", "no fault is named 'torn'"),
  )
  with_tool(() => {
    expect run_command("box.json --show {name}")
      == CommandResult { exit_code: 2, stderr: "heatcase: --show: {problem}\n" }
  })
}

test "with too few iterations, nothing is ruled out" with scenarios {
  with_tool(() => {
    report = run_command("box.json --max-iterations 1").stdout
    expect report.starts_with("6 cases: 0 consistent, 6 undecided, 0 ruled out.\n")
    expect report.contains("it didn't converge within --max-iterations")
  })
}

test "a mistake in the model exits with 1, and one in the command line with 2" with scenarios {
  with_tool(() => {
    expect run_command("-", input: box.with_number("box.power_w", -4.0).source())
      == CommandResult { exit_code: 1, stderr: "heatcase: parts[0].power_w: must be 0 or more\n" }
    expect run_command("x")
      == CommandResult { exit_code: 2, stderr: "heatcase: \"x\": no such file or folder\n" }
    expect run_command("box.json --max-iterations 0").exit_code == 2
  })
}

test "a reader that goes away ends the tool with 141" with scenarios {
  with_tool(() => {
    process = start_command("box.json")
    process.close_output()
    expect process.wait_for_exit(1m) == 141
  })
}

test "a damaged model is refused or reported, and never crashes" (position: u16, new_byte: u8?) {
  var source = copy example_source
  index = Int(position) % source.size
  if new_byte is some(byte) { source[index] = byte } else { _ = source.remove(index) }
  model = model_file.parse(source) catch _ { return }
  findings = study.run(model, 1000)
  expect summary.write(model, findings).starts_with("21 cases: ")
  for finding in findings {
    expect detail.write(model, finding, findings[0]).starts_with("\n== ")
  }
}

test "other options can still be repeated, and the help doesn't say that --given can"
    with scenarios {
  with_tool(() => {
    expect run_command("box.json --max-iterations 1 --max-iterations 99") == run_command("box.json")
    help = run_command("--help").stdout
    expect help.contains("take this fault as present in every case\n")
    expect help.contains("torn+stuck (can be repeated)\n")
  })
}
