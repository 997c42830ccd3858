import ./model_file

// The box is at 10 °C, and each fault's name says what it does to that.
const sample = `
  {
    "unit": "box",
    "parts": [{"name": "box", "power_w": 10}, {"name": "lid", "power_w": 1}],
    "boundaries": [{"name": "wall", "temperature_c": 0}],
    "links": [
      {"name": "strap", "from": "box", "to": "wall", "conductance_w_k": 1},
      {"from": "lid", "to": "wall", "conductance_w_k": 1}
    ],
    "faults": [
      {"name": "plus 5", "add": {"box.power_w": 5}},
      {"name": "doubled", "scale": {"strap.conductance_w_k": 0.5}},
      {"name": "cut off", "set": {"strap.conductance_w_k": 0}},
      {"name": "plus 20, and the lid", "add": {"box.power_w": 20, "lid.power_w": 5}}
    ],
    "exclusive": [["cut off", "doubled", "plus 20, and the lid"]],
    "observed": [{"part": "box", "min_c": 30, "max_c": 32}, {"part": "lid", "max_c": 2}]
  }
  `

fn verdicts(source: Str, max_iterations: Int = 100) -> List<(Case, Verdict)> {
  run(model_file.parse(source), max_iterations).map(finding => (finding.case, finding.verdict))
}

test "a pair can explain what neither fault does, and one range isn't enough" {
  expect verdicts(sample) == [
    (:nominal, :ruled_out),
    (:single(0), :ruled_out),
    (:single(1), :ruled_out),
    (:single(2), :undecided),
    (:single(3), :ruled_out),
    (:pair(0, 1), :consistent),
    (:pair(0, 2), :undecided),
    (:pair(0, 3), :ruled_out),
  ]
}

test "a range includes its ends, and nothing past them" {
  (range, verdict) = each(
    (`"min_c": 30, "max_c": 30`, Verdict.consistent),
    (`"min_c": 30.000001`, Verdict.ruled_out),
    (`"max_c": 29.999999`, Verdict.ruled_out),
  )
  expect verdicts(sample.replace(`"min_c": 30, "max_c": 32`, range))[5] == (:pair(0, 1), verdict)
}

test "a case that runs out of iterations is undecided, however near or far it got" {
  expect verdicts(sample, 1).all(((_, verdict)) => verdict == :undecided)
}

test "a rigid joint doesn't hide the little heat that warms a well insulated part" {
  // The plate's 0.9 mW can only leave through its mount, which takes a rise of 90 K.
  source = `
    {
      "unit": "box",
      "parts": [{"name": "box"}, {"name": "plate", "power_w": 0.0009}],
      "boundaries": [{"name": "wall", "temperature_c": 0}],
      "links": [
        {"from": "box", "to": "plate", "conductance_w_k": 1e11},
        {"from": "plate", "to": "wall", "conductance_w_k": 1e-5}
      ],
      "heaters": [{"name": "patch", "part": "box", "power_w": 1, "setpoint_c": 10}],
      "observed": [{"part": "box", "min_c": 90, "max_c": 90}]
    }
    `
  expect verdicts(source) == [(:nominal, :consistent)]
}

test "a pair that makes a value impossible is undecided" {
  source = sample.replace(`"box.power_w": 5`, `"box.power_w": -6`).replace(": 20,", ": -6,")
  finding = run(model_file.parse(source), 100)[7]
  expect finding.verdict == :undecided and finding.solution is :unconverged(:impossible(_))
}

// Two faults each take a part of the strap's 1 W/K, and together they take all of it.
const frayed = `
  {
    "unit": "box",
    "parts": [{"name": "box", "power_w": 10}],
    "boundaries": [{"name": "wall", "temperature_c": 0}],
    "links": [
      {"name": "strap", "from": "box", "to": "wall", "conductance_w_k": 1},
      {"from": "box", "to": "wall", "conductance_w_k": 0.25}
    ],
    "faults": [
      {"name": "left", "add": {"strap.conductance_w_k": -0.32}},
      {"name": "right", "add": {"strap.conductance_w_k": -0.68}}
    ],
    "observed": [{"part": "box", "min_c": 39, "max_c": 41}]
  }
  `

test "a pair that takes away exactly all of a value is possible" {
  expect verdicts(frayed)[3] == (:pair(0, 1), :consistent)
}

test "a pair that takes away exactly all of a part's only link leaves it with no heat path" {
  source = frayed.replace("0.25", "0").replace("-0.32", "-0.18").replace("-0.68", "-0.82")
  expect run(model_file.parse(source), 100)[3].solution == :unconverged(:no_state(:isolated(0)))
}
