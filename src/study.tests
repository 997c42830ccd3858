import ./model_file
import ./testing/test_model { TestFault, TestModel, TestRange }

// The box is at 10 °C, and each fault's name says what it does to that.
const sample = TestModel(`
  {
    "unit": "box",
    "parts": [{"name": "box", "power_w": 10}, {"name": "lid", "power_w": 1}],
    "boundaries": [{"name": "wall", "temperature_c": 0}],
    "links": [
      {"name": "strap", "from": "box", "to": "wall", "conductance_w_k": 1},
      {"from": "lid", "to": "wall", "conductance_w_k": 1}
    ],
    "faults": [
      {"name": "plus 5", "add": {"box.power_w": 5}},
      {"name": "doubled", "scale": {"strap.conductance_w_k": 0.5}},
      {"name": "cut off", "set": {"strap.conductance_w_k": 0}},
      {"name": "plus 20, and the lid", "add": {"box.power_w": 20, "lid.power_w": 5}}
    ],
    "exclusive": [["cut off", "doubled", "plus 20, and the lid"]],
    "observed": [{"part": "box", "min_c": 30, "max_c": 32}, {"part": "lid", "max_c": 2}]
  }
  `)

fn verdicts(model: TestModel, max_iterations: Int = 100) -> List<(Case, Verdict)> {
  run(model_file.parse(model.source()), max_iterations)
    .map(finding => (finding.case, finding.verdict))
}

test "a pair can explain what neither fault does, and one range isn't enough" {
  expect verdicts(sample) == [
    (:nominal, :ruled_out),
    (:single(0), :ruled_out),
    (:single(1), :ruled_out),
    (:single(2), :undecided),
    (:single(3), :ruled_out),
    (:pair(0, 1), :consistent),
    (:pair(0, 2), :undecided),
    (:pair(0, 3), :ruled_out),
  ]
}

test "a range includes its ends, and nothing past them" {
  (model, verdict) = each(
    (sample.with_range("box", min_c: 30.0, max_c: 30.0), Verdict.consistent),
    (sample.with_range("box", min_c: 30.000001), Verdict.ruled_out),
    (sample.with_range("box", max_c: 29.999999), Verdict.ruled_out),
  )
  expect verdicts(model)[5] == (:pair(0, 1), verdict)
}

test "a case that runs out of iterations is undecided, however near or far it got" {
  expect verdicts(sample, 1).all(((_, verdict)) => verdict == :undecided)
}

test "a rigid joint doesn't hide the little heat that warms a well insulated part" {
  // The plate's 0.9 mW can only leave through its mount, which takes a rise of 90 K.
  model = TestModel(`
    {
      "unit": "box",
      "parts": [{"name": "box"}, {"name": "plate", "power_w": 0.0009}],
      "boundaries": [{"name": "wall", "temperature_c": 0}],
      "links": [
        {"from": "box", "to": "plate", "conductance_w_k": 1e11},
        {"from": "plate", "to": "wall", "conductance_w_k": 1e-5}
      ],
      "heaters": [{"name": "patch", "part": "box", "power_w": 1, "setpoint_c": 10}],
      "observed": [{"part": "box", "min_c": 90, "max_c": 90}]
    }
    `)
  expect verdicts(model) == [(:nominal, :consistent)]
}

test "a pair that makes a value impossible is undecided" {
  model = sample.with_faults([
    sample.faults[0].adding("box.power_w", -6.0),
    sample.faults[3].adding("box.power_w", -6.0),
  ])
  finding = run(model_file.parse(model.source()), 100)[7]
  expect finding.verdict == :undecided and finding.solution is :unconverged(:impossible(_))
}

// Two faults each take a part of the strap's 1 W/K, and together they take all of it.
const frayed = TestModel(`
  {
    "unit": "box",
    "parts": [{"name": "box", "power_w": 10}],
    "boundaries": [{"name": "wall", "temperature_c": 0}],
    "links": [
      {"name": "strap", "from": "box", "to": "wall", "conductance_w_k": 1},
      {"name": "mount", "from": "box", "to": "wall", "conductance_w_k": 0.25}
    ],
    "faults": [
      {"name": "left", "add": {"strap.conductance_w_k": -0.32}},
      {"name": "right", "add": {"strap.conductance_w_k": -0.68}}
    ],
    "observed": [{"part": "box", "min_c": 39, "max_c": 41}]
  }
  `)

test "a pair that takes away exactly all of a value is possible" {
  expect verdicts(frayed)[3] == (:pair(0, 1), :consistent)
}

test "a pair that takes away exactly all of a part's only link leaves it with no heat path" {
  model = frayed.with_number("mount.conductance_w_k", 0.0).with_faults([
    TestFault("left").adding("strap.conductance_w_k", -0.18),
    TestFault("right").adding("strap.conductance_w_k", -0.82),
  ])
  expect run(model_file.parse(model.source()), 100)[3].solution
    == :unconverged(:no_state(:isolated(0)))
}

// The box is 1 K above the wall for each of its watts, so with no fault it's at 10 °C. The lid is
// at the wall's temperature.
fn box_with(take faults: List<TestFault>, take observed: List<TestRange>) -> TestModel {
  TestModel { ..sample.with_number("lid.power_w", 0.0), faults, exclusive: [], observed }
}

fn range_of(part: Str, min_c: F64, max_c: F64) -> TestRange { TestRange { part, min_c, max_c } }

// The finding of the case that has all of these faults.
fn found(faults: [TestFault], ranges: [TestRange], max_iterations: Int = 100) -> Finding {
  model = model_file.parse(box_with(faults, ranges).source())
  run(model, max_iterations).last() else panic("there's a case")
}

// The verdict, and the positions of the shown sizes.
fn Finding.brief(self) -> (Verdict, Int, Int) { (@verdict, @shown.first, @shown.second) }

// It puts the box at 10, 12, 14 and 16 °C.
const short = TestFault("short").sweeping(:add, "box.power_w", from: 0.0, to: 6.0, step: 2.0)

test "a sweep shows the trial with the greatest margin, or the earlier of two" {
  expect found([short], [range_of("box", 11.0, 16.0)]).brief() == (:consistent, 2, 0)
  expect found([short], [range_of("box", 13.7, 16.3)]).brief() == (:consistent, 2, 0)
  expect found([short], [range_of("box", 17.0, 18.0)]).brief() == (:ruled_out, 3, 0)
  expect found([short], [range_of("lid", 17.0, 18.0)]).brief() == (:ruled_out, 0, 0)
}

test "a sweep's fits, margins and gaps go by a range's widened ends" {
  expect found([short], [range_of("box", 12.000001, 14.0)]).brief() == (:consistent, 2, 0)
  expect found([short], [range_of("box", 12.0000001, 14.0)]).brief() == (:consistent, 1, 0)
  expect found([short], [range_of("box", 11.9999994, 14.0000006)]).brief() == (:consistent, 1, 0)
  expect found([short], [range_of("box", 11.0000009, 15.0)]).brief() == (:consistent, 1, 0)
  expect found([short], [range_of("box", 12.5, 13.9999991)]).brief() == (:consistent, 2, 0)
}

test "a gap is open unless its trials miss one and the same range on the same side" {
  stepped_over = range_of("box", 12.5, 13.5)
  expect found([short], [stepped_over]).brief() == (:undecided, 1, 0)
  expect found([short], [stepped_over]).solution == :unconverged(:open_gap)
  expect found([short], [range_of("box", 12.5, 99.0), range_of("box", 0.0, 13.5)]).brief()
    == (:undecided, 1, 0)
  expect found([short], [stepped_over, range_of("lid", 0.1, 1.0)]).brief() == (:ruled_out, 1, 0)
}

test "an undecided trial comes after a consistent one, and before an open gap" {
  // The box is at 2, 6 and 10 °C with the smaller drain, which comes second. With the larger, the
  // first trial is impossible.
  drains = [
    TestFault("a").sweeping(:add, "box.power_w", from: -4.0, to: 0.0, step: 4.0),
    TestFault("b").sweeping(:add, "box.power_w", from: -8.0, to: 0.0, step: 4.0),
  ]
  expect found(drains, [range_of("box", 9.0, 11.0)]).brief() == (:consistent, 1, 2)

  finding = found(drains, [each(range_of("box", 7.0, 8.0), range_of("box", 20.0, 21.0))])
  expect finding.brief() == (:undecided, 0, 0) and finding.solution is :unconverged(:impossible(_))
}

test "a square is open if any one of its corners is on the other side" {
  // One fault warms the box and one cools it, so its corners are at 10, 5, 20 and 10 °C.
  warmer = TestFault("a").sweeping(:add, "box.power_w", from: 0.0, to: 10.0, step: 10.0)
  cooler = TestFault("b").sweeping(:add, "strap.conductance_w_k", from: 0.0, to: 1.0, step: 1.0)
  range = each(range_of("box", 6.0, 7.0), range_of("box", 16.0, 17.0))
  expect found(each([warmer, cooler], [cooler, warmer]), [range]).solution
    == :unconverged(:open_gap)
}

test "trials are ordered first by the fault whose name sorts first by bytes" {
  // Either fault can supply the 2 K, so the one that leads is left at its smallest size.
  wall = TestFault("Wall").sweeping(:add, "wall.temperature_c", from: 0.0, to: 2.0, step: 2.0)
  expect found([short, wall], [range_of("box", 11.0, 13.0)]).brief() == (:consistent, 1, 0)
  expect found([wall, short], [range_of("box", 11.0, 13.0)]).brief() == (:consistent, 0, 1)
}

test "each trial has its own allowance of iterations" {
  fine = TestFault("short").sweeping(:add, "box.power_w", from: 0.0, to: 100.0, step: 1.0)
  expect found([fine], [range_of("box", 200.0, 201.0)], 2).brief() == (:ruled_out, 100, 0)
  expect found([fine], [range_of("box", 200.0, 201.0)], 1).brief() == (:undecided, 0, 0)
}

fn found_given(name: Str, written: TestModel) -> List<Finding> {
  var model = model_file.parse(written.source())
  model.take_as_given(name)
  run(model, 100)
}

test "a given fault acts in every case, and is never combined with one that it excludes" {
  expect found_given("doubled", sample).map(finding => (finding.case, finding.verdict))
    == [(:nominal, :ruled_out), (:single(0), :consistent)]
}

test "three faults set, then scale and then add, whichever of them is given" {
  faults = [
    TestFault("add").adding("box.power_w", 5.0),
    TestFault("scale").scaling("box.power_w", 1.5),
    TestFault("set").setting("box.power_w", 8.0),
  ]
  model = box_with(faults, [range_of("box", 17.0, 17.0)])
  expect found_given(each("add", "scale", "set"), model).map(finding => finding.verdict)
    == [:ruled_out, :ruled_out, :ruled_out, :consistent]
}
