// Random models with sweeps.
import random
import ./drawn_model { random_model }
import ./slow_model
import ./slow_sweeps { trials_of, written_in }
import ./test_model { Sweep, TestModel, TestOperation, TestRange }
import ../model_file
import ../study

// A model that has no mistakes, with up to three faults, of which most have a sweep.
pub fn random_swept_model(edit rng: random.Rng) -> TestModel {
  var model = random_model(edit rng)
  model.faults.truncate(3)
  names = model.faults.map(fault => fault.name)
  for edit group in model.exclusive { group.retain(name => names.has(name)) }
  model.exclusive.retain(group => group.size >= 2)

  for name in names {
    if rng.chance(0.8) { add_random_sweep(edit rng, edit model, name) }
  }

  ranges = List.filled_by(rng.between(1, 2), _ => range_among_trials(edit rng, model))
  if ranges.all(range => range is not none) { model.observed = ranges.filter_map(range => range) }

  model
}

// The sweep is possible alone, but may cut a link, or leave less than another fault takes away.
fn add_random_sweep(edit rng: random.Rng, edit model: TestModel, name: Str) {
  entry = model.entries[rng.below(model.entries.size)]
  field = entry.numbers.keys()[rng.below(entry.numbers.size)]
  quantity = "{entry.name}.{field}"
  operation: TestOperation = match rng.below(3) {
    0 if not field.ends_with("_c") => :scale
    1 if field != "absorptivity" => :add
    else => :set
  }

  sweep = Sweep {
    from: F64.from_decimal(rng.below(3), -1),
    to: F64.from_decimal(rng.between(3, 10), -1),
    step: F64.from_decimal(rng.between(3, 5), -1),
  }

  for edit fault in model.faults {
    if fault.name == name {
      _ = fault.add.swap_remove(quantity)  // It might take more than the sweep leaves.
      fault.amounts(operation)[quantity] = :sweep(sweep)
    } else if operation is :set and fault.set.has(quantity) {
      model.exclusive.push([name, fault.name])
    }
  }
}

// A range between two of the last case's trials, so that its sweeps may hit it or step over it.
fn range_among_trials(edit rng: random.Rng, model: TestModel) -> TestRange? {
  case = try slow_model.cases(model).last()
  states = rng.sample(trials_of(model, case), 2).filter_map(trial => {
    findings = study.run(model_file.parse(written_in(model, case, trial).source()), 1000)
    if findings[findings.size - 1].solution is :converged(state) { state } else { none }
  })

  parts = model.entries.filter(entry => entry.list == "parts")
  part = rng.below(parts.size)
  celsius = states.map(state => state.celsius(part))
  (low, high) = (try celsius.min(), try celsius.max())
  min_c = low + (high - low) * rng.float()
  max_c = min_c + (high - low) * rng.float().powi(2)
  TestRange { part: parts[part].name, min_c: min_c.round_to(6), max_c: max_c.round_to(6) }
}
