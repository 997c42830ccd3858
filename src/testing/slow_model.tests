// A plain account of a model's ranges, cases, faults and slips. It's written from the README, and
// shares no code with the program.
import big { Integer }
import ./test_model { TestAmount, TestFault, TestModel }

// A range that a case is judged by. An end that the model leaves out is infinite.
pub data WidenedRange { part: Text, min_c: F64, max_c: F64 }

pub fn ranges(model: TestModel) -> List<WidenedRange> {
  model.observed.map(range => WidenedRange {
    part: range.part,
    min_c: range.min_c.map(end => widened(end, :floor)) else -F64.infinity(),
    max_c: range.max_c.map(end => widened(end, :ceiling)) else F64.infinity(),
  })
}

fn widened(end: F64, rounding: Round) -> F64 {
  (digits, exponent) = end.decimal_digits() else panic("an end is finite")
  if exponent >= -6 { return end }
  divisor = Integer.from_int(10).pow(-6 - exponent)
  millionths = Integer.from_int(digits).div_rounded(divisor, rounding)?.to_int()
  F64.from_decimal(millionths else panic("it has fewer digits than before"), -6)
}

// The faults of each case that has to be tried.
pub fn cases(model: TestModel) -> List<List<Text>> {
  names = model.faults.map(fault => fault.name)
  var listed: List<List<Text>> = [[]]
  for name in names { listed.push([name]) }
  for at, first in names {
    for second in names[at + 1..] {
      is_excluded = model.exclusive.any(group => group.has(first) and group.has(second))
      if not is_excluded { listed.push([first, second]) }
    }
  }

  listed
}

// A fault can be in one of these cases only if it may be paired with the given one.
pub fn cases_given(model: TestModel, given: Str) -> List<List<Text>> {
  partners = cases(model).filter(case => case.has(given)).flat_map(case => case)
  cases(model).filter(case => case.all(fault => fault != given and partners.has(fault)))
}

// The model with these faults' numbers written into it. Only a fault can stick a heater, so one is
// left if that's needed. Either way, its last case stands for these faults.
pub fn built_in(model: TestModel, names: [Text]) -> TestModel {
  present = model.faults.filter(fault => names.has(fault.name))
  var built = TestModel { ..model, faults: [], exclusive: [] }
  for edit entry in built.entries {
    for field in entry.numbers.keys() {
      quantity = "{entry.name}.{field}"
      edit value = entry.numbers[field]
      for fault in present { value = number_in(fault.set, quantity) else value }
      for fault in present { value *= number_in(fault.scale, quantity) else 1.0 }
      for fault in present { value += number_in(fault.add, quantity) else 0.0 }
    }
  }

  stuck_on = present.flat_map(fault => fault.stuck_on)
  stuck_off = present.flat_map(fault => fault.stuck_off)
  if stuck_on.size + stuck_off.size > 0 {
    built.faults.push(TestFault { name: "stuck", stuck_on, stuck_off })
  }

  built
}

// A message for each change of one fault that has nothing to act on.
pub fn slips_in(model: TestModel, at: Size) -> List<Text> {
  fault = model.faults[at]
  names = cases(model).filter(case => case.has(fault.name)).flat_map(case => case)
  partners = model.faults.filter(other => names.has(other.name))
  var slips = List<Text>()
  for quantity, _ in fault.scale {
    if gives(model, quantity) or partners.any(other => is_positive(other.set, quantity)) {
      continue
    }

    (owner, some(field)) = quantity.cut_last('.') else panic("a quantity has a dot")
    slips.push(
      "faults[{at}].scale: '{owner}' gives no {field}, "
        + "so scaling it changes nothing. Give it as 0 if that's meant"
    )
  }

  for entry in model.entries {
    area = "{entry.name}.sunlit_area_m2"
    is_supplied =
      partners.any(other => is_positive(other.set, area) or is_positive(other.add, area))
    if gives(model, area) or is_supplied { continue }
    for (operation, amounts) in [("set", fault.set), ("scale", fault.scale), ("add", fault.add)] {
      if amounts.has("{entry.name}.absorptivity") {
        slips.push(
          "faults[{at}].{operation}: '{entry.name}' gives no sunlit_area_m2, "
            + "so its absorptivity changes nothing. Give the area as 0 if that's meant"
        )
      }
    }
  }

  slips
}

fn gives(model: TestModel, quantity: Str) -> Bool {
  model.entries.any(entry => entry.numbers.any((field, _) => "{entry.name}.{field}" == quantity))
}

fn is_positive(amounts: Map<Text, TestAmount>, quantity: Str) -> Bool {
  number_in(amounts, quantity) is some(amount) and amount > 0.0
}

fn number_in(amounts: Map<Text, TestAmount>, quantity: Str) -> F64? {
  amount = try amounts.get(quantity)
  :number(number) = amount else panic("a sweep's size has to be written in first")
  number
}
