// What faults do to a model, checked against random models that have them written in.
import random
import server/scenarios { run_command }
import ../main { with_tool }
import ../testing/drawn_model { random_model }
import ../testing/reports { Reported, by_faults, reported }
import ../testing/slow_model
import ../testing/test_model { TestModel }

fn expect_built_in(line: Reported, built_in: TestModel) {
  if line.reason is some(reason) and reason.contains(" would be ") {
    expect run_command("-", input: built_in.source()).stderr.contains(": must be ")
    return
  }

  plain = reported(built_in)
  (found, expected) = (line.temperatures(), plain[plain.size - 1].temperatures())
  expect found.keys() == expected.keys()

  // Two changes to one number may be rounded in the other order, which can move the last digit.
  for part, celsius in found { expect celsius.is_near(expected[part], 1.5e-6) }
}

test "a case has the temperatures of a model with its faults built in" (seed: u32) with scenarios {
  var rng = random.new(seed)
  model = random_model(edit rng)
  with_tool(() => {
    for line in reported(model) {
      expect_built_in(line, slow_model.built_in(model, line.faults))
    }
  })
}

test "listing the faults in another order changes no case's result" (seed: u32) with scenarios {
  var rng = random.new(seed)
  model = random_model(edit rng)
  var shuffled = copy model
  rng.shuffle(edit shuffled.faults)
  with_tool(() => {
    expected = by_faults(reported(model))
    expect by_faults(reported(shuffled)) == expected
    expect by_faults(reported(TestModel { ..model, faults: model.faults.reversed() })) == expected
  })
}

test "each case has a given fault built in once, in any order" (seed: u32) with scenarios {
  var rng = random.new(seed)
  model = random_model(edit rng)
  given = (rng.choice(model.faults) else return).name
  var shuffled = copy model
  rng.shuffle(edit shuffled.faults)
  with_tool(() => {
    lines = reported(model, "--given '{given}'")
    expect lines.map(line => line.faults) == slow_model.cases_given(model, given)
    expect lines.all(line => line.given == given)
    for line in lines {
      expect_built_in(line, slow_model.built_in(model, line.faults + [given]))
    }

    expect by_faults(reported(shuffled, "--given '{given}'")) == by_faults(lines)
  })
}
