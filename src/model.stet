// What the engineers supply: a network, what was observed, and the proposed faults.
import ./cases { Case, Exclusions }
import ./faults { Fault, OutOfRange }
import ./network { Network }
import ./on_paper
import ./trials { Side, SizeCounts, Trial }

// A range that includes its ends. Each is a whole millionth, or infinite if it wasn't given.
pub data Observation { part: Size, min_c: F64, max_c: F64 }

pub fn Observation.has(self, celsius: F64) -> Bool { @min_c <= celsius <= @max_c }

// How far a temperature is above the range, or below it if that's negative.
pub fn Observation.miss_k(self, celsius: F64) -> F64 { celsius - celsius.clamp(@min_c, @max_c) }

pub fn Observation.side(self, celsius: F64) -> Side {
  if @has(celsius) { :inside } else if celsius < @min_c { :below } else { :above }
}

// How far a temperature is inside the range's nearer end, to a millionth of a degree. It's negative
// for a miss.
pub fn Observation.margin_k(self, celsius: F64) -> F64 {
  // Margins that are equal on paper have to tie. Rounding a difference of floats wouldn't ensure
  // that, since between large numbers it can be a millionth out.
  exact_k = min(on_paper.sum(celsius, -@min_c), on_paper.sum(@max_c, -celsius))

  // A margin is rounded just as a temperature is. This one is in whole millionths already, so that
  // only moves it above four billion degrees, where it may decide a tie.
  exact_k.round_to(6)
}

pub data Model {
  network: Network,
  unit: Size,  // The part that overheats, whose heat paths are traced.
  observed: List<Observation>,
  faults: List<Fault>,
  exclusions: Exclusions,
  // A confirmed fault. It's in every trial, but isn't one of any case's faults.
  given: Size? = none,
}

pub data BadName { message: Text }

pub fn Model.take_as_given(edit self, name: Str) fails BadName {
  // It takes the fault of that name, which has just one size, and changes nothing else.
  claim if succeeds {
    @given is some(given) and @faults[given].name == name and @faults[given].swept_sizes() is none
  }

  claim identical(self, Model { ..old self, given: @given })

  fault = @fault_named(name)
  if @faults[fault].swept_sizes() is not none {
    fail BadName { message: "'{name}' has a sweep, so give it one size" }
  }

  @given = fault
}

pub fn Model.given_fault(self) -> read Fault? { @faults[try @given] }

// All that acts in a case: any given fault, and then its own.
pub fn Model.faults_acting_in(self, case: Case) -> List<Fault> {
  own = @faults_in(case)
  if @given is some(given) { [@faults[given]] + own } else { own }
}

pub fn Model.faults_in(self, case: Case) -> List<Fault> {
  claim match case {
    :nominal => result.is_empty()
    :single(fault) => identical(result, [@faults[fault]])
    :pair(first, second) => identical(result, [@faults[first], @faults[second]])
  }

  case.faults().map(fault => @faults[fault])
}

pub fn Model.size_counts(self, case: Case) -> SizeCounts {
  match case {
    :nominal => SizeCounts {}
    :single(fault) => SizeCounts { first: @faults[fault].size_count() }
    :pair(first, second) => SizeCounts {
      first: @faults[first].size_count(),
      second: @faults[second].size_count(),
    }
  }
}

pub fn Model.network_in(self, case: Case, trial: Trial) -> Network fails OutOfRange {
  (present, positions) = (case.faults(), trial.positions())
  own = List.filled_by(present.size, at => @faults[present[at]].at_size(positions[at]))

  // A given fault has just one size.
  faults.apply(
    @network,
    if @given is some(given) { [@faults[given].at_size(0)] + own } else { own },
  )
}

// The network of a trial that's known to have converged.
pub fn Model.solved_network(self, case: Case, trial: Trial) -> Network {
  @network_in(case, trial) catch _ { panic("a trial that converged has a network") }
}

pub fn Model.case_name(self, case: Case) -> Text {
  if case is :nominal { return "nominal" }
  case.faults().map(fault => @faults[fault].name).join(" + ")
}

// Reads a name that `case_name` could give, with a pair's faults in either order.
pub fn Model.case_named(self, name: Str) -> Case fails BadName {
  claim if succeeds {
    cases.is_permitted(result, @faults.size, @exclusions.groups, @given)
  }

  if name == "nominal" { return :nominal }
  if @given_fault() is some(given) and name.split('+').any(each => each.trim() == given.name) {
    fail BadName { message: "'{given.name}' is given, so leave it out of the case's name" }
  }

  (left, right) = name.cut('+')
  first = @suspect_named(left.trim())
  second = @suspect_named((right else return :single(first)).trim())
  if first == second {
    fail BadName { message: "a pair needs two different faults" }
  }

  if cases.are_exclusive(@exclusions, first, second) {
    fail BadName { message: "those faults are mutually exclusive" }
  }

  :pair(min(first, second), max(first, second))
}

fn Model.suspect_named(self, name: Str) -> Size fails BadName {
  fault = @fault_named(name)
  if @given_fault() is some(given) and not cases.is_suspect(fault, @exclusions, @given) {
    both = "'{name}' and the given '{given.name}'"
    fail BadName { message: "those faults are mutually exclusive: {both}" }
  }

  fault
}

fn Model.fault_named(self, name: Str) -> Size fails BadName {
  @faults.find_where(fault => fault.name == name)
    else fail BadName { message: "no fault is named '{name}'" }
}

// The case that each mutually exclusive pair would be, which leaves out a given fault.
pub fn Model.excluded_cases(self) -> List<Case> {
  var excluded = List<Case>()
  for first in 0..@faults.size {
    for second in first + 1..@faults.size {
      if not cases.are_exclusive(@exclusions, first, second) { continue }
      excluded.push(
        if @given == first {
          :single(second)
        } else if @given == second {
          :single(first)
        } else {
          :pair(first, second)
        }
      )
    }
  }

  excluded
}
