// The report for other programs, which has a line of JSON for each case.
import io
import json { Json }
import ./heat_paths { Route }
import ./heater_duty
import ./model { Model }
import ./network { Heater, Network }
import ./steady { State }
import ./study { Finding }

// An undecided case has a reason, and any other has a solution. Only a case with a sweep has sizes.
data CaseEntry is Json {
  faults: List<Text>,
  given: Text? = none,
  verdict: Text,
  sizes: List<SizeEntry>? = none,
  reason: Text? = none,
  solution: SolutionEntry? = none,
}

data SolutionEntry {
  temperatures_c: Map<Text, F64>,
  misses: List<MissEntry>,
  heaters: List<HeaterEntry>,
  heat_in: List<PathEntry>,
  heat_out: List<PathEntry>,
}

data SizeEntry { fault: Text, at: F64, fits: List<(F64, F64)> }
data MissEntry { part: Text, miss_k: F64 }
data HeaterEntry { name: Text, state: Text, duty: F64, mean_power_w: F64 }
data PathEntry { source: Text?, watts: F64, hops: List<HopEntry> }
data HopEntry { from: Text, to: Text, watts: F64 }

pub fn print(model: Model, findings: [Finding]) fails io.Error {
  // Each finding gets one line, and nothing else is printed.
  claim if succeeds {
    io.printed() == findings.flat_map(finding => line(model, finding).bytes)
  }

  io.with_stdout(add => for finding in findings { add(line(model, finding)) })
}

fn line(model: Model, finding: Finding) -> Text {
  // Whoever reads the line finds this case's faults, any given fault and its own verdict.
  claim json.try_decode<CaseEntry>(result) is some(entry) and is_about(entry, model, finding)

  json.encode(case_entry(model, finding)) + "\n"
}

spec fn is_about(entry: CaseEntry, model: Model, finding: Finding) -> Bool {
  names = model.faults.map(fault => fault.name)
  has_its_faults = match finding.case {
    :nominal => entry.faults.is_empty()
    :single(fault) => entry.faults.size == 1 and entry.faults[0] == names.get(fault)
    :pair(first, second) => entry.faults.size == 2
      and entry.faults[0] == names.get(first)
      and entry.faults[1] == names.get(second)
  }

  has_given = entry.given == if model.given is some(given) { names.get(given) } else { none }
  has_its_faults and has_given and match finding.verdict {
    :consistent => entry.verdict == "consistent"
    :undecided => entry.verdict == "undecided"
    :ruled_out => entry.verdict == "ruled_out"
  }
}

fn case_entry(model: Model, finding: Finding) -> CaseEntry {
  claim is_about(result, model, finding)

  var entry = CaseEntry {
    faults: model.faults_in(finding.case).map(fault => fault.name),
    given: model.given_fault()?.name,
    verdict: finding.verdict.name,
  }

  if not finding.sizings.is_empty() {
    entry.sizes =
      finding.sizings.map(each => SizeEntry { fault: each.fault, at: each.at, fits: each.fits })
  }

  match finding.solution {
    :unconverged(obstacle) => entry.reason = obstacle.message(model.network)
    :converged(state) =>
      entry.solution = solution(model, model.solved_network(finding.case, finding.shown), state)
  }

  entry
}

fn solution(model: Model, network: Network, state: State) -> SolutionEntry {
  var temperatures_c = Map<Text, F64>()
  for index, part in network.parts { temperatures_c[part.name] = state.celsius(index) }
  missed = model.observed.filter(range => not range.has(state.celsius(range.part)))
  budget = heat_paths.budget(network, state, model.unit)
  SolutionEntry {
    temperatures_c,
    misses: missed.map(range => MissEntry {
      part: network.name(range.part),
      miss_k: range.miss_k(state.celsius(range.part)).round_to(6),
    }),
    heaters: List.filled_by(network.heaters.size, index => {
      heater_entry(network.heaters[index], state.duties[index])
    }),
    heat_in: budget.inflows.map(inflow => path(network, inflow.source.name, inflow.route)),
    heat_out: budget.outflows.map(route => path(network, none, route)),
  }
}

fn heater_entry(heater: Heater, duty: F64) -> HeaterEntry {
  HeaterEntry {
    name: heater.name,
    state: heater_duty.activity(heater, duty).name,
    duty: duty.round_to(9),
    mean_power_w: heater.mean_power_w(duty).round_to(6),
  }
}

fn path(network: Network, source: Str?, route: Route) -> PathEntry {
  hops = route.hops.map(hop => {
    HopEntry {
      from: network.name(hop.from),
      to: network.name(hop.to),
      watts: hop.watts.round_to(6),
    }
  })

  PathEntry { source, watts: route.watts.round_to(6), hops }
}
