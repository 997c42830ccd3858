// The text report's account of every case, with a line for each.
import ./cases
import ./model { Model }
import ./sizing { Sizing }
import ./steady { State }
import ./study { Finding, Verdict }
import ./wording { fixed, section }

pub fn write(model: Model, findings: [Finding]) -> Text {
  counts = Verdict.all.map(verdict => "{count(findings, verdict)} {verdict.label}").join(", ")
  var text = "{findings.size.with_noun("case", "cases")}: {counts}.\n"
  if model.given_fault() is some(given) { text.add("Given in every case: {given.name}.\n") }
  if findings.any(finding => finding.case is :nominal and finding.verdict is :consistent) {
    article = if model.given is none { "a" } else { "another" }
    text.add("The nominal case is consistent, so the observations don't need {article} fault.\n")
  }

  observed =
    model.observed.map(range => [copy model.network.name(range.part), wording.range(range)])
  text.add(section("Observed", observed))
  text.add(fault_table(model, findings))
  for verdict in Verdict.all {
    rows = findings
      .filter(finding => finding.verdict == verdict)
      .map(finding => [model.case_name(finding.case), remark(model, finding)])
    text.add(section(heading(verdict), rows))
  }

  excluded = model.excluded_cases().map(case => [model.case_name(case)])
  text + section("Mutually exclusive, so not tried", excluded)
}

table heading(verdict: Verdict) -> Str {
  :consistent => "Consistent"
  :undecided  => "Undecided, so still possible"
  :ruled_out  => "Ruled out, with the widest miss"
}

fn count(findings: [Finding], verdict: Verdict) -> Int {
  findings.count(finding => finding.verdict == verdict)
}

// A fault that's ruled out alone may still be half of an explanation, so its pairs go beside it.
fn fault_table(model: Model, findings: [Finding]) -> Text {
  var alone = List.filled(model.faults.size, "")
  var in_pairs = List.filled(model.faults.size, List<Verdict>())
  for finding in findings {
    match finding.case {
      :nominal => {}
      :single(fault) => alone[fault] = finding.verdict.label
      :pair(first, second) => for fault in [first, second] { in_pairs[fault].push(finding.verdict) }
    }
  }

  var rows = List<[Text; 3]>()
  for at, fault in model.faults {
    if not cases.is_suspect(at, model.exclusions, model.given) { continue }
    rows.push([fault.name, "{alone[at]} alone", pair_counts(in_pairs[at])])
  }

  section("Faults", rows)
}

fn pair_counts(verdicts: [Verdict]) -> Text {
  if verdicts.is_empty() { return "in no pairs" }
  counts = Verdict.all
    .filter(verdict => verdicts.has(verdict))
    .map(verdict => "{verdicts.count(each => each == verdict)} {verdict.label}")
  "in pairs: {counts.join(", ")}"
}

fn remark(model: Model, finding: Finding) -> Text {
  outcome = match finding.solution {
    :unconverged(obstacle) => obstacle.message(model.network)
    :converged(state) if finding.verdict is :consistent => temperature(model, state, model.unit)
    :converged(state) => widest_miss(model, state)
  }

  ([outcome] + finding.sizings.map(sizing => sizes(sizing))).join("; ")
}

fn sizes(sizing: Sizing) -> Text {
  shown = "{sizing.fault} at {sizing.at}"
  runs = sizing.fits.map(((low, high)) => if low == high { "{low}" } else { "{low} to {high}" })
  if runs.is_empty() { shown } else { "{shown} (fits {runs.join(", ")})" }
}

fn temperature(model: Model, state: State, part: Size) -> Text {
  "{model.network.name(part)} at {fixed(state.celsius(part))} °C"
}

fn widest_miss(model: Model, state: State) -> Text {
  range = model.observed.max_by(each => each.miss_k(state.celsius(each.part)).abs())
    else panic("a model has an observation")
  miss = wording.miss(range.miss_k(state.celsius(range.part)))
  "{temperature(model, state, range.part)} is {miss}"
}
