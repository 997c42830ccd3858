// Chooses the cases that the text report explains, if the user names none.
import ./cases { Case }
import ./study { Finding }

// The consistent cases that need all of their faults, since no smaller case among them is
// consistent too.
pub fn simplest_explanations(findings: [Finding]) -> List<Case> {
  claim every case: Case {
    result.count(each => each == case)
      == if has_spare_fault(case, findings) {
        0
      } else {
        findings.count(finding => finding.case == case and finding.verdict is :consistent)
      }
  }

  consistent =
    findings.filter_map(each => if each.verdict is :consistent { each.case } else { none })
  found = Set.of(consistent)
  prove every case: Case {
    consistent.count(each => each == case)
      == findings.count(finding => finding.case == case and finding.verdict is :consistent)
  }

  prove every case: Case {
    case.smaller().any(smaller => found.has(smaller)) == has_spare_fault(case, findings)
  }

  consistent.filter(case => not case.smaller().any(smaller => found.has(smaller)))
}

// Whether the observations are explained with one or both of this case's faults left out.
spec fn has_spare_fault(case: Case, findings: [Finding]) -> Bool {
  match case {
    :nominal => false
    :single(_) => is_consistent_in(:nominal, findings)
    :pair(first, second) => is_consistent_in(:nominal, findings)
      or is_consistent_in(:single(first), findings)
      or is_consistent_in(:single(second), findings)
  }
}

spec fn is_consistent_in(case: Case, findings: [Finding]) -> Bool {
  any finding in findings { finding.case == case and finding.verdict is :consistent }
}
