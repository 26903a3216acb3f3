// What a repair does to a fault's findings, and what happens to them if the fault comes back.
import ./evidence
import ./fault { Fault, Finding, Outdating, Repair }
import ./signal_path { Component }

// The bad findings were about the base station as it was before this repair.
pub fn with_repair(fault: Fault, components: [Component], repair: Repair) -> Fault {
  outdated = Outdating { by: :repair(fault.repairs.size), handoff_count: fault.handoffs.size }
  findings = fault.findings.map(finding => {
    is_outdated = evidence.reading_of(finding, components)?.signal == :bad
    if is_outdated { Finding { ..finding, outdated } } else { finding }
  })

  Fault { ..fault, findings, repairs: fault.repairs + [repair], is_retest_waived: false }
}

// A fault that comes back after it was fixed may have a new cause, and one that has lost a
// finding's component could be misled by the other findings. Either way, the search starts over.
pub fn started_over(take fault: Fault, components: [Component]) -> Fault {
  outdated = Outdating { by: :reopening, handoff_count: fault.handoffs.size }
  findings = fault.findings.map(finding => {
    is_outdated = evidence.reading_of(finding, components) is not none
    if is_outdated { Finding { ..finding, outdated } } else { finding }
  })

  Fault { ..fault, findings, is_retest_waived: true }
}
