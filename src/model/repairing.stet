// What a repair does to a fault's findings, and what happens to them if the fault comes back.
import ./evidence
import ./fault { Fault, Outdating, Repair }
import ./signal_path { Component }

// The bad findings were about the base station as it was before this repair.
pub fn with_repair(fault: Fault, components: [Component], repair: Repair) -> Fault {
  outdated = Outdating { by: :repair(fault.repairs.size), handoff_count: fault.handoffs.size }
  var changed = copy fault
  changed.repairs.push(repair)
  changed.is_retest_waived = false
  for edit finding in changed.findings {
    if evidence.reading_of(finding, components)?.signal == :bad { finding.outdated = outdated }
  }

  changed
}

// A fault that comes back after it was fixed may have a new cause, so the search starts over.
pub fn started_over(fault: Fault, components: [Component]) -> Fault {
  outdated = Outdating { by: :reopening, handoff_count: fault.handoffs.size }
  var changed = copy fault
  changed.is_retest_waived = true
  for edit finding in changed.findings {
    if evidence.reading_of(finding, components) is not none { finding.outdated = outdated }
  }

  changed
}
