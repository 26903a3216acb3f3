// What a repair does to a fault's findings.
import ./evidence
import ./fault { Fault, Outdating, Repair }
import ./signal_path { Component }

// The bad findings were about the base station as it was before this repair.
pub fn with_repair(fault: Fault, components: [Component], repair: Repair) -> Fault {
  outdated = Outdating { by: :repair(fault.repairs.size), handoff_count: fault.handoffs.size }
  var changed = copy fault
  changed.repairs.push(repair)
  for edit finding in changed.findings {
    if evidence.reading_of(finding, components)?.signal == :bad { finding.outdated = outdated }
  }

  changed
}
