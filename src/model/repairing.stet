// What a repair does to a fault.
import ./evidence
import ./fault { Fault, Repair }
import ./signal_path { Component }

// The bad findings were about the base station as it was before this repair.
pub fn with_repair(fault: Fault, components: [Component], repair: Repair) -> Fault {
  findings =
    evidence.with_outdated(fault, components, :repair(fault.repairs.size), it => it.signal is :bad)
  Fault { ..fault, findings, repairs: fault.repairs + [repair], is_retest_waived: false }
}
