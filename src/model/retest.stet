// What the findings since a fault's latest repair say about it.
import /share/diagnosis { Reading, Signal }
import ./evidence
import ./fault { Fault, Repair }
import ./signal_path { Component, position_of }

pub type Retest =
  | waiting
  | passed
  | failed
  | removed  // Its component has gone.
  | waived   // The fault has been reopened, and the search started afresh.

// Gives none for a fault that has no repair. Findings that would both pass and fail the repair
// contradict each other, and until that's settled it has failed.
pub fn of_latest(fault: Fault, components: [Component]) -> Retest? {
  claim (result is none) == fault.repairs.is_empty()
  claim if fault.repairs.last() is some(latest) {
    if fault.is_retest_waived {
      result == :waived
    } else if position_of(components, latest.component) is some(repaired) {
      (result == :failed) == is_found_since(fault, components, :bad, 0, repaired)
        and (result == :waiting) == not is_settled(fault, components, repaired)
        and result is some(:waiting | :passed | :failed)
    } else {
      result == :removed
    }
  }

  repair = try fault.repairs.last()
  if fault.is_retest_waived { return :waived }
  repaired = position_of(components, repair.component) else return :removed
  fresh = readings_since(fault, components, repair)
  if fresh.any(it => it.signal is :bad and it.position <= repaired) { return :failed }
  if fresh.any(it => it.signal is :good and it.position >= repaired) { return :passed }
  :waiting
}

pub fn is_awaited(fault: Fault, components: [Component]) -> Bool {
  // The rules and the mutations both call this, so only this claim would notice a mistake in it.
  claim result
    == (fault.repairs.last() is some(latest)
      and not fault.is_retest_waived
      and position_of(components, latest.component) is some(repaired)
      and not is_settled(fault, components, repaired))

  of_latest(fault, components) == :waiting
}

// Whether the findings let the fault be closed as fixed.
pub fn shows_fixed(fault: Fault, components: [Component]) -> Bool {
  // The rules and the mutation both call this too.
  claim result
    == (is_found_since(fault, components, :good, components.size - 1, components.size - 1)
      and every finding in fault.findings {
        finding.signal is :good or evidence.reading_of(finding, components) is none
      })

  // So nobody closes a fault as fixed to get out of a retest, a dispute or the blame.
  claim if result {
    not is_awaited(fault, components)
      and not evidence.is_contradictory(fault, components)
      and evidence.stretch(fault, components).size() == 0
  }

  repair = fault.repairs.last() else return false
  is_all_good(fault, components)
    and readings_since(fault, components, repair).any(it => it.position == components.size - 1)
}

// The component that a repair calls for measuring after, in place of the middle suspect.
pub fn next_measurement(fault: Fault, components: [Component]) -> Int? {
  repair = try fault.repairs.last()
  outcome = of_latest(fault, components)
  if outcome == :waiting { return position_of(components, repair.component) }
  if not is_all_good(fault, components) or shows_fixed(fault, components) { return none }

  // After a change to the path, a signal from before the repair may be all that clears the rest.
  is_all_clear = evidence.stretch(fault, components).size() == 0
  if outcome == :passed or is_all_clear { components.size - 1 } else { none }
}

fn is_all_good(fault: Fault, components: [Component]) -> Bool {
  evidence.readings(fault, components).all(it => it.signal is :good)
}

fn readings_since(fault: Fault, components: [Component], repair: Repair) -> List<Reading> {
  fresh = fault.findings[min(repair.finding_count, fault.findings.size)..]
  fresh.filter_map(finding => evidence.reading_of(finding, components))
}

// ## A retest, as NOTES.md defines it
// These judge the functions above, so they mustn't call those or their helpers.

spec fn is_settled(fault: Fault, components: [Component], repaired: Int) -> Bool {
  is_found_since(fault, components, :good, repaired, components.size - 1)
    or is_found_since(fault, components, :bad, 0, repaired)
}

// Whether a standing finding, recorded since the latest repair, has this signal after one of the
// components from `first` to `last`.
spec fn is_found_since(
  fault: Fault,
  components: [Component],
  signal: Signal,
  first: Int,
  last: Int,
) -> Bool {
  fault.repairs.last() is some(latest) and any i, finding in fault.findings {
    i >= latest.finding_count
      and finding.signal == signal
      and evidence.reading_of(finding, components) is some(reading)
      and first <= reading.position <= last
  }
}
