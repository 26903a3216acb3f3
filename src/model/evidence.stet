// What a fault's findings say about the components of its path.
import /share/diagnosis
import /share/diagnosis { Reading, Stretch }
import ./fault { Fault, Finding, Outdater, Outdating }
import ./retest
import ./signal_path { Component, position_of }

// Gives none for a finding that doesn't stand: it has been set aside or outdated, or its component
// has gone.
pub fn reading_of(finding: Finding, components: [Component]) -> Reading? {
  claim (result is not none)
    == (finding.set_aside is none
      and finding.outdated is none
      and any c in components { c.id == finding.component })
  claim if result is some(reading) {
    reading.signal == finding.signal and components.get(reading.position)?.id == finding.component
  }

  if finding.outdated is none { reading_if_not_outdated(finding, components) } else { none }
}

// What a finding would say if nothing had outdated it.
pub fn reading_if_not_outdated(finding: Finding, components: [Component]) -> Reading? {
  if finding.set_aside is not none { return none }
  Reading { position: try position_of(components, finding.component), signal: finding.signal }
}

pub fn readings(fault: Fault, components: [Component]) -> List<Reading> {
  fault.findings.filter_map(finding => reading_of(finding, components))
}

// The fault's findings, once `by` has outdated each standing one that it applies to.
pub fn with_outdated(
  fault: Fault,
  components: [Component],
  by: Outdater,
  applies_to: fn(Reading) -> Bool,
) -> List<Finding> {
  outdated = Outdating { by, handoff_count: fault.handoffs.size }
  fault.findings.map(finding => {
    is_outdated = reading_of(finding, components) is some(reading) and applies_to(reading)
    if is_outdated { Finding { ..finding, outdated } } else { finding }
  })
}

pub fn stretch(fault: Fault, components: [Component]) -> Stretch {
  // A component is suspect just if it comes after every good finding, and after no bad one.
  claim every position: Int {
    result.has(position)
      == (0 <= position < components.size and every finding in fault.findings {
        if reading_of(finding, components) is some(reading) {
          if finding.signal is :good {
            position > reading.position
          } else {
            position <= reading.position
          }
        }
      })
  }

  diagnosis.suspects(components.size, readings(fault, components))
}

pub fn suspects(fault: Fault, components: [Component]) -> [Component] {
  from components
  claim result.size == stretch(fault, components).size()
  claim every i in 0..result.size {
    components.get(stretch(fault, components).start + i) == result[i]
  }

  found = stretch(fault, components)
  if found.size() == 0 { components[..0] } else { components[found.start..found.end] }
}

pub fn is_contradictory(fault: Fault, components: [Component]) -> Bool {
  claim result == any good in fault.findings {
    any bad in fault.findings {
      good.signal is :good
        and bad.signal is :bad
        and reading_of(good, components) is some(later)
        and reading_of(bad, components) is some(earlier)
        and later.position >= earlier.position
    }
  }

  diagnosis.is_contradictory(readings(fault, components))
}

// How far the search for the cause has come.
pub table Stage   | title: Str {
  contradictory   | "Contradictory"
  unmeasured      | "Unmeasured"
  narrowing       | "Narrowing"
  pinpointed      | "Pinpointed"
  all_clear       | "All clear"
  awaiting_retest | "Awaiting retest"
  closed          | "Closed"
  fixed           | "Fixed"
}

pub fn stage(fault: Fault, components: [Component]) -> Stage {
  if fault.is_fixed() { return :fixed }
  if not fault.is_open() { return :closed }
  if is_contradictory(fault, components) { return :contradictory }
  if retest.is_awaited(fault, components) { return :awaiting_retest }
  if readings(fault, components).is_empty() { return :unmeasured }
  match stretch(fault, components).size() {
    0 => :all_clear
    1 => :pinpointed
    else => :narrowing
  }
}
