// What reopening does to a closed fault.
import ./evidence
import ./fault { Closure, Fault }
import ./ownership
import ./signal_path { Component, position_of }

// The components that had a standing finding at the closing, and aren't on the path now.
pub fn lost_components(fault: Fault, closure: Closure, path_now: [Component]) -> List<Component> {
  closure.components.filter(
    it => position_of(path_now, it.id) is none and fault.is_measured_after(it.id)
  )
}

// `new_owner` is the remaining team, if the fault's own has been merged away.
pub fn reopened(
  was: Fault,
  closure: Closure,
  lost: [Component],
  new_owner: Text?,
  at: Moment,
) -> Fault {
  var fault = Fault {
    ..was,
    closure: none,
    turn_began: was.turn_began_as_of(at),
    reopenings: was.reopenings + 1,
  }

  // This comes before any outdating, so that it records the suspects as they were at the closing.
  if new_owner is some(team) { fault = ownership.moved(fault, closure.components, team, at) }

  // A fault that comes back after it was fixed may have a new cause, and one that has lost a
  // finding's component could be misled by the other findings.
  starts_afresh = closure.is_fixed or not lost.is_empty()
  if starts_afresh {
    // This goes by `was`, so that in judging a return they were already outdated at that move.
    fault.findings = evidence.with_outdated(was, closure.components, :reopening, _ => true)
    fault.is_retest_waived = true
  }

  fault
}
