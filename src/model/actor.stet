// Who may do what to a fault.
import ./evidence
import ./fault { Fault }
import ./retest
import ./signal_path { Component }

// All that the rules need to know about the person who is acting. `team` is a team's id.
pub data Actor { id: Text, team: Text?, is_architect: Bool }

pub fn Actor.is_let_in(self) -> Bool { @is_architect or @team is not none }

pub fn Actor.owns(self, fault: Fault) -> Bool { @team == fault.owner }

// `heir` is the fault's team, or the remaining team if that has been merged away.
pub fn Actor.may_edit_report(self, fault: Fault, heir: Str) -> Bool {
  // The rules and the mutation both call this, so only this claim would notice a mistake in it.
  claim result == (@is_architect or @team == heir or @id == fault.opened_by)

  @is_architect or @team == heir or @id == fault.opened_by
}

pub const awaits_ruling = "The findings contradict each other, so the architect has to rule first."
pub const awaits_retest = "The latest repair has to be retested first."
const not_theirs_to_close = "Only its team or an architect can close a fault."

// Why they may not set aside the finding at `index`, or none if they may.
pub fn Actor.set_aside_refusal(self, fault: Fault, index: Size, is_contradictory: Bool) -> Text? {
  require index < fault.findings.size

  finding = fault.findings[index]
  if finding.set_aside is not none { return "That finding has already been set aside." }
  if finding.outdated is not none { return "That finding is outdated, so it no longer counts." }
  if @is_architect { return none }
  if is_contradictory {
    return "{awaits_ruling} Only an architect can set one aside."
  }

  if fault.handoffs.any(handoff => index < handoff.finding_count) {
    return "This fault has changed hands since that finding, so only an architect can set it aside."
  }

  if finding.by != @id {
    return "Only its author or an architect can set a finding aside."
  }

  none
}

// Why they may not record a repair of this component, or none if they may.
pub fn Actor.repair_refusal(
  self,
  fault: Fault,
  components: [Component],
  repaired: Component,
) -> Text? {
  if @any_repair_refusal(fault, components) is some(refusal) { return refusal }
  if not evidence.suspects(fault, components).has(repaired) {
    return "The findings clear {repaired.name}."
  }

  if not @may_mend(repaired) {
    return "{repaired.name} is another team's, so hand the fault to them."
  }

  none
}

// The components whose repair they may record. This goes through the findings once for all of them.
pub fn Actor.repairable(self, fault: Fault, components: [Component]) -> List<Component> {
  if not fault.is_open() or @any_repair_refusal(fault, components) is not none { return [] }
  evidence.suspects(fault, components).filter(suspect => @may_mend(suspect))
}

fn Actor.any_repair_refusal(self, fault: Fault, components: [Component]) -> Text? {
  if not @is_architect and not @owns(fault) {
    return "Only its team or an architect can record a repair on a fault."
  }

  if evidence.is_contradictory(fault, components) { return awaits_ruling }
  if retest.is_awaited(fault, components) { return awaits_retest }
  none
}

fn Actor.may_mend(self, component: Component) -> Bool { @is_architect or @team == component.team }

// Why they may not close this fault with this cause, or none if they may.
pub fn Actor.close_refusal(
  self,
  fault: Fault,
  components: [Component],
  cause: Component?,
) -> Text? {
  if not @is_architect {
    if not @owns(fault) { return not_theirs_to_close }
    if not fault.repairs.is_empty() {
      return "This fault has a repair, so its team can only close it as fixed. Otherwise, use “Ask the architect”."
    }

    if cause is none { return @no_cause_refusal(fault, components) }
    if evidence.is_contradictory(fault, components) { return awaits_ruling }
  }

  blamed = try cause
  if not evidence.suspects(fault, components).has(blamed) {
    return "The findings clear {blamed.name}."
  }

  if not @is_architect and @team != blamed.team {
    return "{blamed.name} is another team's, so hand the fault to them."
  }

  none
}

// Why they may not close this fault as fixed, or none if they may.
pub fn Actor.fixed_refusal(self, fault: Fault, components: [Component]) -> Text? {
  if not @is_architect and not @owns(fault) { return not_theirs_to_close }
  if retest.shows_fixed(fault, components) { return none }
  "To be closed as fixed, a fault needs a repair, a good signal after the last component since then, and no bad finding that stands."
}

// Why an engineer on its team may not close this fault without a cause, or none if they may.
fn Actor.no_cause_refusal(self, fault: Fault, components: [Component]) -> Text? {
  refusal = "Only an architect can close this fault without a cause, so use “Ask the architect”."
  if evidence.is_contradictory(fault, components) { return "{awaits_ruling} {refusal}" }
  if @id == fault.opened_by and fault.handoffs.is_empty() { return none }
  if evidence.suspects(fault, components).is_empty() { return none }
  refusal
}
