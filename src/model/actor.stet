// Who may do what to a fault.
import ./fault { Fault }

// All that the rules need to know about the person who is acting. `team` is a team's id.
pub data Actor { id: Text, team: Text?, is_architect: Bool }

pub fn Actor.is_let_in(self) -> Bool { @is_architect or @team is not none }

pub fn Actor.owns(self, fault: Fault) -> Bool { @team == fault.owner }

pub fn Actor.may_edit_report(self, fault: Fault) -> Bool {
  @is_architect or @owns(fault) or @id == fault.opened_by
}
