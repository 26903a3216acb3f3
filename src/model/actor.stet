// All that the rules need to know about the person who is acting. `team` is a team's id.
pub data Actor { id: Text, team: Text?, is_architect: Bool }

pub fn Actor.is_let_in(self) -> Bool { @is_architect or @team is not none }
