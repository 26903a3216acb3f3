// What it means for a fault when its path's components go from `before` to `after`.
import ./evidence
import ./fault { Fault }
import ./retest
import ./signal_path { Component }

// Whether it changes an open fault's suspects, who owns one of them, or whether a retest is
// awaited. The suspects' names and their order among themselves don't count.
pub fn affects(fault: Fault, before: [Component], after: [Component]) -> Bool {
  // The rules and the mutations both call this, so only this claim would notice a mistake in it.
  spec keeps_suspects = every id: Text {
    every team: Text {
      is_suspect(fault, before, id, team) == is_suspect(fault, after, id, team)
    }
  }

  claim result
    == (fault.closure is none
      and (not keeps_suspects
        or retest.is_awaited(fault, before) != retest.is_awaited(fault, after)))

  fault.is_open()
    and (owned_suspects(fault, before) != owned_suspects(fault, after)
      or retest.is_awaited(fault, before) != retest.is_awaited(fault, after))
}

fn owned_suspects(fault: Fault, components: [Component]) -> Set<(Text, Text)> {
  Set.of(evidence.suspects(fault, components).map(it => (it.id, it.team)))
}

spec fn is_suspect(fault: Fault, components: [Component], id: Str, team: Str) -> Bool {
  any position, component in components {
    component.id == id
      and component.team == team
      and evidence.stretch(fault, components).has(position)
  }
}
