// What it means for a fault when its path's components go from `before` to `after`.
import ./evidence
import ./fault { Fault, Finding }
import ./retest
import ./signal_path { Component, names_of, position_of }
import ./texts { Note }

// Whether it changes an open fault's suspects, who owns one of them, or whether a retest is
// awaited. The suspects' names and their order among themselves don't count.
pub fn affects(fault: Fault, before: [Component], after: [Component]) -> Bool {
  // The rules and the mutations both call this, so only this claim would notice a mistake in it.
  spec keeps_suspects = every id: Text {
    every team: Text {
      is_suspect(fault, before, id, team) == is_suspect(fault, after, id, team)
    }
  }

  claim result
    == (fault.closure is none
      and (not keeps_suspects
        or retest.is_awaited(fault, before) != retest.is_awaited(fault, after)))

  fault.is_open()
    and (owned_suspects(fault, before) != owned_suspects(fault, after)
      or retest.is_awaited(fault, before) != retest.is_awaited(fault, after))
}

fn owned_suspects(fault: Fault, components: [Component]) -> Set<(Text, Text)> {
  claim every pair: (Text, Text) {
    result.has(pair) == is_suspect(fault, components, pair.0, pair.1)
  }

  Set.of(evidence.suspects(fault, components).map(it => (it.id, it.team)))
}

spec fn is_suspect(fault: Fault, components: [Component], id: Str, team: Str) -> Bool {
  any position, component in components {
    component.id == id
      and component.team == team
      and evidence.stretch(fault, components).has(position)
  }
}

pub fn only_renames(before: [Component], after: [Component]) -> Bool {
  before.map(it => (it.id, it.team)) == after.map(it => (it.id, it.team))
}

// So a renaming needn't go through the faults.
pub proof fn renaming_affects_no_fault(fault: Fault, before: [Component], after: [Component]) {
  require only_renames(before, after)
  claim not affects(fault, before, after)

  prove after.size == before.size and every i in 0..before.size {
    after[i].id == before[i].id and after[i].team == before[i].team
  }

  prove every id: Text { position_of(before, id) == position_of(after, id) }
  prove every finding: Finding {
    evidence.reading_of(finding, before) == evidence.reading_of(finding, after)
  }
}

// ## The line of history

// As in "The suspect was Mixer. The suspects are now Mixer and Filter."
pub fn in_words(fault: Fault, before: [Component], after: [Component]) -> Note {
  (were, are) = (evidence.suspects(fault, before), evidence.suspects(fault, after))
  var words = match were.size {
    0 => "Nothing was suspect"
    1 => "The suspect was {listed(were)}"
    else => "The suspects were {listed(were)}"
  }

  if Set.of(were.map(it => it.id)) != Set.of(are.map(it => it.id)) {
    words += match are.size {
      0 if evidence.is_contradictory(fault, after) =>
        ". Nothing is suspect now, since the findings contradict each other."
      0 => ". Nothing is suspect now."
      1 => ". The suspect is now {listed(are)}."
      else => ". The suspects are now {listed(are)}."
    }
  } else {
    has_new_owner = owned_suspects(fault, before) != owned_suspects(fault, after)
    words += still(are.size, has_new_owner)
  }

  match (retest.is_awaited(fault, before), retest.is_awaited(fault, after)) {
    (false, true) => "{words} A retest is now awaited."
    (true, false) => "{words} A retest is no longer awaited."
    else => words
  }
}

table still(suspect_count: Size, has_new_owner: Bool) -> Str {
  0 | _     => ", and still nothing is."
  1 | false => ", and still is."
  1 | true  => ", and still is, but it has a new owner."
  _ | false => ", and still are."
  _ | true  => ", and still are, but one has a new owner."
}

// A long stretch has its size too, since a change in the middle would leave its ends as they were.
fn listed(suspects: [Component]) -> Text {
  if suspects.size <= 5 { return names_of(suspects) }
  "the {suspects.size} from {suspects[0].name} to {suspects[suspects.size - 1].name}"
}
