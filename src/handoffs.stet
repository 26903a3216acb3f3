// Passing a fault from one team to another.
import calls { Seen }
import time
import server/backend { Now, Staff, Tx, User }
import ./faults
import ./faults { Snapshot }
import ./model/actor { awaits_retest, awaits_ruling }
import ./model/entry { Event }
import ./model/evidence
import ./model/fault { Fault }
import ./model/ownership
import ./model/ownership { Obstacle }
import ./model/texts { Note, Reason }
import ./roles
import ./state { State, Viewer }

// Another team that owns some of the suspects. `refusal` says why it can't be handed the fault.
pub data Offer { key team: Text, team_name: Text, suspects: List<Text>, refusal: Text? }

// One team's turn with a fault.
pub data Turn { team_name: Text, length: time.Milliseconds }

pub data Custody {
  owner: Text,
  owner_name: Text,
  turns: List<Turn>,  // oldest first
  offers: List<Offer>,
  request: Text?,
  is_open: Bool,

  // This says only that the viewer's team owns the fault, even a closed one. Each offer's `refusal`
  // says whether it can go to that team.
  may_hand_off: Bool,
  may_order: Bool,
}

export query custody(user: User, db: State, now: Now, number: Int) -> Custody {
  viewer = db.viewer(user)
  fault = db.fault(viewer, number)
  Custody {
    owner: fault.owner,
    owner_name: db.team_name(viewer, fault.owner),
    turns: turns(db, viewer, fault, now),
    offers: offers(db, viewer, fault),
    request: fault.request,
    is_open: fault.is_open(),
    may_hand_off: viewer.actor.owns(fault),
    may_order: viewer.actor.is_architect,
  }
}

fn turns(db: State, viewer: Viewer, fault: Fault, now: Moment) -> List<Turn> {
  earlier = fault.handoffs.map(handoff => Turn {
    team_name: db.team_name(viewer, handoff.from),
    length: handoff.at - handoff.turn_began,
  })

  earlier + [Turn { team_name: db.team_name(viewer, fault.owner), length: fault.held_for(now) }]
}

fn offers(db: State, viewer: Viewer, fault: Fault) -> List<Offer> {
  components = db.components(viewer, fault)
  var by_team = Map<Text, List<Text>>()
  for suspect in evidence.suspects(fault, components) {
    // A closed fault's path may still name a team that has been merged away.
    if db.remaining_team(viewer, suspect.team) is not none { continue }
    if suspect.team != fault.owner { by_team.get_or_insert(suspect.team, []).push(suspect.name) }
  }

  by_team.map((team, suspects) => {
    team_name = db.team_name(viewer, team)
    obstacle = ownership.obstacle(fault, components, team, db.taken_in(viewer, team))
    Offer { team, team_name, suspects, refusal: obstacle.map(it => explain(it, team_name)) }
  })
}

fn explain(obstacle: Obstacle, team_name: Str) -> Text {
  match obstacle {
    :already_theirs => "{team_name} already owns this fault."
    :contradictory => awaits_ruling
    :awaits_retest => awaits_retest
    :owns_no_suspect => "{team_name} owns none of the suspects."
    :no_new_evidence => "{team_name} has had this fault. To go back, it needs new evidence or the architect's order. Evidence is new if it clears a suspect from when they had it, and says more than the older findings."
  }
}

export mutation hand_off(
  edit db: State,
  edit tx: Tx,
  seen: Seen<Snapshot>,
  team: Text,
  note: Note = "",
) {
  // The rules say what's refused. These say that all else is accepted, and goes where it was sent.
  claim succeeds
    == (old db.saved_fault(seen.value.number) is some(fault)
      and can_move(old db, fault, seen, team)
      and old db.saved_team_of(tx.user_id) == fault.owner
      and ownership.obstacle(
        fault,
        (old db).saved_components(fault),
        team,
        (old db).saved_taken_in(team),
      ) is none)
  claim if succeeds { db.saved_fault(seen.value.number)?.owner == team }

  viewer = db.writer(tx)
  fault = faults.as_seen(db, viewer, seen)
  faults.check_open(fault)
  (owner_name, team_name) = (db.team_name(viewer, fault.owner), db.active_team_name(viewer, team))
  if not viewer.actor.owns(fault) {
    fail calls.forbidden("{owner_name} owns this fault, so only they can hand it off.")
  }

  taken_in = db.taken_in(viewer, team)
  if ownership.obstacle(fault, db.components(viewer, fault), team, taken_in) is some(obstacle) {
    fail calls.invalid(explain(obstacle, team_name))
  }

  event = Event { kind: :handed_off, summary: "handed it from {owner_name} to {team_name}", note }
  moved = ownership.moved(fault, db.components(viewer, fault), team, tx.now)
  db.save_fault(edit tx, seen.value.number, moved, event)
}

// An architect can send a fault to any team, whatever the evidence says.
export mutation order(
  _: Staff,
  edit db: State,
  edit tx: Tx,
  seen: Seen<Snapshot>,
  team: Text,
  reason: Reason,
) {
  claim if roles.is_architect(old tx.role) {
    succeeds
      == (old db.saved_fault(seen.value.number) is some(fault)
        and can_move(old db, fault, seen, team))
  }

  claim if succeeds { db.saved_fault(seen.value.number)?.owner == team }

  viewer = db.writer(tx)
  fault = faults.as_seen(db, viewer, seen)
  faults.check_open(fault)
  (owner_name, team_name) = (db.team_name(viewer, fault.owner), db.active_team_name(viewer, team))
  if team == fault.owner { fail calls.invalid(explain(:already_theirs, team_name)) }

  event = Event {
    kind: :ordered,
    summary: "ordered it from {owner_name} to {team_name}",
    note: reason,
  }

  moved = ownership.moved(fault, db.components(viewer, fault), team, tx.now)
  db.save_fault(edit tx, seen.value.number, moved, event)
}

// What any move needs, whether it's a handoff or an order.
spec fn can_move(db: State, fault: Fault, seen: Seen<Snapshot>, team: Str) -> Bool {
  fault.closure is none
    and faults.is_up_to_date(db, fault, seen)
    and team != fault.owner
    and db.has_active_team(team)
    and db.has_team(fault.owner)
}
