// Who may see what. State's tables are private, so queries and mutations get their rows from these
// functions, which take a Viewer.
part of state

// Someone who may see the board. Only this module can make one, so a query can't skip the check.
pub check Viewer { pub readonly actor: Actor }

pub fn State.viewer(self, user: User) -> Viewer { @admit(user.id, user.role) }
pub fn State.architect(self, staff: Staff) -> Viewer { @admit(staff.id, staff.role) }

// A mutation asks by its Tx, since that's who the rules will judge.
pub fn State.writer(self, tx: Tx) -> Viewer { @admit(tx.user_id, tx.role) }

fn State.admit(self, user_id: Str, rank: Int) -> Viewer {
  claim succeeds == (rank >= Role.architect.rank() or @memberships.has(user_id))

  actor = @actor(user_id, rank)
  if not actor.is_let_in() {
    fail calls.forbidden("You'll see the board once an architect has put you on a team.")
  }

  Viewer { actor }
}

fn State.actor(self, user_id: Str, rank: Int) -> Actor {
  // The rules and the mutations both call this, so only this claim would notice a mistake in it.
  claim result.id == user_id and result.team == @memberships.get(user_id)
  claim result.is_architect == (rank >= Role.architect.rank())

  Actor { id: user_id, team: @memberships.get(user_id), is_architect: roles.is_architect(rank) }
}

// ## Teams

// The teams' names, by id. This and `team_name` include the teams that have been merged away.
pub fn State.team_names(self, _viewer: Viewer) -> Map<Text, Name> { @teams.all().to_map() }

pub fn State.team_name(self, _viewer: Viewer, id: Str) -> Name {
  @teams.get(id) else fail calls.not_found("That team has been removed.")
}

// Fails for a team that has been removed or merged away, which can't be given anything.
pub fn State.active_team_name(self, viewer: Viewer, id: Str) -> Name {
  @check_not_merged(viewer, id)
  @team_name(viewer, id)
}

pub fn State.check_team_is_active(self, viewer: Viewer, id: Str) {
  _ = @active_team_name(viewer, id)
}

pub fn State.check_not_merged(self, viewer: Viewer, id: Str) {
  into = @mergers.get(id) else return
  fail calls.invalid("{@team_name(viewer, id)} has been merged into {@team_name(viewer, into)}.")
}

// The remaining team, if this one has been merged away.
pub fn State.remaining_team(self, _viewer: Viewer, team: Str) -> Text? { @mergers.get(team) }

// The team itself, or the remaining team if it has been merged away.
pub fn State.heir(self, _viewer: Viewer, team: Str) -> Text { @heir_of(team) }

fn State.heir_of(self, team: Str) -> Text {
  // The rules and the mutations both call this, so only this claim would notice a mistake in it.
  claim if @mergers.row(team) is some(into) { result == into } else { result == team }

  @mergers.get(team) else team
}

// The ids of the teams that it has taken in, with those that they had.
pub fn State.taken_in(self, _viewer: Viewer, team: Str) -> List<Text> { @taken_in_by(team) }

fn State.taken_in_by(self, team: Str) -> List<Text> {
  // The rules and the mutations both call this, so only this claim would notice a mistake in it.
  claim every id: Text { result.has(id) == (@mergers.row(id) == team) }

  @mergers.all().keys().filter(id => @mergers.get(id) == team)
}

pub fn State.team_of(self, _viewer: Viewer, user_id: Str) -> Text? { @memberships.get(user_id) }

pub fn State.member_ids(self, _viewer: Viewer, team: Str) -> List<Text> {
  @memberships.all().keys().filter(id => @memberships.get(id) == team)
}

// ## Signal paths

pub fn State.all_paths(self, _viewer: Viewer) -> Map<Text, SignalPath> { @paths.all().to_map() }

pub fn State.path(self, _viewer: Viewer, id: Str) -> SignalPath {
  @paths.get(id) else fail calls.not_found("That signal path has been removed.")
}

// ## Faults
// Together they can outgrow a request's memory, so these list numbers, to be read one at a time.

pub fn State.fault(self, _viewer: Viewer, number: Int) -> Fault {
  @faults.get(number) else fail calls.not_found("There's no such fault.")
}

pub fn State.count_on_path(self, _viewer: Viewer, path: Str) -> Int {
  @faults.count_by(it => it.path, path)
}

pub fn State.faults_that_are(self, _viewer: Viewer, is_open: Bool) -> List<Int> {
  claim every number: Int {
    result.has(number)
      == (@faults.row(number) is some(fault) and (fault.closure is none) == is_open)
  }

  @faults.all_with_key(it => it.is_open, is_open).keys()
}

pub fn State.open_faults_of(self, _viewer: Viewer, team: Str) -> List<Int> {
  @faults.all_with_key(it => it.open_with, team).keys()
}

pub fn State.count_closed(self, _viewer: Viewer) -> Int {
  @faults.count_by(it => it.is_open, false)
}

// Whether any fault names this team, as an owner or on the path that it was closed with.
pub fn State.is_on_record(self, _viewer: Viewer, team: Str) -> Bool {
  @faults.count_by(it => it.owner, team) > 0 or @faults.all().any(row => {
    fault = row.value()
    fault.handoffs.any(handoff => handoff.from == team)
      or @components_of(fault).any(component => component.team == team)
  })
}

pub fn State.components(self, _viewer: Viewer, fault: Fault) -> List<Component> {
  @components_of(fault)
}

// An open fault follows its path as that is now, and a closed one keeps the path as it was.
fn State.components_of(self, fault: Fault) -> List<Component> {
  // The rules and the mutations both call this, so only this claim would notice a mistake in it.
  claim match (fault.closure, @paths.row(fault.path)) {
    (some(closure), _) => result == closure.components
    (none, some(path)) => result == path.components
    (none, none) => result.is_empty()
  }

  fault.closure?.components else @paths.get(fault.path)?.components else []
}

pub fn State.faults_on_path(self, _viewer: Viewer, path: Str) -> List<Int> {
  @faults.all_with_key(it => it.path, path).keys()
}

// ## History

pub fn State.history_of(self, _viewer: Viewer, number: Int) -> List<(Text, Entry)> {
  @history.all().under(number).map(row => (row.key().1, row.value()))
}

pub fn State.attachment(self, _viewer: Viewer, number: Int, entry_id: Str) -> SavedFile {
  @history.get((number, entry_id))?.file else fail calls.not_found("There's no such file.")
}

// ## For claims
// These are never built, so they need no Viewer.

pub spec fn State.saved_fault(self, number: Int) -> Fault? { @faults.row(number) }

pub spec fn State.saved_components(self, fault: Fault) -> List<Component> { @components_of(fault) }

pub spec fn State.saved_team_of(self, user_id: Str) -> Text? { @memberships.row(user_id) }

pub spec fn State.saved_merger(self, team: Str) -> Text? { @mergers.row(team) }

pub spec fn State.saved_taken_in(self, team: Str) -> List<Text> { @taken_in_by(team) }

pub spec fn State.has_team(self, id: Str) -> Bool { @teams.row(id) is not none }

pub spec fn State.has_active_team(self, id: Str) -> Bool {
  @has_team(id) and @mergers.row(id) is none
}
