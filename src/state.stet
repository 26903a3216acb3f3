// What the server saves. rules.stet has the rules that every change follows, and access.stet says
// who may see what.
part access
part rules
part saving_merges
part saving_path_changes

import calls
import server/backend { Staff, User }
import server/backend_uploads { SavedFile }
import server/members
import server/saved_state { Tx }
import server/store
import ./model/actor { Actor }
import ./model/changes
import ./model/entry { Entry, Event }
import ./model/fault { Fault, Report }
import ./model/ownership
import ./model/path_change
import ./model/signal_path { Component, SignalPath }
import ./model/texts { Name }
import ./roles
import ./roles { Role }

pub type UserName = Text
  where not it.is_blank() and it.char_count() <= 100, "Enter a name of up to 100 characters."

data FaultIndexes {
  owner: store.Index<Text>,
  open_with: store.Index<Text>,  // the owner, while it's open
  path: store.Index<Text>,
  is_open: store.Index<Bool>,
}

FaultIndexes is store.Indexes<Int, Fault> {
  fn add_keys(edit self, _number: Int, fault: Fault) {
    @owner.add(fault.owner)
    if fault.is_open() { @open_with.add(fault.owner) }
    @path.add(fault.path)
    @is_open.add(fault.is_open())
  }
}

// All but `names` are private, so other modules can read them only with a Viewer.
pub type State {
  // By user id. These are shown to others, and email addresses aren't.
  pub names: store.Table<Text, UserName> = store.Table(),
  teams: store.Table<Text, Name> = store.Table(),
  mergers: store.Table<Text, Text> = store.Table(),      // each old team's remaining team
  memberships: store.Table<Text, Text> = store.Table(),  // each user's team
  paths: store.Table<Text, SignalPath> = store.Table(),
  faults: store.Table<Int, Fault, store.InMemory, FaultIndexes> = store.Table(),  // by number
  history: store.Table<(Int, Text), Entry> = store.Table(),  // by fault, and then in order
}

pub State is store.Tables

pub const database = saved_state.Database<State>.new()

// A merge saves all of a team's open faults in one change, so this is above the usual 64 MiB.
pub const max_change_bytes = 512 << 20

// Users sign in with an email address that they've shown is theirs. Their session is in a cookie.
pub const store_options: saved_state.Options = saved_state.Options {
  members: members.Options {
    token_transport: :cookie,
    names: :confirmed_emails,
    top_role: Role.admin.rank(),  // An admin who leaves can then be removed by another.
  },
  max_change_bytes,
}

// ## Changing rows
// These test nothing themselves, since the rules judge whatever they do.

pub fn State.add_team(edit self, id: Str, name: Name) { @teams.insert(id, name) }
pub fn State.put_team(edit self, id: Str, name: Name) { @teams.put(id, name) }
pub fn State.remove_team(edit self, id: Str) { @teams.remove(id) }

pub fn State.set_team(edit self, user_id: Str, team: Text?) {
  if team is some(id) { @memberships.put(user_id, id) } else { @memberships.remove(user_id) }
}

pub fn State.add_path(edit self, id: Str, take path: SignalPath) { @paths.insert(id, path) }
pub fn State.put_path(edit self, id: Str, take path: SignalPath) { @paths.put(id, path) }
pub fn State.remove_path(edit self, id: Str) { @paths.remove(id) }

// No fault is ever removed, so a number is never used twice.
pub fn State.next_fault_number(self) -> Int { @faults.size() + 1 }

pub fn State.add_fault(edit self, edit tx: Tx, number: Int, take fault: Fault, take event: Event) {
  @faults.insert(number, fault)
  @log(edit tx, number, event)
}

pub fn State.save_fault(edit self, edit tx: Tx, number: Int, take fault: Fault, take event: Event) {
  fault.revision += 1
  @faults.put(number, fault)
  @log(edit tx, number, event)
}

pub fn State.log(
  edit self,
  edit tx: Tx,
  number: Int,
  take event: Event,
  take file: SavedFile? = none,
) {
  @history.insert((number, tx.new_id()), Entry { event, by: tx.user_id, at: tx.now, file })
}

// How many lines a fault's history has, for the claims about what a change logs.
spec fn State.line_count(self, number: Int) -> Int { @history.count_in(:under(number)) }
