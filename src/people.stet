// What architects and admins do to other people's accounts. Each can change those of a lower rank,
// and admins can also demote or disable each other. Nobody can change their own, so an admin is
// always left.
//
// Nothing here sets a password or an address, since whoever can do that can sign in as anyone, and
// read what's private to them. People choose their own passwords, by a link that's mailed to them.
import calls
import fields
import server/backend { After, Staff, Tx }
import server/members
import server/password_reset
import ./account
import ./account { UserName }
import ./account_mail
import ./roles
import ./roles { Role }
import ./state { database, State }

const is_withdrawn = "That person's invitation has been withdrawn."
const needs_enabling = "Their account has to be enabled first."

// If the role went to whoever joined first, a stranger could take over a new server. If no admin
// can sign in, a new ADMIN_EMAIL adds another, who can then disable the old ones.
pub fn add_first_admin() {
  members.add_admin_from_env_with(
    "ADMIN_EMAIL",
    "ADMIN_PASSWORD",
    database,
    Role.admin.rank(),
    (draft, admin) => { draft.state.names.insert(admin.id, "Admin") },
  )
}

pub data Person {
  key id: Text,
  name: Text,
  email: Text,
  role: Role,
  team: Text?,
  is_invited: Bool,
  is_disabled: Bool,
  may_change: Bool,
}

pub Person is fields.Fields

export query list(staff: Staff) -> List<Person> {
  viewer = database.state().architect(staff)
  database.members().list().items.map(member => Person {
    id: member.id,
    name: account.name_of(database.state(), member.id),
    email: member.name,
    role: roles.with_rank(member.role),
    team: database.state().team_of(viewer, member.id),
    is_invited: member.invited,
    is_disabled: member.disabled,
    may_change: member.role < staff.role
      or (member.role == staff.role and staff.role >= Role.admin.rank() and member.id != staff.id),
  })
}

// Adds a member, and mails them a link. Checking the mail settings needs a port, which a
// transaction can't use. So this returns `After`, and Invitation's `save` is the transaction.
export mutation invite(
  _: Staff,
  name: UserName,
  email: Text,
  role: Role,
  team: Text? = none,
) -> After<Invitation, ()> {
  account_mail.check_can_send()
  After(Invitation { name, email, role, team })
}

data Invitation { name: UserName, email: Text, role: Role, team: Text? }

Invitation is backend.Change {
  fn save(self, staff: Staff, edit db: State, edit tx: Tx) {
    if @role is not :engineer { roles.check_at_least(staff.role, :admin) }
    check_not_invited(tx.members, @email)
    member = password_reset.invite(edit tx, @email, members.as_staff(staff), database)
    members.set_role(edit tx, member.id, @role.rank(), members.as_staff(staff), database)
    db.names.insert(member.id, @name)
    put_on_team(edit db, tx, member.id, @team)
  }
}

// `password_reset.invite` refuses any other member's address, but takes an invitee's for a resend.
fn check_not_invited(accounts: members.Members, email: Str) {
  member = accounts.by_name(email) else return
  if not member.invited { return }
  situation = if member.disabled {
    "That address already has an account, which is disabled. For a new link, enable it and"
  } else {
    "That address has already been invited. For a new link,"
  }

  fail calls.invalid("{situation} choose “Send the invitation again” from that person's menu.")
}

// Mails a new link to someone who hasn't accepted, which ends their old one.
export mutation resend(_: Staff, id: Text) -> After<Resending, ()> {
  account_mail.check_can_send()
  After(Resending { id })
}

data Resending { id: Text }

Resending is backend.Change {
  fn save(self, staff: Staff, edit _db: State, edit tx: Tx) {
    member = tx.members.get(@id) else fail calls.not_found(is_withdrawn)
    if not member.invited {
      fail calls.invalid("They've already accepted their invitation.")
    }

    if member.disabled { fail calls.invalid(needs_enabling) }
    _ = password_reset.invite(edit tx, member.name, members.as_staff(staff), database)
  }
}

// Removes someone who hasn't accepted, which ends their link and frees their address.
export mutation withdraw(staff: Staff, edit db: State, edit tx: Tx, id: Text) {
  members.withdraw_invitation(edit tx, id, members.as_staff(staff), database)
  db.names.remove(id)
  db.set_team(id, none)
}

// Putting an engineer on a team is what lets them see the board.
export mutation set_team(_: Staff, edit db: State, edit tx: Tx, id: Text, team: Text?) {
  if not db.names.has(id) { fail calls.not_found(is_withdrawn) }
  put_on_team(edit db, tx, id, team)
}

fn put_on_team(edit db: State, tx: Tx, id: Str, team: Text?) {
  if team is some(team_id) {
    db.check_team_is_active(db.writer(tx), team_id)
    if tx.members.get(id)?.disabled == true { fail calls.invalid(needs_enabling) }
  }

  db.set_team(id, team)
}

export mutation set_role(staff: Staff, edit _db: State, edit tx: Tx, id: Text, role: Role) {
  roles.check_at_least(staff.role, :admin)
  members.set_role(edit tx, id, role.rank(), members.as_staff(staff), database)
}

// For someone who has left. They're signed out and taken off their team, and their findings stay.
export mutation set_disabled(
  staff: Staff,
  edit db: State,
  edit tx: Tx,
  id: Text,
  is_disabled: Bool,
) {
  if is_disabled {
    members.disable(edit tx, id, members.as_staff(staff), database)
    db.set_team(id, none)
  } else {
    members.enable(edit tx, id, members.as_staff(staff), database)
  }
}
