// What visitors and stewards, who are the `Staff`, do to other people's accounts. Each can change
// those of a lower rank, and stewards can also demote or disable each other. Nobody can change
// their own, so a steward is always left.
//
// Nothing here sets a password or an address, since whoever can do that can sign in as anyone, and
// read what's private to them. People choose their own passwords, by a link that's mailed to them.
import calls { Edit }
import server/backend { After, Staff, Tx }
import server/members
import server/password_reset
import ./account { UserName }
import ./account_mail
import ./roles { Role, steward_rank }
import ./state { State, database }

// If the role went to whoever joined first, a stranger could take over a new server. If no steward
// can sign in, a new ADMIN_EMAIL adds another, who can then disable the old ones.
pub fn add_first_steward() {
  members.add_admin_from_env_with(
    "ADMIN_EMAIL",
    "ADMIN_PASSWORD",
    database,
    Role.steward.rank(),
    (draft, steward) => { draft.state.names.insert(steward.id, "Chapel steward") },
  )
}

pub data Person {
  key id: Text,
  name: UserName,
  email: Text,
  role: Role,
  is_invited: Bool,
  is_disabled: Bool,
  may_change: Bool,
}

export query list(staff: Staff) -> List<Person> {
  database.members().list().items.map(member => Person {
    id: member.id,
    name: database.state().names.get(member.id) else "No name",
    email: member.name,
    role: roles.with_rank(member.role),
    is_invited: member.invited,
    is_disabled: member.disabled,
    may_change: if staff.role >= Role.steward.rank() {
      member.role <= staff.role and member.id != staff.id
    } else {
      member.role < staff.role and not member.disabled
    },
  })
}

// Adds a member, and mails them a link. Until they've used it, inviting them again sends a new one.
// Checking the mail settings needs a port, which a transaction can't use. So this returns `After`,
// and Invitation's `save` is the transaction.
export mutation invite(_: Staff, name: UserName, email: Text, role: Role) -> After<Invitation, ()> {
  account_mail.check_can_send()
  After(Invitation { name, email, role })
}

data Invitation { name: UserName, email: Text, role: Role }

Invitation is backend.Change {
  fn save(self, staff: Staff, edit db: State, edit tx: Tx) {
    if @role is not :member { roles.check_steward(staff.role) }
    member = password_reset.invite(edit tx, @email, members.as_staff(staff), database)
    members.set_role(edit tx, member.id, @role.rank(), members.as_staff(staff), database)
    db.names.put(member.id, @name)
  }
}

// Removes someone who hasn't accepted, which ends their link and frees their address.
export mutation withdraw(staff: Staff, edit db: State, edit tx: Tx, id: Text) {
  // Otherwise a visitor could undo the disabling, by inviting them afresh.
  if tx.members.get(id)?.disabled == true { roles.check_steward(staff.role) }
  members.withdraw_invitation(edit tx, id, members.as_staff(staff), database)
  db.names.remove(id)
}

// Members can't do this for themselves, or one could write under another's name.
export mutation rename(staff: Staff, edit db: State, id: Text, name: Edit<UserName>) -> UserName {
  roles.check_steward(staff.role)
  new_name = name.over(db.names.get(id) else fail calls.not_found("They're no longer listed."))
  db.names.put(id, new_name)
  new_name
}

export mutation set_role(staff: Staff, edit _db: State, edit tx: Tx, id: Text, role: Role) {
  roles.check_steward(staff.role)
  members.set_role(edit tx, id, role.rank(), members.as_staff(staff), database)
}

// For someone who has left. They're signed out and can't sign in, and their rows stay.
export mutation set_disabled(
  staff: Staff,
  edit _db: State,
  edit tx: Tx,
  id: Text,
  is_disabled: Bool,
) {
  // A steward may have had grave reasons.
  claim if succeeds and not is_disabled { staff.role >= steward_rank }

  if is_disabled {
    members.disable(edit tx, id, members.as_staff(staff), database)
  } else {
    roles.check_steward(staff.role)
    members.enable(edit tx, id, members.as_staff(staff), database)
  }
}
