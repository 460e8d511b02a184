// What catalogers and admins do to other people's accounts. Each can change those of a lower rank,
// and admins can also demote or disable each other. Nobody can change their own, so an admin is
// always left.
//
// Nothing here sets a password or an address, since whoever can do that can sign in as anyone, and
// read what's private to them. People choose their own passwords, by a link that's mailed to them.
import calls { Seen }
import fields
import server/backend { After, Staff, Tx }
import server/members
import server/password_reset
import ./access
import ./account
import ./account_mail
import ./roles
import ./roles { Role }
import ./state { database, State, UserName }

// If the role went to whoever joined first, a stranger could take over a new server. If no admin
// can sign in, a new ADMIN_EMAIL adds another, who can then disable the old ones.
pub fn add_first_admin() {
  members.add_admin_from_env_with(
    "ADMIN_EMAIL",
    "ADMIN_PASSWORD",
    database,
    Role.admin.rank(),
    (draft, admin) => { draft.state.names.insert(admin.id, "The Bureau") },
  )
}

pub data Person {
  key id: Text,
  name: Text,
  email: Text,
  role: Role,
  is_invited: Bool,
  is_disabled: Bool,
  hold: NameHold,
  may_change: Bool,
}

pub Person is fields.Fields

export query list(staff: Staff) -> List<Person> {
  database.members().list().items.map(member => Person {
    id: member.id,
    name: account.name_of(database.state(), member.id),
    email: member.name,
    role: roles.with_rank(member.role),
    is_invited: member.invited,
    is_disabled: member.disabled,
    hold: NameHold(database.state(), member.id),
    may_change: access.may_change(staff, member),
  })
}

// Adds a member, and mails them a link. Until they've used it, inviting them again sends a new one.
// Checking the mail settings needs a port, which a transaction can't use. So this returns `After`,
// and Invitation's `save` is the transaction.
export mutation invite(_: Staff, name: UserName, email: Text, role: Role) -> After<Invitation, ()> {
  account_mail.check_can_send()
  After(Invitation { name, email, role })
}

data Invitation { name: UserName, email: Text, role: Role }

Invitation is backend.Change {
  fn save(self, staff: Staff, edit db: State, edit tx: Tx) {
    access.check_may_invite_as(staff, @role)
    member = password_reset.invite(edit tx, @email, members.as_staff(staff), database)
    members.set_role(edit tx, member.id, @role.rank(), members.as_staff(staff), database)
    access.check_not_own(tx, member.id)
    db.names.put(member.id, @name)
  }
}

// Removes someone who hasn't accepted, which ends their link and frees their address.
export mutation cancel_invitation(staff: Staff, edit db: State, edit tx: Tx, id: Text) {
  members.withdraw_invitation(edit tx, id, members.as_staff(staff), database)
  access.check_not_own(tx, id)
  db.names.remove(id)
  db.held_names.remove(id)
}

export mutation set_role(staff: Staff, edit _db: State, edit tx: Tx, id: Text, role: Role) {
  access.check_may_give_roles(staff)
  members.set_role(edit tx, id, role.rank(), members.as_staff(staff), database)
}

// For someone who has left. They're signed out and can't sign in, and their rows stay.
export mutation set_disabled(
  staff: Staff,
  edit _db: State,
  edit tx: Tx,
  id: Text,
  is_disabled: Bool,
) {
  if is_disabled {
    members.disable(edit tx, id, members.as_staff(staff), database)
  } else {
    members.enable(edit tx, id, members.as_staff(staff), database)
  }
}

// ## Names

// `name` is the one that the bureau has set, if it has. This leaves out a name of the person's own,
// or they could keep the bureau's screen out of date by changing it.
pub data NameHold { person_id: Text, name: Text? }

fn NameHold.new(db: State, person_id: Str) -> NameHold {
  NameHold {
    person_id,
    name: if db.held_names.has(person_id) { db.names.get(person_id) } else { none },
  }
}

// Its holder can't change this name until it's released.
export mutation set_name(
  staff: Staff,
  edit db: State,
  edit tx: Tx,
  seen: Seen<NameHold>,
  name: UserName,
) {
  spec person_id = seen.value.person_id
  claim if succeeds { access.has_authority(tx.members, staff, person_id) }
  claim if succeeds {
    db.names.row(person_id) == name and db.held_names.has(person_id)
  }

  // Nothing else changes, so every entry still credits the same account.
  claim identical(db, State { ..old db, names: db.names, held_names: db.held_names })
  claim db.names.differs_only_at((old db).names, person_id)
  claim db.held_names.differs_only_at((old db).held_names, person_id)

  id = checked_holder(db, tx, staff, seen)
  db.names.put(id, name)
  db.held_names.put(id, ())
}

// They keep the name, and may change it again.
export mutation release_name(staff: Staff, edit db: State, edit tx: Tx, seen: Seen<NameHold>) {
  spec person_id = seen.value.person_id
  claim if succeeds { access.has_authority(tx.members, staff, person_id) }
  claim if succeeds { not db.held_names.has(person_id) }
  claim identical(db, State { ..old db, held_names: db.held_names })
  claim db.held_names.differs_only_at((old db).held_names, person_id)

  db.held_names.remove(checked_holder(db, tx, staff, seen))
}

fn checked_holder(db: State, tx: Tx, staff: Staff, seen: Seen<NameHold>) -> Text {
  id = seen.value.person_id
  _ = access.person_to_change(tx.members, staff, id)
  access.check_not_own(tx, id)
  seen.check_unchanged(
    NameHold(db, id),
    message: "Someone else has just set or released that name. Look again.",
  )
  id
}
