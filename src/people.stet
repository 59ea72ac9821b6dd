// What mediators and admins do to other people's accounts. Each can change those of a lower rank,
// and admins can also demote or disable each other. Nobody can change their own, so an admin is
// always left.
//
// Nothing here sets a password or an address, since whoever can do that can sign in as anyone, and
// read what's private to them. People choose their own passwords, by a link that's mailed to them.
import calls { Edit }
import server/backend { After, Staff, Tx }
import server/members
import server/password_reset
import server/rules
import ./account
import ./account { NameTag, UserName }
import ./account_mail
import ./roles
import ./roles { Role }
import ./state { database, State }

// If the role went to whoever joined first, a stranger could take over a new server. If no admin
// can sign in, a new ADMIN_EMAIL adds another, who can then disable the old ones.
pub fn add_first_admin() {
  members.add_admin_from_env_with(
    "ADMIN_EMAIL",
    "ADMIN_PASSWORD",
    database,
    Role.admin.rank(),
    (draft, admin) => account.set_name(edit draft.state, admin.id, "Admin"),
  )
}

// Numbers the accounts that an earlier release saved, oldest first.
pub fn number_old_accounts() {
  saved = database.state()
  unnumbered = saved.names.all().keys().filter(id => not saved.account_numbers.has(id))
  if unnumbered.is_empty() { return }
  database.change(rules.no_caller(), (db, _) => {
    for id in unnumbered { account.give_number(edit db, id) }
  })
}

pub data Person {
  key id: Text,
  tag: NameTag,
  email: Text,
  role: Role,
  family_id: Text?,
  is_invited: Bool,
  is_disabled: Bool,
  may_change: Bool,
}

export query list(staff: Staff) -> List<Person> {
  database.members().list().items.map(member => Person {
    id: member.id,
    tag: account.name_tag(database.state(), member.id),
    email: member.name,
    role: roles.with_rank(member.role),
    family_id: database.state().memberships.get(member.id),
    is_invited: member.invited,
    is_disabled: member.disabled,
    may_change: member.role < staff.role
      or (member.role == staff.role and staff.role >= Role.admin.rank() and member.id != staff.id),
  })
}

// Adds a member, and mails them a link. Until they've used it, inviting them again sends a new one.
// Checking the mail settings needs a port, which a transaction can't use. So this returns `After`,
// and Invitation's `save` is the transaction.
export mutation invite(
  _: Staff,
  name: UserName,
  email: Text,
  role: Role,
  family_id: Text? = none,
) -> After<Invitation, ()> {
  account_mail.check_can_send()
  After(Invitation { name, email, role, family_id })
}

data Invitation { name: UserName, email: Text, role: Role, family_id: Text? }

Invitation is backend.Change {
  fn save(self, staff: Staff, edit db: State, edit tx: Tx) {
    // An invitation as a member leaves nobody without the family that they had.
    claim if succeeds and @role is :member {
      every id: Text {
        if (old db).memberships.row(id) is not none { db.memberships.row(id) is not none }
      }
    }

    if @role is not :member { roles.check_at_least(staff.role, :admin) }
    member = password_reset.invite(edit tx, @email, members.as_staff(staff), database)
    members.set_role(edit tx, member.id, @role.rank(), members.as_staff(staff), database)
    account.set_name(edit db, member.id, @name)

    // The form starts at "No family", so for a member that isn't a request to leave theirs.
    if @role is :member and @family_id is none { return }
    set_family(edit db, tx, member.id, @family_id)
  }
}

// Puts someone in a family, or with none takes them out of theirs.
export mutation place(
  _: Staff,
  edit db: State,
  edit tx: Tx,
  id: Text,
  family_id: Edit<Text?>,
) -> Text? {
  if tx.members.get(id) is none { fail calls.not_found() }
  chosen = family_id.over(db.memberships.get(id))
  set_family(edit db, tx, id, chosen)
  chosen
}

fn set_family(edit db: State, tx: Tx, user_id: Str, family_id: Text?) {
  id = family_id else return db.memberships.remove(user_id)
  if not db.families.has(id) { fail calls.invalid("Choose one of the families.") }
  member = tx.members.get(user_id) else panic("only someone with an account is placed")
  check_may_have_family(member.role)
  db.memberships.put(user_id, id)
}

// Otherwise someone could settle their own family's losses.
fn check_may_have_family(rank: Int) {
  if roles.mediates(rank) { fail calls.invalid("A mediator can't also be in a family.") }
}

// Removes someone who hasn't accepted, which ends their link and frees their address.
export mutation withdraw(staff: Staff, edit db: State, edit tx: Tx, id: Text) {
  members.withdraw_invitation(edit tx, id, members.as_staff(staff), database)
  db.names.remove(id)
  db.memberships.remove(id)
}

export mutation set_role(staff: Staff, edit db: State, edit tx: Tx, id: Text, role: Role) {
  roles.check_at_least(staff.role, :admin)
  if db.memberships.has(id) { check_may_have_family(role.rank()) }
  members.set_role(edit tx, id, role.rank(), members.as_staff(staff), database)
}

// For someone who has left. They're signed out and can't sign in, and their rows stay.
export mutation set_disabled(
  staff: Staff,
  edit _db: State,
  edit tx: Tx,
  id: Text,
  is_disabled: Bool,
) {
  if is_disabled {
    members.disable(edit tx, id, members.as_staff(staff), database)
  } else {
    members.enable(edit tx, id, members.as_staff(staff), database)
  }
}
