// What coordinators do to other people's accounts, including each other's. Nobody can change their
// own, so a coordinator is always left.
//
// Nothing here sets a password or an address, since whoever can do that can sign in as anyone, and
// read what's private to them. People choose their own passwords, by a link that's mailed to them.
import calls
import fields
import server/backend { After, Now, Staff, Tx }
import server/members
import server/password_reset
import ./account
import ./account { UserName }
import ./account_mail
import ./calendar
import ./roles { Role }
import ./state { database, State }

// If the role went to whoever joined first, a stranger could take over a new server. If no admin
// can sign in, a new ADMIN_EMAIL adds another, who can then disable the old ones.
pub fn add_first_admin() {
  members.add_admin_from_env_with(
    "ADMIN_EMAIL",
    "ADMIN_PASSWORD",
    database,
    Role.coordinator.rank(),
    (draft, admin) => { draft.state.names.insert(admin.id, "Coordinator") },
  )
}

pub data Person {
  key id: Text,
  name: Text,
  email: Text,
  role: Role,
  is_invited: Bool,
  is_disabled: Bool,
  is_worker: Bool,  // A plan may be in their name.
  may_change: Bool,
}

pub Person is fields.Fields

export query list(staff: Staff) -> List<Person> {
  database.members().list().items.map(member => Person {
    id: member.id,
    name: account.name_of(database.state(), member.id),
    email: member.name,
    role: roles.with_rank(member.role),
    is_invited: member.invited,
    is_disabled: member.disabled,
    is_worker: state.is_worker(member),
    may_change: member.id != staff.id,
  })
}

// Adds a member, and mails them a link. Until they've used it, inviting them again sends a new one,
// and the invitation is then the new sender's.
// Checking the mail settings needs a port, which a transaction can't use. So this returns `After`,
// and Invitation's `save` is the transaction.
export mutation invite(_: Staff, name: UserName, email: Text, role: Role) -> After<Invitation, ()> {
  account_mail.check_can_send()
  After(Invitation { name, email, role })
}

data Invitation { name: UserName, email: Text, role: Role }

Invitation is backend.Change {
  fn save(self, staff: Staff, edit db: State, edit tx: Tx) {
    member = password_reset.invite(edit tx, @email, members.as_staff(staff), database)
    members.set_role(edit tx, member.id, @role.rank(), members.as_staff(staff), database)
    db.names.put(member.id, @name)
    db.invitations.put(member.id, state.Invitation { sender_id: staff.id })
  }
}

// Removes someone who hasn't accepted, which ends their link and frees their address.
export mutation withdraw(staff: Staff, edit db: State, edit tx: Tx, id: Text) {
  end_invitation(staff, edit db, edit tx, id)
}

fn end_invitation(staff: Staff, edit db: State, edit tx: Tx, id: Str) {
  members.withdraw_invitation(edit tx, id, members.as_staff(staff), database)
  db.names.remove(id)
  db.invitations.remove(id)
}

// Otherwise a coordinator could come back by inviting another address of their own.
fn end_invitations_from(staff: Staff, edit db: State, edit tx: Tx, sender_id: Str) {
  for (id, invitation) in db.invitations.all().to_list() {
    if invitation.sender_id == sender_id { end_invitation(staff, edit db, edit tx, id) }
  }
}

// How many plans would end if this person were disabled, or made a collector.
export query count_plans(_: Staff, db: State, now: Now, id: Text) -> Int {
  db.count_plans_of(id, calendar.today(now))
}

// `warned_of` is how many the coordinator was told would end. More may have been made since.
fn end_plans_of(edit db: State, worker_id: Str, warned_of: Int, now: Moment) {
  if db.count_plans_of(worker_id, calendar.today(now)) > warned_of {
    name = account.name_of(db, worker_id)
    fail calls.invalid(
      "{name} has more plans than you were warned of, so nothing was changed. Try again."
    )
  }

  for (lane_id, plan) in db.plans.all().to_list() {
    if plan.worker_id == worker_id { db.plans.remove(lane_id) }
  }
}

export mutation set_role(
  staff: Staff,
  edit db: State,
  edit tx: Tx,
  id: Text,
  role: Role,
  plans_warned_of: Int = 0,
) {
  members.set_role(edit tx, id, role.rank(), members.as_staff(staff), database)
  if role is not :coordinator { end_invitations_from(staff, edit db, edit tx, id) }
  if role is :collector { end_plans_of(edit db, id, plans_warned_of, tx.now) }
}

// For someone who has left. They're signed out and can't sign in, and their records stay.
export mutation set_disabled(
  staff: Staff,
  edit db: State,
  edit tx: Tx,
  id: Text,
  is_disabled: Bool,
  plans_warned_of: Int = 0,
) {
  if is_disabled {
    members.disable(edit tx, id, members.as_staff(staff), database)
    end_invitations_from(staff, edit db, edit tx, id)
    end_plans_of(edit db, id, plans_warned_of, tx.now)
  } else {
    members.enable(edit tx, id, members.as_staff(staff), database)
  }
}
