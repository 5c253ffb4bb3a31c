// What teachers do to other people's accounts. Each can change those of a lower rank, and head
// teachers can also demote or disable each other. Nobody can change their own, so a head teacher
// is always left.
//
// Nothing here sets a password or an address, since whoever can do that can sign in as anyone, and
// read what's private to them. People choose their own passwords, by a link that's mailed to them.
import server/backend { After, Staff, Tx }
import server/members
import server/password_reset
import ./access
import ./account
import ./account { UserName }
import ./account_mail
import ./invitations
import ./roles
import ./roles { Role }
import ./state { database, SavedInvitation, State }

// If the role went to whoever joined first, a stranger could take over a new server. If no head
// teacher can sign in, a new ADMIN_EMAIL adds another, who can then disable the old ones.
pub fn add_first_head() {
  members.add_admin_from_env_with(
    "ADMIN_EMAIL",
    "ADMIN_PASSWORD",
    database,
    Role.head.rank(),
    (draft, admin) => { draft.state.names.insert(admin.id, "Head teacher") },
  )
}

pub data Person {
  key id: Text,
  name: Text,
  email: Text,
  role: Role,
  is_invited: Bool,
  is_disabled: Bool,
  may_change: Bool,
}

export query list(staff: Staff) -> List<Person> {
  database.members().list().items.map(member => Person {
    id: member.id,
    name: account.name_of(database.state(), member.id),
    email: member.name,
    role: roles.with_rank(member.role),
    is_invited: member.invited,
    is_disabled: member.disabled,
    may_change: member.role < staff.role
      or (member.role == staff.role and staff.role >= Role.head.rank() and member.id != staff.id),
  })
}

// Adds a member, and mails them a link. Until they've used it, inviting them again sends a new one.
// Checking the mail settings needs a port, which a transaction can't use. So this returns `After`,
// and Invitation's `save` is the transaction.
export mutation invite(_: Staff, name: UserName, email: Text, role: Role) -> After<Invitation, ()> {
  account_mail.check_can_send()
  After(Invitation { name, email, role })
}

pub data Invitation { name: UserName, email: Text, role: Role }

Invitation is backend.Change {
  fn save(self, staff: Staff, edit db: State, edit tx: Tx) {
    access.permit(staff.role, access.to_invite(@role.rank()))
    member = password_reset.invite(edit tx, @email, members.as_staff(staff), database)
    give_role(staff, edit db, edit tx, member.id, @role)
    db.names.put(member.id, @name)
  }
}

// If they've yet to accept, this makes their invitation the caller's.
fn give_role(staff: Staff, edit db: State, edit tx: Tx, id: Str, role: Role) {
  members.set_role(edit tx, id, role.rank(), members.as_staff(staff), database)
  if tx.members.get(id)?.invited == true {
    db.invitations.put(id, SavedInvitation { sender_id: tx.user_id, rank: role.rank() })
  }
}

export mutation withdraw(staff: Staff, edit db: State, edit tx: Tx, id: Text) {
  invitations.cancel(staff, edit db, edit tx, id)
}

// Cancels those of their invitations that the new role couldn't send, and returns how many.
export mutation set_role(staff: Staff, edit db: State, edit tx: Tx, id: Text, role: Role) -> Int {
  claim if succeeds {
    every invited_id: Text {
      if db.invitations.row(invited_id) is some(left) and left.sender_id == id {
        left.could_come_from(role.rank())
      }
    }
  }

  access.permit(staff.role, :give_roles)

  // A screen that's out of date can ask for the role that an invitation has. It keeps its sender.
  is_repeat = tx.members.get(id) is some(member) and member.invited and member.role == role.rank()
  if not is_repeat { give_role(staff, edit db, edit tx, id, role) }
  invitations.cancel_beyond(staff, edit db, edit tx, id, role.rank())
}

// For someone who has left. They're signed out and can't sign in, and their routines stay. All of
// their invitations are cancelled, and this returns how many.
export mutation set_disabled(
  staff: Staff,
  edit db: State,
  edit tx: Tx,
  id: Text,
  is_disabled: Bool,
) -> Int {
  claim if succeeds and is_disabled {
    every invited_id: Text { db.invitations.row(invited_id)?.sender_id != id }
  }

  if is_disabled {
    members.disable(edit tx, id, members.as_staff(staff), database)
    invitations.cancel_beyond(staff, edit db, edit tx, id, Role.student.rank())
  } else {
    members.enable(edit tx, id, members.as_staff(staff), database)
    0
  }
}
