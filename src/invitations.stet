// Cancelling invitations, one at a time or because their sender has been disabled or demoted.
import server/backend { Staff, Tx }
import server/members
import ./access
import ./state { database, SavedInvitation, State }

// Removes someone who hasn't accepted, which ends their link and frees their address.
pub fn cancel(staff: Staff, edit db: State, edit tx: Tx, id: Str) {
  members.withdraw_invitation(edit tx, id, members.as_staff(staff), database)
  db.names.remove(id)
  db.invitations.remove(id)
}

// Cancels those of a sender's invitations that someone of this rank couldn't send, and returns how
// many.
pub fn cancel_beyond(staff: Staff, edit db: State, edit tx: Tx, sender_id: Str, rank: Int) -> Int {
  claim if succeeds { are_cancelled(old db, db, sender_id, rank, result) }

  ids = db.invitations.all()
    .to_list()
    .filter(
      ((_, it)) => it.sender_id == sender_id and not access.may(rank, access.to_invite(it.rank))
    )
    .map(row => row.0)
  for done, id in ids {
    invariant every other: Text {
      db.invitations.row(other)
        == if ids[..done].has(other) { none } else { (old db).invitations.row(other) }
    }

    cancel(staff, edit db, edit tx, id)
  }

  ids.size
}

// Whether just the sender's invitations that are beyond this rank have gone, and `count` of them.
spec fn are_cancelled(was: State, now: State, sender_id: Str, rank: Int, count: Int) -> Bool {
  count == was.invitations.entries().count(row => is_beyond(row.1, sender_id, rank))
    and every id: Text {
      if was.invitations.row(id) is some(it) and is_beyond(it, sender_id, rank) {
        now.invitations.row(id) is none
      } else {
        now.invitations.row(id) == was.invitations.row(id)
      }
    }
}

spec fn is_beyond(invitation: SavedInvitation, sender_id: Str, rank: Int) -> Bool {
  invitation.sender_id == sender_id and not invitation.could_come_from(rank)
}
