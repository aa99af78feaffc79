// Joining a club by its link.
import server/backend { Tx, User }
import server/members { Members }
import ./access
import ./account
import ./invitation_code { InvitationCode }
import ./state { State, database }

pub data Invitation { club_name: Text, host_name: Text, member_count: Int, is_member: Bool }

// A query that takes `db` can't read the accounts.
export query preview(user: User, club_id: Text, code: Text) -> Invitation {
  shown_invitation(database.state(), database.members(), user, club_id, code)
}

fn shown_invitation(
  db: State,
  accounts: Members,
  user: User,
  club_id: Str,
  code: Str,
) -> Invitation {
  claim succeeds == (db.saved_club(club_id) is some(club) and club.invites(user.id, code, accounts))

  invited = access.invited_club(db, accounts, user, club_id, code)
  Invitation {
    club_name: invited.name,
    host_name: account.name_of(db, invited.host_id),
    member_count: invited.relay.size,
    is_member: invited.relay.has(user.id),
  }
}

export mutation accept(user: User, edit db: State, edit tx: Tx, club_id: Text, code: Text) {
  claim succeeds
    == ((old db).saved_club(club_id) is some(club) and club.invites(user.id, code, old tx.members))
  claim if succeeds { db.has_member(club_id, user.id) }
  claim db.clubs.differs_only_at((old db).clubs, club_id)

  var invited = access.invited_club(db, tx.members, user, club_id, code)
  if invited.relay.has(user.id) { return }
  invited.relay.push(user.id)
  db.save_club(club_id, invited)
}

// The old link stops working.
export mutation replace_link(user: User, edit db: State, edit tx: Tx, club_id: Text) {
  host = access.hosting(db, user, club_id)
  db.save_club(club_id, host.club.with_new_link(InvitationCode(edit tx)))
}
