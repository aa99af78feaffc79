// Founding a club, and listing one's own.
import server/backend { Tx, User }
import server/private_rows { Private }
import ./access
import ./account
import ./club { Club }
import ./state { State }

pub type ClubName = club.ClubName

pub data ListedClub { key id: Text, name: Text, member_names: List<Text>, is_host: Bool }

export query mine(user: User, db: State) -> List<ListedClub> {
  access.memberships(db, user).map(member => ListedClub {
    id: member.club_id,
    name: member.club.name,
    member_names: member.club.relay.map(id => account.name_of(db, id)),
    is_host: member.is_host(),
  })
}

// Returns the new club's id.
export mutation found(user: User, edit db: State, edit tx: Tx, name: ClubName) -> Text {
  id = tx.new_id()
  founded = Club { name, host_id: user.id, relay: [user.id], invitation_code: tx.new_id() }
  db.clubs.insert(id, Private(id, founded))
  id
}
