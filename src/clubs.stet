// Founding a club, and looking at one.
import server/backend { Tx, User }
import server/private_rows { Private }
import ./access
import ./account
import ./club { Club }
import ./state { State }

pub type ClubName = club.ClubName

pub data ListedClub { key id: Text, name: Text, member_names: List<Text>, is_host: Bool }

export query mine(user: User, db: State) -> List<ListedClub> {
  access.memberships(db, user).map(member => ListedClub {
    id: member.club_id,
    name: member.club.name,
    member_names: member.club.relay.map(id => account.name_of(db, id)),
    is_host: member.is_host(),
  })
}

// `print_count` is how many of the club's prints they have a layer in.
pub data Member { key id: Text, name: Text, print_count: Int, is_host: Bool, is_me: Bool }

// `members` is in the relay's order. Only the host gets the `invitation_code`.
pub data ShownClub {
  id: Text,
  name: ClubName,
  members: List<Member>,
  is_host: Bool,
  invitation_code: Text?,
}

export query one(user: User, db: State, id: Text) -> ShownClub {
  member = access.membership(db, user, id)
  ShownClub {
    id,
    name: member.club.name,
    members: member.club.relay.map(member_id => Member {
      id: member_id,
      name: account.name_of(db, member_id),
      print_count: db.prints.count_by(it => it.printer, (id, member_id)),
      is_host: member_id == member.club.host_id,
      is_me: member_id == user.id,
    }),
    is_host: member.is_host(),
    invitation_code: member.invitation_code(),
  }
}

// Returns the new club's id.
export mutation found(user: User, edit db: State, edit tx: Tx, name: ClubName) -> Text {
  id = tx.new_id()
  founded = Club { name, host_id: user.id, relay: [user.id], invitation_code: tx.new_id() }
  db.clubs.insert(id, Private(id, founded))
  id
}
