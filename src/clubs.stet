// Founding, looking at, renaming and closing a club.
import calls { Edit }
import server/backend { Now, Tx, User }
import server/private_rows { Private }
import ./access
import ./account
import ./club { Club }
import ./invitation_code { InvitationCode }
import ./state { State }

pub type ClubName = club.ClubName

pub data ListedClub { key id: Text, name: Text, member_names: List<Text>, is_host: Bool }

export query mine(user: User, db: State) -> List<ListedClub> {
  access.memberships(db, user).map(member => ListedClub {
    id: member.club_id,
    name: member.club.name,
    member_names: member.club.relay.map(id => account.name_of(db, id)),
    is_host: member.is_host(),
  })
}

// `print_count` is how many of the club's prints they have a layer in.
pub data Member { key id: Text, name: Text, print_count: Int, is_host: Bool, is_me: Bool }

// `members` is in the relay's order. Only the host gets the `invitation_code`.
pub data ShownClub {
  id: Text,
  name: ClubName,
  members: List<Member>,
  is_host: Bool,
  invitation_code: Text?,
}

export query one(user: User, db: State, id: Text) -> ShownClub {
  claim succeeds == db.has_member(id, user.id)
  claim if succeeds and db.saved_club(id) is some(club) {
    result.invitation_code
      == if club.host_id == user.id { some(club.invitation_code.expose()) } else { none }
  }

  member = access.membership(db, user, id)
  ShownClub {
    id,
    name: member.club.name,
    members: member.club.relay.map(member_id => Member {
      id: member_id,
      name: account.name_of(db, member_id),
      print_count: db.prints.count_by(it => it.printer, (id, member_id)),
      is_host: member_id == member.club.host_id,
      is_me: member_id == user.id,
    }),
    is_host: member.is_host(),
    invitation_code: member.invitation_code(),
  }
}

// Returns the new club's id.
export mutation found(user: User, now: Now, edit db: State, edit tx: Tx, name: ClubName) -> Text {
  db.save_tally(user.id, now, db.tally(user.id, now).with_club())
  id = tx.new_id()
  founded = Club {
    name,
    host_id: user.id,
    relay: [user.id],
    invitation_code: InvitationCode(edit tx),
  }

  db.clubs.insert(id, Private(id, founded))
  id
}

export mutation rename(user: User, edit db: State, id: Text, name: Edit<ClubName>) -> ClubName {
  host = access.hosting(db, user, id)
  new_name = name.over(host.club.name)
  db.save_club(id, Club { ..host.club, name: new_name })
  new_name
}

// Deletes the club and its prints. The host has to be alone in it, so nobody's gallery is taken
// away by one press of a button.
export mutation close(user: User, edit db: State, id: Text) {
  host = access.hosting(db, user, id)
  if host.club.relay.size > 1 {
    fail calls.invalid("A club can't close while others are in it.")
  }

  on_press = db.prints.all_with_key(it => it.on_press, id).keys()
  finished = db.prints.all_by(it => it.finished).under(id).keys()
  print_ids = on_press + finished
  for done, print_id in print_ids {
    invariant every i in 0..done { db.prints.row(print_ids[i])?.owner != id }
    invariant every key: Text {
      db.prints.row(key) is none or identical(db.prints.row(key), (old db).prints.row(key))
    }

    if db.prints.get(print_id)?.owner == id { db.prints.remove(print_id) }
  }

  db.clubs.remove(id)
}
