// Taking a turn at the press.
import server/backend { Now, User }
import ./access
import ./print
import ./state { State }

pub type Move = print.Move

export mutation play(user: User, now: Now, edit db: State, id: Text, move: Move) {
  (member, saved) = access.print(db, user, id)
  var played = saved
  played.play(user.id, move, member.club.next_after(user.id), now)
  db.save_print(id, member.club_id, played)
}
