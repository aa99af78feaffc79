// The lists of prints, on a club's screen and on a person's own.
import server/backend { User }
import ../share/color { Rgb }
import ../share/press
import ../share/scoring
import ./access { Membership }
import ./account
import ./print { Print }
import ./state { State }

// `player` is whose turn it is, and is none once it's finished.
pub data ListedPrint {
  key id: Text,
  title: Text,
  club_name: Text,
  side: Int,
  picture: List<Rgb>,
  target: List<Rgb>,
  likeness: Int,
  layer_count: Int,
  ink_count: Int,
  printers: List<Text>,
  player: Text?,
  is_my_turn: Bool,
}

// `next` is what to pass as `before` for the following page, if there is one.
pub data FinishedPage { prints: List<ListedPrint>, next: Text? }

// `waiting_count` is how many prints it's the user's turn at, whether they're listed or not.
pub data Studio { prints: List<ListedPrint>, waiting_count: Int, unlisted_count: Int }

const page_size = 12

// A person can be in any number of clubs, and each card has two whole pictures.
const studio_size = 50

// What's on the press in all of the user's clubs. Those where it's their turn come first.
export query on_my_presses(user: User, db: State) -> Studio {
  claim if succeeds { result.prints.size <= 50 }

  var waiting = List<ListedPrint>(), others = List<ListedPrint>(), waiting_count = 0, total = 0
  for member in access.memberships(db, user) {
    for row in db.prints.all_with_key(it => it.on_press, member.club_id) {
      saved = member.read(row.value())
      is_waiting = saved.turn()?.member_id == member.user_id
      total += 1
      if is_waiting { waiting_count += 1 }
      edit cards = if is_waiting { waiting } else { others }
      if cards.size < studio_size { cards.push(listed(db, member, row.key(), saved)) }
    }
  }

  var prints = waiting + others
  prints.truncate(studio_size)
  Studio { prints, waiting_count, unlisted_count: total - prints.size }
}

export query on_press(user: User, db: State, club_id: Text) -> List<ListedPrint> {
  member = access.membership(db, user, club_id)
  db.prints
    .all_with_key(it => it.on_press, club_id)
    .map(row => listed(db, member, row.key(), member.read(row.value())))
}

// The most recently finished come first.
export query finished(user: User, db: State, club_id: Text, before: Text?) -> FinishedPage {
  member = access.membership(db, user, club_id)
  newest_first = db.prints.all_by(it => it.finished).under(club_id).reversed()
  page = newest_first.page(before else "", page_size, (id, stored) => {
    listed(db, member, id, member.read(stored))
  })

  FinishedPage { prints: page.items, next: page.next }
}

fn listed(db: State, member: Membership, id: Str, saved: Print) -> ListedPrint {
  claim result.picture.size == saved.design.target.size and result.target == saved.design.target
  claim every cell, shade in result.picture { shade == press.color_at(saved.impressions(), cell) }
  claim result.likeness == scoring.likeness(saved.design.target, result.picture)

  so_far = scoring.assess(saved.design, saved.impressions())
  player_id = saved.turn()?.member_id
  ListedPrint {
    id,
    title: saved.title,
    club_name: member.club.name,
    side: saved.design.side,
    picture: so_far.picture,
    target: saved.design.target,
    likeness: so_far.likeness,
    layer_count: saved.layers.size,
    ink_count: saved.design.inks.size,
    printers: Set.of(saved.layers.map(it => it.printer_id)).map(it => account.name_of(db, it)),
    player: player_id.map(it => account.name_of(db, it)),
    is_my_turn: player_id == member.user_id,
  }
}
