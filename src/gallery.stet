// The lists of prints, on a club's screen and on a person's own.
import server/backend { User }
import ../share/color { Rgb }
import ../share/press
import ../share/scoring
import ./access { Membership }
import ./account
import ./print { Print }
import ./state { State }

// `player` is whose turn it is, and is none once it's finished.
pub data ListedPrint {
  key id: Text,
  title: Text,
  club_name: Text,
  side: Int,
  picture: List<Rgb>,
  target: List<Rgb>,
  likeness: Int,
  layer_count: Int,
  ink_count: Int,
  printers: List<Text>,
  player: Text?,
  is_my_turn: Bool,
}

// `next` is what to pass as `before` for the following page, if there is one.
pub data FinishedPage { prints: List<ListedPrint>, next: Text? }

const page_size = 12

// What's on the press in all of the user's clubs.
export query on_my_presses(user: User, db: State) -> List<ListedPrint> {
  claim if succeeds { result.size <= 50 }

  access.memberships(db, user).flat_map(member => listed_on_press(db, member))
}

export query on_press(user: User, db: State, club_id: Text) -> List<ListedPrint> {
  listed_on_press(db, access.membership(db, user, club_id))
}

// The most recently finished come first.
export query finished(user: User, db: State, club_id: Text, before: Text?) -> FinishedPage {
  member = access.membership(db, user, club_id)
  newest_first = db.prints.all_by(it => it.finished).under(club_id).reversed()
  page = newest_first.page(before else "", page_size, (id, stored) => {
    listed(db, member, id, member.read(stored))
  })

  FinishedPage { prints: page.items, next: page.next }
}

fn listed_on_press(db: State, member: Membership) -> List<ListedPrint> {
  db.prints
    .all_with_key(it => it.on_press, member.club_id)
    .map(row => { listed(db, member, row.key(), member.read(row.value())) })
}

fn listed(db: State, member: Membership, id: Str, saved: Print) -> ListedPrint {
  claim result.picture.size == saved.design.target.size and result.target == saved.design.target
  claim every cell, shade in result.picture { shade == press.color_at(saved.impressions(), cell) }
  claim result.likeness == scoring.likeness(saved.design.target, result.picture)

  so_far = scoring.assess(saved.design, saved.impressions())
  player_id = saved.turn()?.member_id
  ListedPrint {
    id,
    title: saved.title,
    club_name: member.club.name,
    side: saved.design.side,
    picture: so_far.picture,
    target: saved.design.target,
    likeness: so_far.likeness,
    layer_count: saved.layers.size,
    ink_count: saved.design.inks.size,
    printers: Set.of(saved.layers.map(it => it.printer_id)).map(it => account.name_of(db, it)),
    player: player_id.map(it => account.name_of(db, it)),
    is_my_turn: player_id == member.user_id,
  }
}
