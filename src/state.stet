// What the server saves. Rows are held in memory, and each change is synced to a log on disk before
// the reply is sent.
part rules

import time
import server/members
import server/private_rows { Private }
import server/saved_state
import server/store
import ./allowance { Tally }
import ./club { Club }
import ./club_rules
import ./print { Print }
import ./print_rules { PrintChange }
import ./roles { Role }
import ./tally_rules

// A form shows the message that follows each `where`.
pub type UserName = Text
  where not it.is_blank() and it.char_count() <= 100, "Enter a name of up to 100 characters."

// A private row's owner is its club's id.
pub type State {
  // By user id. Show these to others, and not email addresses.
  pub names: store.Table<Text, UserName> = store.Table(),
  pub unreminded: store.Table<Text, Bool> = store.Table(),  // the users who want no mail of turns
  pub clubs: store.Table<Text, Private<Club>, store.InMemory, ClubIndexes> = store.Table(),
  pub prints: store.Table<Text, Private<Print>, store.InMemory, PrintIndexes> = store.Table(),
  pub tallies: store.Table<(Text, time.Date), Tally> = store.Table(),  // by user id and day in UTC
}

pub State is store.Tables

pub data ClubIndexes { member: store.Index<Text> }

pub ClubIndexes is store.Indexes<Text, Private<Club>> {
  fn add_keys(edit self, _id: Text, stored: Private<Club>) {
    for member_id in stored.read_for_index(@member).relay { @member.add(member_id) }
  }
}

// Each of these keys begins with the club's id.
pub data PrintIndexes {
  on_press: store.Index<Text>,
  finished: store.Index<(Text, Moment)>,
  printer: store.Index<(Text, Text)>,
}

pub PrintIndexes is store.Indexes<Text, Private<Print>> {
  fn add_keys(edit self, _id: Text, stored: Private<Print>) {
    claim every club_id: Text {
      @on_press.has(club_id)
        == ((old @on_press).has(club_id)
          or (club_id == stored.owner and stored.read_for_index(@on_press).stage is :on_press(_)))
    }

    print = stored.read_for_index(@on_press)
    match print.stage {
      :on_press(_) => @on_press.add(stored.owner)
      :finished(at) => @finished.add((stored.owner, at))
    }

    for layer in print.layers { @printer.add((stored.owner, layer.printer_id)) }
  }
}

pub fn State.save_club(edit self, id: Str, take club: Club) { @clubs.put(id, Private(id, club)) }

pub fn State.save_print(edit self, id: Str, club_id: Str, take print: Print) {
  @prints.put(id, Private(club_id, print))
}

pub fn State.tally(self, user_id: Str, now: Moment) -> Tally {
  @tallies.get((user_id, time.date(now))) else Tally {}
}

pub fn State.save_tally(edit self, user_id: Str, now: Moment, tally: Tally) {
  @tallies.put((user_id, time.date(now)), tally)
}

// Claims read a row by these, whoever is asking. No code can call them.
pub spec fn State.saved_club(self, id: Str) -> Club? {
  (try @clubs.row(id)).read(private_rows.read_as(id))
}

pub spec fn State.saved_print(self, id: Str) -> Print? {
  stored = try @prints.row(id)
  stored.read(private_rows.read_as(stored.owner))
}

pub spec fn State.club_of_print(self, id: Str) -> Club? { @saved_club((try @prints.row(id)).owner) }

pub spec fn State.has_member(self, club_id: Str, user_id: Str) -> Bool {
  @saved_club(club_id) is some(club) and club.relay.has(user_id)
}

pub spec fn State.shows_print_to(self, id: Str, user_id: Str) -> Bool {
  @prints.row(id) is some(row) and @has_member(row.owner, user_id)
}

pub const database = saved_state.Database<State>.new()

// Users sign in with an email address that they've shown is theirs. Their session is in a cookie.
pub const store_options: saved_state.Options = saved_state.Options {
  members: members.Options {
    token_transport: :cookie,
    names: :confirmed_emails,
    // So that an admin who leaves can be removed by another. Any admin can then demote or disable
    // the rest.
    top_role: Role.admin.rank(),
  },
}
