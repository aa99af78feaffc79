// What the server saves, and the rules that it follows. Rows are held in memory, and each change is
// synced to a log on disk before the reply is sent.
import server/members
import server/private_rows { Private }
import server/saved_state
import server/store
import ./club { Club }
import ./roles { Role }

// A form shows the message that follows each `where`.
pub type UserName = Text
  where not it.is_blank() and it.char_count() <= 100, "Enter a name of up to 100 characters."

// A private row's owner is its club's id.
pub type State {
  // By user id. Show these to others, and not email addresses.
  pub names: store.Table<Text, UserName> = store.Table(),
  pub clubs: store.Table<Text, Private<Club>, store.InMemory, ClubIndexes> = store.Table(),
}

pub State is store.Tables

pub data ClubIndexes { member: store.Index<Text> }

pub ClubIndexes is store.Indexes<Text, Private<Club>> {
  fn add_keys(edit self, _id: Text, stored: Private<Club>) {
    for member_id in stored.read_for_index(@member).relay { @member.add(member_id) }
  }
}

pub const database = saved_state.Database<State>.new()

// Users sign in with an email address that they've shown is theirs. Their session is in a cookie.
pub const store_options: saved_state.Options = saved_state.Options {
  members: members.Options {
    token_transport: :cookie,
    names: :confirmed_emails,
    // So that an admin who leaves can be removed by another. Any admin can then demote or disable
    // the rest, so say that in your README.
    top_role: Role.admin.rank(),
  },
}

pub State is saved_state.Stored {
  keeps_members = true
  keeps_jobs = true
  staff_role = Role.staff.rank()  // The lowest rank for an export that takes `Staff`.

  // This runs after every change, whichever mutation, job or sign-up made it. If a rule is broken,
  // nothing is saved. state.tests breaks each one on purpose.
  fn rules(before: State, after: State, edit tx: saved_state.Tx) {
    State { names, clubs } = after

    only_own_name = names.all_changes(before.names, (member_id, _, _) => member_id == tx.user_id)
    tx.guard_rule(
      "only staff can set someone else's name",
      only_own_name or tx.role >= Role.staff.rank(),
    )

    founds_own_club = clubs.all_changes(before.clubs, (_, old_row, new_row) => {
      old_row is not none or (inside(new_row) is some(club) and club.relay == [tx.user_id])
    })

    kept_founds_own_club = tx.keeps_rule("a new club has only its founder", founds_own_club)
    proved require kept_founds_own_club
  }
}

// Only the rules may call this, since it reads any club's row.
fn inside<T: Copy>(row: Private<T>?) -> T? {
  stored = try row
  stored.read(private_rows.read_as(stored.owner))
}
