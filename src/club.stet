// A club, as it's saved.
import calls
import server/members { Members }
import ./invitation_code { InvitationCode }

pub type ClubName = Text
  where not it.is_blank() and it.char_count() <= 60, "Enter a name of up to 60 characters."

// A club's screen draws every print that's on its press, and someone's leaving may change them all.
pub const max_on_press = 50

// `relay` has the members' ids, in the order that they take turns. `leavers` has the ids of
// those who have left since the invitation link was made, for whom it no longer works.
pub data Club {
  name: ClubName,
  host_id: Text,
  relay: List<Text>,
  invitation_code: InvitationCode,
  leavers: Set<Text> = Set(),
}

pub spec fn Club.invites(self, user_id: Str, code: Str, accounts: Members) -> Bool {
  @invitation_code.expose() == code
    and not @leavers.has(user_id)
    and accounts.get(@host_id) is some(host)
    and not host.disabled
}

pub spec fn Club.is_sound(self) -> Bool { @relay.has(@host_id) and @relay.all_distinct(it => it) }

// Whose turn follows this member's. In a club of one, that's their own.
pub fn Club.next_after(self, member_id: Str) -> Text {
  claim @relay.has(result)
  claim if @is_sound() and member_id != @host_id { result != member_id }
  claim @relay.find(member_id) is some(at)
    and result == if at + 1 < @relay.size { @relay[at + 1] } else { @relay[0] }

  seat = @relay.find(member_id) else panic("only a member has a turn")
  @relay[(seat + 1) % @relay.size]
}

pub fn Club.check_has(self, member_id: Str) {
  if not @relay.has(member_id) { fail calls.not_found("They aren't in the club any more.") }
}

pub fn Club.without(self, member_id: Str) -> Club {
  claim every id: Text { result.relay.has(id) == (@relay.has(id) and id != member_id) }
  claim if @is_sound() { result.relay.all_distinct(it => it) }

  Club { ..self, relay: @relay.filter(id => id != member_id) }
}

// The old link then works for nobody, and the new one for everyone.
pub fn Club.with_new_link(self, code: InvitationCode) -> Club {
  require code != @invitation_code

  Club { ..self, invitation_code: code, leavers: Set() }
}

// Puts a member just before another in the relay, or else last.
pub fn Club.with_moved(self, member_id: Str, before: Text?) -> Club {
  claim every id: Text { result.relay.has(id) == (@relay.has(id) or id == member_id) }
  claim if @is_sound() { result.is_sound() }

  var reordered = @without(member_id)
  seat = reordered.relay.find_where(id => id == before) else reordered.relay.size
  reordered.relay.insert(seat, member_id)
  reordered
}
