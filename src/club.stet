// A club, as it's saved.
import calls

pub type ClubName = Text
  where not it.is_blank() and it.char_count() <= 60, "Enter a name of up to 60 characters."

// `relay` has the members' ids, in the order that they take turns.
pub data Club { name: ClubName, host_id: Text, relay: List<Text>, invitation_code: Text }

// Whose turn follows this member's. In a club of one, that's their own.
pub fn Club.next_after(self, member_id: Str) -> Text {
  claim @relay.has(result)
  claim @relay.find(member_id) is some(at)
    and result == if at + 1 < @relay.size { @relay[at + 1] } else { @relay[0] }

  seat = @relay.find(member_id) else panic("only a member has a turn")
  @relay[(seat + 1) % @relay.size]
}

pub fn Club.check_has(self, member_id: Str) {
  if not @relay.has(member_id) { fail calls.not_found("They aren't in the club any more.") }
}

pub fn Club.without(self, member_id: Str) -> Club {
  Club { ..self, relay: @relay.filter(id => id != member_id) }
}
