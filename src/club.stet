// A club, as it's saved.

pub type ClubName = Text
  where not it.is_blank() and it.char_count() <= 60, "Enter a name of up to 60 characters."

// `relay` has the members' ids, in the order that they take turns.
pub data Club { name: ClubName, host_id: Text, relay: List<Text>, invitation_code: Text }
