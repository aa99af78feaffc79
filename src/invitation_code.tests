// For tests that build a club by hand.
pub fn fixed_code(text: Str) -> InvitationCode { InvitationCode { text } }
