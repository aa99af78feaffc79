// The secret part of a club's link. Members' requests can read their club, so this type can't be
// sent, printed or turned into text, except by `expose`, which main.stet keeps for the host.
//
// Any code in this module can read the text, so don't add to it.
import sha256
import server/backend { Tx }
import server/store

pub type InvitationCode { text: Text }

pub InvitationCode is Equal

// Earlier releases saved it as plain text.
pub InvitationCode is store.Row {
  version = 2
  fn upgrade(take old: Text) -> InvitationCode { InvitationCode { text: old } }
}

pub fn InvitationCode.new(edit tx: Tx) -> InvitationCode { InvitationCode { text: tx.new_id() } }

pub fn InvitationCode.matches(self, given: Str) -> Bool { sha256.constant_time_eq(@text, given) }

pub fn InvitationCode.expose(self) -> Text { @text }
