// What scenes share for setting up a game and asking the server about it. page_helpers.tests has
// those that work a tab, and account.tests those that sign people in.
import server/scenarios { TestClient, stored_rows }
import ../share/design { Design }
import ../share/inks { Ink }
import ../share/press { meadow, night_owl }
import ../share/trial { TrialStep }
import ./account { joined }
import ./clubs
import ./invitations
import ./pins { Proposal }
import ./prints
import ./turns { Move }

// ## Clubs

// Ann is the host, and the relay goes Ann, Bo, Cy.
pub data Owls { id: Text, ann: TestClient, bo: TestClient, cy: TestClient }

pub fn night_owls() -> Owls {
  (ann, bo, cy) = (joined("ann"), joined("bo"), joined("cy"))
  id = ann.send(Server.clubs.found("Night Owls"))
  for member in [copy bo, copy cy] { member.send(Server.invitations.accept(id, code_of(ann, id))) }

  Owls { id, ann, bo, cy }
}

// Someone new makes an account, and joins the end of the relay.
pub fn newcomer(owls: Owls, name: Str) -> TestClient {
  client = joined(name)
  client.send(Server.invitations.accept(owls.id, code_of(owls.ann, owls.id)))
  client
}

// Ann founds the Larks too, and only Bo joins.
pub fn second_club(owls: Owls) -> Owls {
  id = owls.ann.send(Server.clubs.found("Larks"))
  owls.bo.send(Server.invitations.accept(id, code_of(owls.ann, id)))
  Owls { ..owls, id }
}

pub fn code_of(host: TestClient, club_id: Str) -> Text {
  host.send(Server.clubs.one(club_id)).invitation_code else panic("a host has the code")
}

pub fn member_id(member: TestClient, club_id: Str, name: Str) -> Text {
  members = member.send(Server.clubs.one(club_id)).members
  copy (members.first_where(it => it.name == name) else panic("they aren't in the club")).id
}

pub fn relay_of(member: TestClient, club_id: Str) -> List<Text> {
  member.send(Server.clubs.one(club_id)).members.map(it => it.name)
}

// ## Prints and turns

// Ann starts a print, and the member who is named goes first. Returns its id.
pub fn start_print(owls: Owls, design: Design, title: Str, first: Str = "bo") -> Text {
  owls.ann.send(Server.prints.start(owls.id, design, title, member_id(owls.ann, owls.id, first)))
}

pub fn start_meadow(owls: Owls) -> Text { start_print(owls, meadow(), "Meadow") }

pub fn start_night_owl(owls: Owls) -> Text { start_print(owls, night_owl(), "Night owl") }

pub fn move(turn_number: Int, ink: Ink, cuts: [Int]) -> Move {
  Move { turn_number, ink, cuts: Set.of(cuts) }
}

pub fn whose_turn(member: TestClient, id: Str) -> Text? {
  member.send(Server.prints.one(id)).turn?.player
}

pub fn layer_count(member: TestClient, id: Str) -> Int {
  member.send(Server.prints.one(id)).layers.size
}

pub type Meanwhile = nothing | all_pass | cy_prints

// The turn goes round to Bo again. If Cy prints, it's in Rose.
pub fn go_round(owls: Owls, id: Str, meanwhile: Meanwhile) {
  if meanwhile is :nothing { return }
  number = owls.ann.send(Server.prints.one(id)).turn?.number else panic("it's on the press")
  owls.ann.send(Server.turns.skip(id, number))
  owls.cy.send(
    if meanwhile is :cy_prints {
      Server.turns.play(id, move(number + 1, :rose, []))
    } else {
      Server.turns.skip(id, number + 1)
    }
  )
  owls.ann.send(Server.turns.skip(id, number + 2))
}

// ## Pins

pub fn proposal(layer_count: Int, steps: [TrialStep], note: Str = "") -> Proposal {
  Proposal { layer_count, steps, note }
}

// Pins a trial of the uncarved block.
pub fn pin(member: TestClient, id: Str, steps: [TrialStep], note: Str = "") {
  member.send(Server.pins.put_up(id, proposal(0, steps, note)))
}

pub fn pin_id_of(member: TestClient, id: Str, author: Str) -> Text {
  shown = member.send(Server.prints.one(id)).pins
  copy (shown.first_where(it => it.author == author) else panic("they have no pin")).id
}

// Each pin's author and likeness.
pub fn listed(member: TestClient, id: Str) -> List<Text> {
  member.send(Server.prints.one(id)).pins.map(it => "{it.author} {it.likeness}%")
}

// Takes down an author's pin, and returns its id.
pub fn take_down_pin_of(member: TestClient, id: Str, author: Str) -> Text {
  pin_id = pin_id_of(member, id, author)
  member.send(Server.pins.take_down(id, pin_id))
  pin_id
}

pub const not_yours =
  "You can only put back the last pin that you took down, once and within ten minutes."

// Asks to put a pin back, expects that to be refused and change nothing, and returns the reason.
pub fn refusal(member: TestClient, id: Str, pin_id: Str) -> Text {
  saved = stored_rows("prints")
  member.send(Server.pins.put_back(id, pin_id)) catch e {
    expect stored_rows("prints") == saved
    return e.message
  }

  "It was put back."
}
