import test_tabs { BrowserTab, css }
import server/scenarios
import ../share/press { meadow }
import ./account { joined, signed_in }
import ./clubs { Owls, member_id, night_owls }
import ./main { play }

// Ann starts a print of the meadow, and Bo goes first. Returns its id.
pub fn start_meadow(owls: Owls) -> Text {
  owls.ann.send(
    Server.prints.start(owls.id, meadow(), "Meadow", member_id(owls.ann, owls.id, "bo"))
  )
}

// Reads a drawing of the meadow's size back from the page, with a letter for each cell and a space
// between rows. The letters are for Paper, Yellow, Green and Blue.
pub fn drawn(tab: BrowserTab, figure: Str) -> Text {
  var letters = ""
  for cell in 0..16 {
    if cell > 0 and cell % 4 == 0 { letters.add(" ") }
    fill = tab.attribute(css("{figure} rect[x='{cell % 4}'][y='{cell / 4}']"), "fill")
    letters.add(match fill else "" {
      "#faf5ebff" => "P"
      "#fbe668ff" => "Y"
      "#9dca82ff" => "G"
      "#9cd4e8ff" => "B"
      else => "?"
    })
  }

  letters
}

pub fn scores(tab: BrowserTab) -> List<Text> { tab.texts(css(".scores dd")) }

test "a new print is bare paper beside its target, and its block is whole"
    with scenarios, test_tabs {
  play(() => {
    owls = night_owls()
    tab = owls.cy.open_tab("/prints/{start_meadow(owls)}")
    expect drawn(tab, ".target") == "PPPP YYYY GGGG GGGG"
    expect drawn(tab, ".print") == "PPPP PPPP PPPP PPPP"
    expect scores(tab) == ["25%", "4 of 16", "0", "16"]
    expect tab.count(css(".block rect")) == 16
  })
}

test "only the host starts a print, and a member goes first" with scenarios {
  play(() => {
    Owls { id, ann, bo, .. } = night_owls()
    expect bo.send(Server.prints.start(id, meadow(), "Mine", member_id(bo, id, "bo"))) fails e
      and e.message == "Only the club's host can do that."
    expect ann.send(Server.prints.start(id, meadow(), "Meadow", "nobody")) fails e
      and e.field == "first_player"
  })
}

test "a design that doesn't hold together is refused" with scenarios {
  play(() => {
    Owls { id, ann, .. } = night_owls()
    call = Server.prints.start(id, meadow(), "Meadow", member_id(ann, id, "bo"))
    for (part, bad) in [
      (`"side":4`, `"side":5`),
      (`"sky"`, `"lemon"`),
      (`"sky",`, ""),
      ("16446955", "-1"),
    ] {
      expect call.body.contains(part)
      expect ann.post(call.path, call.body.replace(part, bad)).status() == 400
    }
  })
}

test "a stranger or an admin can't tell a club's print from one that doesn't exist" with scenarios {
  play(() => {
    id = start_meadow(night_owls())
    for outsider in [joined("di"), signed_in("admin")] {
      for asked in [copy id, "none"] {
        expect outsider.send(Server.prints.one(asked)) fails e
          and e.message == "That print has been discarded, or you aren't in its club."
      }
    }
  })
}
