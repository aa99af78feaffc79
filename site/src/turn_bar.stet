// Says whose turn it is, and has the ways to move a print along without printing.
import avatar { Avatar }
import router
import widgets/dialog
import widgets/relative_time { RelativeTime }
import ../../src/prints { NextPlayer, ShownPrint, ShownTurn }
import ../../src/turns

// Each of these reads the turn's number before it asks. If the turn moves while the question is
// open, the server then refuses, and the answer isn't applied to someone else.
pub view TurnBar(print: ShownPrint, turn: ShownTurn) {
  fn skip_to(next: NextPlayer) {
    number = turn.number
    is_sure = if turn.is_mine {
      await dialog.confirm(
        "Pass your turn?",
        "Nothing will be carved.",
        accept: "Pass to {next.name}",
      )
    } else {
      await dialog.confirm("Skip {turn.player}'s turn?", accept: "Hand it to {next.name}")
    }

    if is_sure { await Server.turns.skip(print.id, number, next.id) }
  }

  fn discard() {
    (number, club_id) = (turn.number, print.club_id)
    detail = "Its target will be lost."
    if await dialog.confirm(
      "Discard this print?",
      detail,
      accept: "Discard it",
      is_destructive: true,
    ) {
      await Server.turns.end_early(print.id, number)
      router.replace("/clubs/{club_id}")
    }
  }

  fn finish() {
    number = turn.number
    detail = "It goes to the gallery as it is, and nobody can add to it."
    if await dialog.confirm("Finish this print now?", detail, accept: "Finish it") {
      await Server.turns.end_early(print.id, number)
    }
  }

  <div class="row turn-bar" class.mine={turn.is_mine}>
    <Avatar name={turn.player}/>
    <p class="whose-turn">
      <strong role="status">
        if turn.is_mine { "Your turn" } else { "{turn.player}'s turn" }
      </strong>
      <small>
        "Layer {print.layers.size + 1} of {print.design.inks.size} · "
        <RelativeTime at={turn.since} is_past={true}/>
      </small>
    </p>
    if turn.may_skip and turn.next_player is some(next) {
      <button class="ghost small" on.click={await skip_to(next)}>
        if turn.is_mine { "Pass" } else { "Skip" }
      </button>
    }
    if print.is_host and print.layers.is_empty() {
      <button class="ghost small" on.click={await discard()}>"Discard"</button>
    } else if print.is_host {
      <button class="ghost small" on.click={await finish()}>"Finish"</button>
    }
  </div>
}
