// Where the host renames a club, or closes it.
import editing { Draft }
import icons { Icon }
import router
import widgets/dialog
import ../../src/clubs { ShownClub }
import ./layout { Field }

pub view ClubSettings(club: ShownClub) {
  var is_open = false

  <button class="ghost" on.click={@is_open = true}><Icon name={icons.settings}/>"Settings"</button>
  if @is_open {
    <SettingsDialog club={club} on.close={@is_open = false}/>
  }
}

view SettingsDialog(club: ShownClub, on.close) {
  var draft = Draft.of(club.name)

  fn close_club() {
    detail = "Its prints will be deleted for good. Download any that you want to keep first."
    if await dialog.confirm(
      "Close {club.name}?",
      detail,
      accept: "Close it",
      is_destructive: true,
    ) {
      await Server.clubs.close(club.id)
      router.replace("/")
    }
  }

  <dialog.Dialog aria-label="Club settings" on.close={on.close()}>
    <form
      edits={edit @draft}
      key={club.id}
      on.submit={
        await Server.clubs.rename(club.id, form)
        on.close()
      }
    >
      <h2>"Club settings"</h2>
      <Field label="Club name" value={edit @draft} required/>
      if club.members.size > 1 {
        <p class="muted">"You can close the club once nobody else is in it."</p>
      }
      <footer>
        if club.members.size == 1 {
          <button type="button" class="ghost danger" on.click={await close_club()}>
            "Close the club"
          </button>
        }
        <button type="button" on.click={on.close()}>"Cancel"</button>
        <button class="primary">"Save"</button>
      </footer>
    </form>
  </dialog.Dialog>
}
