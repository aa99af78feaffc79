// A club's own screen.
import icons { Icon }
import ../../src/clubs
import ../../src/gallery { FinishedPage }
import ./club_settings { ClubSettings }
import ./invitation { InvitationLink }
import ./layout { Shell }
import ./print_cards { PrintCards }
import ./relay { LeaveButton, Relay }

view ClubScreen(id: Text, before: Text? = none) at "/clubs/{id}" in Shell {
  live club = await Server.clubs.one(id)
  live on_press = await Server.gallery.on_press(id)
  live finished = await Server.gallery.finished(id, before)

  <title>{@club.name}</title>
  <header>
    <h1>{@club.name}</h1>
    if @club.is_host {
      <ClubSettings club={@club}/>
      <a class="button primary" href="/clubs/{id}/new"><Icon name={icons.plus}/>"New print"</a>
    }
  </header>
  <div class="with-sidebar">
    <div class="stack">
      <section class="stack">
        <h2>"On the press"</h2>
        if not @on_press.is_empty() {
          <PrintCards prints={@on_press} id="on-press"/>
        } else if @club.is_host {
          <p class="empty">
            "The press is free. Start a new print, from a picture of your own or one of ours."
          </p>
        } else {
          <p class="empty">"The press is free. It's up to your host to start a print."</p>
        }
      </section>
      <Gallery club_id={id} page={@finished} is_first_page={before is none}/>
    </div>
    <aside class="stack">
      <Relay club={@club}/>
      if @club.invitation_code is some(code) { <InvitationLink club_id={id} code={code}/> }
      if not @club.is_host { <LeaveButton club={@club}/> }
    </aside>
  </div>
}

view Gallery(club_id: Text, page: FinishedPage, is_first_page: Bool) {
  <section class="stack">
    <h2>"Gallery"</h2>
    if page.prints.is_empty() {
      <p class="empty">"Finished prints are hung here."</p>
    } else {
      <PrintCards prints={page.prints} id="gallery"/>
    }
    <nav class="row" aria-label="The gallery's pages">
      if not is_first_page { <a href="/clubs/{club_id}">"Newest prints"</a> }
      if page.next is some(next) {
        <a class="end" href="/clubs/{club_id}?before={next}">"Older prints"</a>
      }
    </nav>
  </section>
}
