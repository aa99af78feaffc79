// A club's own screen.
import icons { Icon }
import ../../src/clubs
import ./invitation { InvitationLink }
import ./layout { Shell }
import ./relay { Relay }

view ClubScreen(id: Text) at "/clubs/{id}" in Shell {
  live club = await Server.clubs.one(id)

  <title>{@club.name}</title>
  <header>
    <h1>{@club.name}</h1>
    if @club.is_host {
      <a class="button primary" href="/clubs/{id}/new"><Icon name={icons.plus}/>"New print"</a>
    }
  </header>
  <div class="with-sidebar">
    <aside class="stack">
      <Relay club={@club}/>
      if @club.invitation_code is some(code) { <InvitationLink club_id={id} code={code}/> }
    </aside>
  </div>
}
