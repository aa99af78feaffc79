// The first screen has the prints that are waiting for a person, and their clubs.
import router
import ../../src/clubs { ListedClub }
import ../../src/gallery
import ./how_to_play { HowToPlay }
import ./layout { Field, Shell }
import ./print_cards { PrintCards }

view HomeScreen() at "/" in Shell {
  live my_clubs = await Server.clubs.mine()
  live studio = await Server.gallery.on_my_presses()

  <title>"Your studio"</title>
  <hgroup>
    <h1>"Your studio"</h1>
    <p>
      match @studio.waiting_count {
        0 => "Nothing is waiting for you."
        1 => "It's your turn at 1 print."
        else => "It's your turn at {@studio.waiting_count} prints."
      }
    </p>
  </hgroup>
  if not @studio.prints.is_empty() {
    <section>
      <h2>"On the press"</h2>
      <PrintCards prints={@studio.prints} names_club={true}/>
      if @studio.unlisted_count > 0 {
        <p class="muted">
          "Your clubs have {@studio.unlisted_count.with_noun("more print", "more prints")} on the press."
        </p>
      }
    </section>
  }
  <section>
    <h2>"Your clubs"</h2>
    <div class="clubs">
      if @my_clubs.is_empty() {
        <p class="empty">
          "You aren't in a club yet. Found one, or ask a host for their invitation link."
        </p>
      } else {
        <ul>
          for club in @my_clubs { <ClubCard club={club}/> }
        </ul>
      }
      <form
        class="card"
        on.submit={
          id = await Server.clubs.found(form)
          router.push("/clubs/{id}")
        }
      >
        <Field label="Club name" name="name" required autocomplete="off"/>
        <button>"Found a club"</button>
      </form>
    </div>
  </section>
  <HowToPlay/>
}

view ClubCard(club: ListedClub) {
  <li class="card tile">
    <h3><a href="/clubs/{club.id}">{club.name}</a></h3>
    <p class="muted">{club.member_names.join(", ")}</p>
    if club.is_host { <span class="badge">"You host"</span> }
  </li>
}
