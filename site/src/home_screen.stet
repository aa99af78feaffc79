// The first screen has a person's clubs.
import router
import ../../src/clubs { ListedClub }
import ./layout { Field, Shell }

view HomeScreen() at "/" in Shell {
  live my_clubs = await Server.clubs.mine()

  <title>"Your studio"</title>
  <h1>"Your studio"</h1>
  <section>
    <h2>"Your clubs"</h2>
    if @my_clubs.is_empty() {
      <p class="muted">
        "You aren't in a club yet. Found one, or ask a host for their invitation link."
      </p>
    }
    <div class="clubs">
      <ul>
        for club in @my_clubs { <ClubCard club={club}/> }
      </ul>
      <form
        class="card"
        on.submit={
          id = await Server.clubs.found(form)
          router.push("/clubs/{id}")
        }
      >
        <Field label="Club name" name="name" required autocomplete="off"/>
        <button>"Found a club"</button>
      </form>
    </div>
  </section>
}

view ClubCard(club: ListedClub) {
  <li class="card tile">
    <h3><a href="/clubs/{club.id}">{club.name}</a></h3>
    <p class="muted">{club.member_names.join(", ")}</p>
    if club.is_host { <span class="badge">"You host"</span> }
  </li>
}
