// A club's members, in the order that they take turns. The host can change who and in what order.
import avatar { Avatar }
import icons { Icon }
import router
import extra/sortable { Sortable }
import widgets/dialog
import widgets/menus { Menu, MenuItem }
import ../../src/clubs { Member, ShownClub }
import ../../src/relay

pub view Relay(club: ShownClub) {
  <section class="stack">
    <h2>"The relay"</h2>
    if club.is_host and club.members.size > 1 {
      <p class="muted">"Turns go in this order. Drag to change it."</p>
      <HostsRelay club={club}/>
    } else {
      <p class="muted">"Turns go in this order."</p>
      <ol class="relay">
        for member in club.members { <li><MemberRow member={member}/></li> }
      </ol>
    }
  </section>
}

view HostsRelay(club: ShownClub) {
  // A move shows at once, and goes back if it isn't saved.
  live members = {
    var moved = copy club.members
    for call in Server.relay.move.pending {
      place(edit moved, call.args.member_id, call.args.before)
    }

    moved
  }

  <Sortable
    class="relay"
    items={@members}
    id={member => member.id}
    name={member => member.name}
    label="The relay"
    on.move={Server.relay.move(club.id, value.id, value.before)}
  >
    view row(member) {
      <MemberRow member={member}>
        if not member.is_me { <MemberMenu club_id={club.id} member={member}/> }
      </MemberRow>
    }
  </Sortable>
}

fn place(edit members: List<Member>, id: Str, before: Text?) {
  member = members.remove(members.find_where(it => it.id == id) else return)
  members.insert(members.find_where(it => it.id == before) else members.size, member)
}

view MemberRow(member: Member, children: view()) {
  <div class="member-row">
    <Avatar name={member.name}/>
    <div class="member">
      <span class="member-name">
        {member.name}
        if member.is_me { <span class="muted">" (you)"</span> }
      </span>
      <small class="muted">{member.print_count.with_noun("print", "prints")}</small>
    </div>
    if member.is_host { <span class="badge">"Host"</span> }
    children()
  </div>
}

view MemberMenu(club_id: Text, member: Member) {
  action make_host() {
    skip if running

    detail = "They'll run the club, and you'll be an ordinary member."
    if await dialog.confirm("Make {member.name} the host?", detail, accept: "Hand it over") {
      await Server.relay.make_host(club_id, member.id)
    }
  }

  action remove() {
    skip if running

    detail =
      "Their layers stay. The invitation link will be replaced, so that they can't use it again."
    if await dialog.confirm(
      "Remove {member.name}?",
      detail,
      accept: "Remove them",
      is_destructive: true,
    ) {
      await Server.relay.remove(club_id, member.id)
    }
  }

  <Menu class="ghost icon small" aria-label="More for {member.name}">
    view label() { <Icon name={icons.ellipsis}/> }
    <MenuItem on.click={make_host()}>"Make host"</MenuItem>
    <MenuItem on.click={remove()}>"Remove from the club"</MenuItem>
  </Menu>
}

pub view LeaveButton(club: ShownClub) {
  fn leave() {
    detail = "Your layers stay, but you won't see the club's prints any more. The current invitation link will stop working for you. To come back you'll need a newer one from the host, and you'll join the end of the relay."
    if await dialog.confirm(
      "Leave {club.name}?",
      detail,
      accept: "Leave it",
      is_destructive: true,
    ) {
      await Server.relay.leave(club.id)
      router.replace("/")
    }
  }

  <div>
    <button class="ghost" on.click={await leave()}>
      <Icon name={icons.log_out}/>"Leave the club"
    </button>
  </div>
}
