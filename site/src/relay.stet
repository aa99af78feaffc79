// A club's members, in the order that they take turns.
import avatar { Avatar }
import ../../src/clubs { Member, ShownClub }

pub view Relay(club: ShownClub) {
  <section class="stack">
    <h2>"The relay"</h2>
    <ol class="relay">
      for member in club.members { <li><MemberRow member={member}/></li> }
    </ol>
  </section>
}

view MemberRow(member: Member) {
  <Avatar name={member.name}/>
  <div class="member">
    <span class="member-name">
      {member.name}
      if member.is_me { <span class="muted">" (you)"</span> }
    </span>
    <small class="muted">{member.print_count.with_noun("print", "prints")}</small>
  </div>
  if member.is_host { <span class="badge">"Host"</span> }
}
