// The link that a host hands out, and the screen that it opens.
import browser
import icons { Icon }
import router
import widgets/dialog
import widgets/toasts
import ../../src/invitations
import ./layout { Shell }

pub view InvitationLink(club_id: Text, code: Text) {
  var origin = ""
  live link = "{@origin}/join/{club_id}/{code}"

  task find_origin { @origin = window.location.origin }

  fn copy_link() {
    if await Clipboard.write(@link) {
      toasts.show("The link is copied.", kind: :success)
    } else {
      toasts.show("This browser wouldn't copy it. Select the link and copy it yourself.")
    }
  }

  fn replace_link() {
    detail = "The old one will stop working. Everyone who has joined stays."
    if await dialog.confirm("Replace the link?", detail, accept: "Replace it") {
      await Server.invitations.replace_link(club_id)
    }
  }

  <section class="stack">
    <h2>"Invite people"</h2>
    <p class="muted">
      "Anyone who has this link can join, but it stops working for someone who leaves. To come back they need a newer link, and they join the end of the relay."
    </p>
    <input aria-label="Invitation link" readonly value={@link}/>
    <div class="row">
      <button on.click={await copy_link()}><Icon name={icons.link}/>"Copy link"</button>
      <button class="ghost" on.click={await replace_link()}>"Replace link"</button>
    </div>
  </section>
}

view JoinScreen(club_id: Text, code: Text) at "/join/{club_id}/{code}" in Shell {
  live invitation = await Server.invitations.preview(club_id, code)

  <title>"Join {@invitation.club_name}"</title>
  <div class="card stack notice">
    <p class="eyebrow">"You're invited to print with"</p>
    <h1>{@invitation.club_name}</h1>
    <p class="muted">
      "Hosted by {@invitation.host_name} · {@invitation.member_count.with_noun("member", "members")}"
    </p>
    if @invitation.is_member {
      <a class="button primary" href="/clubs/{club_id}">"You're in. Go to the club"</a>
    } else {
      <button
        class="primary"
        on.click={
          await Server.invitations.accept(club_id, code)
          router.replace("/clubs/{club_id}")
        }
      >
        "Join the club"
      </button>
    }
  </div>
}
