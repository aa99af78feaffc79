// What the screens share.
import avatar { Avatar }
import icons { Icon }
import router
import widgets/dialog
import widgets/toasts
import widgets/tooltips
import ../../src/account
import ./sign_in { SignInAgain }

// Goes around every screen.
pub view Layout(children: view()) {
  <title>"One Block, Many Colors"</title>
  if Server.session_ended { <SignInAgain/> }

  // An invisible screen keeps its typing and its scroll position.
  <div class.signed-out={Server.session_ended}>children()</div>
  <dialog.ConfirmDialog/>
  <toasts.ToastList/>
  <tooltips.Tooltips/>

  // The last title wins, and the screen's may be private.
  if Server.session_ended { <title>"Sign in again"</title> }
}

// Goes around the screens that a visitor can see.
pub view Lobby(children: view()) in Layout { <VisitorFrame>children()</VisitorFrame> }

pub view VisitorFrame(children: view()) {
  <div class="shell">
    <header><Brand/></header>
    <main class="flow">children()</main>
  </div>
}

// Goes around the screens that need an account.
pub view Shell(children: view()) in Layout {
  live me = await Server.account.me()
  live section = router.segments().first() else ""

  task live { await Server.follow_changes() }

  <div class="shell">
    <header>
      <Brand/>
      <nav>
        <a href="/" aria-current={if @section == "" { "page" }}>
          <Icon name={icons.stamp}/>
          "Studio"
        </a>
        <a href="/account" aria-current={if @section == "account" { "page" }}>
          <Icon name={icons.user}/>
          "Account"
        </a>
        if @me.is_staff {
          <a href="/people" aria-current={if @section == "people" { "page" }}>
            <Icon name={icons.users}/>
            "People"
          </a>
        }
      </nav>
      <div class="row me">
        <Avatar name={@me.name}/>
        <span class="wide-only">{@me.name}</span>
        <button class="ghost small" on.click={Server.sign_out("/")}>"Sign out"</button>
      </div>
    </header>
    <main class="flow">children()</main>
  </div>
}

view Brand() {
  <a class="brand" href="/"><img src="/logo.svg" alt=""/>"One Block, Many Colors"</a>
}

// An input and its label. If what's typed is refused, Stet puts the reason after the label, inside
// the div.
pub view Field(label: Str, ...input) {<div><label>{label} <input .../></label></div>}
