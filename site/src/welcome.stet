// What a visitor sees in place of any screen that needs an account.
import router
import ./how_to_play { HowToPlay }
import ./sign_in { SignInForm }

pub view Welcome() {
  <div class="welcome">
    <div class="stack">
      <p class="eyebrow">"A relay printmaking game"</p>
      <h1>"One block. Many colors. No second chances."</h1>
      <p class="muted">
        "Your club shares one block. Each of you carves a little more of it away, and prints another ink over all the earlier ones. How near can you get to your host's picture?"
      </p>
      if router.segments().first() == "join" {
        <p class="alert">
          "You've been invited to a club. Sign in or create an account to join it."
        </p>
      }
    </div>
    <SignInForm/>
  </div>
  <HowToPlay/>
}
