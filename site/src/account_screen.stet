// A user's own account.
import editing { Draft }
import widgets/toasts
import ../../src/account { UserName }
import ../../src/reminders
import ./layout { Field, Shell }

view AccountScreen() at "/account" in Shell {
  live name = await Server.account.my_name()
  live wants_mail = await Server.reminders.is_wanted()

  <title>"Your account"</title>
  <div class="stack slim">
    <h1>"Your account"</h1>
    <NameForm name={@name}/>
    <div class="card">
      <label>
        <input
          type="checkbox"
          role="switch"
          checked={Server.reminders.set_wanted.pending.last()?.args.wanted else @wants_mail}
          on.change={Server.reminders.set_wanted(checked)}
        />
        "Email me when a print is waiting for me"
      </label>
    </div>
    <PasswordForm/>
  </div>
}

view NameForm(name: UserName) {
  var draft = Draft.of(name)

  <form
    class="card"
    edits={edit @draft}
    key={1}
    on.submit={
      await Server.account.rename(form)
      toasts.show("Your name is saved.", kind: :success)
    }
  >
    <Field
      label="Your name, as your clubs see it"
      value={edit @draft}
      required
      autocomplete="name"
    />
    <button>"Save name"</button>
  </form>
}

view PasswordForm() {
  var is_changed = false

  <form
    class="card"
    on.submit={
      @is_changed = false
      await Server.account.change_password(form)
      form.reset()
      @is_changed = true
    }
  >
    <Field
      label="Current password"
      name="old_password"
      type="password"
      required
      autocomplete="current-password"
    />
    <Field
      label="New password"
      name="new_password"
      type="password"
      required
      autocomplete="new-password"
    />
    <button>"Change password"</button>
    <p role="status">
      if @is_changed { "Your password has been changed." }
    </p>
  </form>
}
