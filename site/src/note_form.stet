// The form that sends a turn or a trial to the club, with its note.
import ./kept_work { kept_work }

// `on.send` gets the note. The children are what the button says, with `outcome` above it and
// `hint` below.
pub view NoteForm(
  kept: kept_work,
  label: Str,
  outcome: Str? = none,
  hint: Str? = none,
  children: view(),
  on.send: Text,
) {
  // This is a var of the form's own, so that the page quotes it if the form is taken away.
  var note = kept.note

  // The page would otherwise keep its own copy of the note on the device, past a closed tab.
  <form data-never-store="" on.submit={await on.send(@note.trim())}>
    if outcome is some(text) { <p class="outcome" role="status">{text}</p> }
    <div class="row">
      <input
        aria-label={label}
        placeholder="A note for the club"
        maxlength="200"
        value={edit @note}
        on.input={kept.set_note(value)}
      />
      <button class="primary">children()</button>
    </div>
    if hint is some(text) { <p class="muted">{text}</p> }
  </form>
}
