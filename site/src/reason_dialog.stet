// Asks a cataloger to explain a decision.
import widgets/dialog

// The caller's `on.submit` reads the field `reason`, and any others that it passes as children.
pub view ReasonDialog(title: Str, hint: Str, verb: Str, on.close, children: view(), ...form) {
  <dialog.AlertDialog aria-label={title} on.close={on.close()}>
    <form ...>
      <h2>{title}</h2>
      <p class="muted">{hint}</p>
      <div><label>"Reason" <textarea name="reason" rows="3" autofocus></textarea></label></div>
      children()
      <footer>
        <button type="button" on.click={on.close()}>"Cancel"</button>
        <button class="primary">{verb}</button>
      </footer>
    </form>
  </dialog.AlertDialog>
}
