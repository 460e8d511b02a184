// Sends the stamp that has been described to the cataloger.
import router
import ../../share/features { Features }
import ../../src/reports
import ./sign_in { SignInButton }

// `find` is none while there's nothing to report. The form is then only hidden, so that its note
// lasts while the description is being changed.
pub view ReportForm(find: Features?, is_signed_in: Bool) {
  if is_signed_in {
    <form
      class="card"
      key={1}
      hidden={find is none}
      on.submit={
        features = find else return
        id = await Server.reports.send(features, form)
        form.reset()
        router.push("/reports/{id}")
      }
    >
      <h2>"Report this find"</h2>
      <label>
        "A note for the cataloger (optional)"
        <textarea
          name="note"
          rows="2"
          placeholder="Where did you find it, and how did you check it?"
        ></textarea>
      </label>
      <div class="row">
        <button class="primary">"Send report"</button>
        <small class="muted">
          "If it's accepted, the catalog will show your name. The first report gets the credit."
        </small>
      </div>
    </form>
  } else if find is not none {
    <div class="card row">
      <SignInButton class="primary">"Sign in to report it"</SignInButton>
      <span class="muted">"The credit goes to the earliest report."</span>
    </div>
  }
}
