// A user's own account.
import editing { Draft }
import widgets/toasts
import ../../share/names
import ../../src/account
import ../../src/state { UserName }
import ./layout { Field, Layout }
import ./name_drafts { clean_user_name }

view AccountScreen() at "/account" in Layout {
  live profile = await Server.account.profile()

  <title>"Your account"</title>
  <header>
    <h1>"Your account"</h1>
    if @profile.is_cataloger { <a class="button" href="/people">"People"</a> }
    <button on.click={Server.sign_out("/")}>"Sign out"</button>
  </header>
  <div class="columns">
    if @profile.is_name_held {
      <HeldName name={@profile.name}/>
    } else {
      <NameForm name={@profile.name}/>
    }
    <PasswordForm/>
  </div>
}

view HeldName(name: Str) {
  <div class="card">
    <h2>"Your name"</h2>
    <p>{names.shown(name)}</p>
    <p class="muted">"The bureau has set your name, so you can't change it."</p>
  </div>
}

view NameForm(name: UserName) {
  var draft = Draft.of(name).preset(clean_user_name)

  <form
    class="card"
    edits={edit @draft}
    key={1}
    on.submit={
      await Server.account.rename(form)
      toasts.show("Your name has been saved.", kind: :success)
    }
  >
    <label>
      "Your name"
      <input
        aria-label="Your name"
        value={edit @draft}
        on.input={clean_user_name(edit @draft)}
        required
        autocomplete="name"
      />
      <small>
        "Everyone can see it beside the stamps that you've reported, once they're accepted."
      </small>
    </label>
    <button>"Save name"</button>
  </form>
}

view PasswordForm() {
  var is_changed = false

  <form
    class="card"
    on.submit={
      @is_changed = false
      await Server.account.change_password(form)
      form.reset()
      @is_changed = true
    }
  >
    <Field
      label="Current password"
      name="old_password"
      type="password"
      required
      autocomplete="current-password"
    />
    <Field
      label="New password"
      name="new_password"
      type="password"
      required
      autocomplete="new-password"
    />
    <button>"Change password"</button>
    <p role="status">
      if @is_changed { "Your password has been changed." }
    </p>
  </form>
}
