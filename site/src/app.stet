// The page. Each screen is a view with an address. To add one, write it in a file of its own and
// import that file here. No other file imports a screen's, so a part that two share has its own.
import calls { CallError }
import site
import ./layout { Layout }
import ./account_screen
import ./bulletin_screen
import ./catalog_screen
import ./desk_screen
import ./entry_screen
import ./identify_screen
import ./people_screen
import ./report_screens
import ./reset_screens
import ./review_screen
import ./sign_in { SignInForm }

const config = site.Config {}

// This takes a screen's place if there's no such address, or if a query that the screen awaits is
// refused.
view ErrorPage(error: CallError) at else in Layout {
  // If a session has just ended, the layout is already offering a sign-in.
  if error.kind is :signed_out and not Server.session_ended {
    <SignInForm/>
  } else {
    <div class="empty stack">
      <h1>{error.message}</h1>
      <a href="/">"Go to the catalog"</a>
    </div>
  }
}
