// What the screens share.
import avatar { Avatar }
import icons { Icon }
import router
import widgets/dialog
import widgets/toasts
import ../../share/names
import ../../src/account { Profile }
import ../../src/reports
import ./sign_in { SignInAgain, SignInButton }

// Goes around every screen.
pub view Layout(children: view()) {
  live profile = await Server.account.profile_if_signed_in()

  // Shows what other people have done meanwhile.
  task live { await Server.follow_changes() }

  <title>"Saint Orrin Stamp Bureau"</title>
  if Server.session_ended { <SignInAgain/> }

  // An invisible screen keeps its typing and its scroll position.
  <div class="shell" class.signed-out={Server.session_ended}>
    <Header profile={@profile}/>
    <main class="flow">children()</main>
  </div>
  <dialog.ConfirmDialog/>
  <toasts.ToastList/>

  // The last title wins, and the screen's may be private.
  if Server.session_ended { <title>"Sign in again"</title> }
}

view Header(profile: Profile?) {
  <header>
    <a class="brand" href="/"><Icon name={icons.stamp}/>"Saint Orrin Stamp Bureau"</a>
    <nav>
      <NavLink section="" icon={icons.book_open}>"Catalog"</NavLink>
      <NavLink section="bulletin" icon={icons.newspaper}>"Bulletin"</NavLink>
      <NavLink section="identify" icon={icons.scan_search}>"Identify"</NavLink>
      if profile is not none {
        <NavLink section="reports" icon={icons.mail}>"My reports" <CountToAnswer/></NavLink>
      }
      if profile?.is_cataloger == true {
        <NavLink section="desk" icon={icons.inbox}>"Desk"</NavLink>
      }
    </nav>
    <div class="row">
      if profile is some(person) {
        <a class="button ghost" href="/account" aria-label="Your account">
          <Avatar name={names.plain(person.name)}/>
          <span class="wide-only">{names.shown(person.name)}</span>
        </a>
      } else {
        <SignInButton class="small">"Sign in or join"</SignInButton>
      }
    </div>
  </header>
}

view CountToAnswer() {
  live count = Server.reports.count_to_answer()

  if @count is some(count) and count > 0 {
    <span class="badge">"{count}" <span class="sr-only">" to answer"</span></span>
  }
}

view NavLink(section: Str, icon: icons.Drawing, children: view()) {
  live is_current = (router.segments().first() else "") == section

  // A hole in an address can't be empty.
  live href: Href = if section == "" { "/" } else { "/{section}" }

  <a href={@href} aria-current={if @is_current { "page" }}>
    <Icon name={icon}/>children()
  </a>
}

// An input and its label. If what's typed is refused, Stet puts the reason after the label, inside
// the div.
pub view Field(label: Str, ...input) {<div><label>{label} <input .../></label></div>}
