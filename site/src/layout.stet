// The frames that go around the screens.
import avatar { Avatar }
import icons { Icon }
import router
import widgets/dialog
import widgets/toasts
import widgets/tooltips
import ../../src/account
import ./sign_in { SignInAgain }

pub const app_name = "Book Lists Before the Bell"

// Goes around every screen, including the sign-in form.
pub view Layout(children: view()) {
  <title>{app_name}</title>
  if Server.session_ended { <SignInAgain/> }

  // An invisible screen keeps its typing and its scroll position.
  <div class.signed-out={Server.session_ended}>children()</div>

  // The last title wins, and the screen's may be private.
  if Server.session_ended { <title>"Sign in again"</title> }
}

// Goes around the screens that a visitor can open.
pub view Doorway(children: view()) in Layout {
  <main class="flow narrow doorway">children()</main>
}

// Goes around the screens that need an account.
pub view Shell(children: view()) in Layout {
  live name = await Server.account.my_name()
  live is_manager = await Server.account.is_manager()

  task live { await Server.follow_changes() }

  <div class="shell">
    <header>
      <a class="brand" href="/"><Icon name={icons.bell}/>"Before the Bell"</a>
      <nav aria-label="Main">
        <NavLink section=""><Icon name={icons.phone}/>"Call list"</NavLink>
        <NavLink section="schools"><Icon name={icons.school}/>"Schools"</NavLink>
        <NavLink section="schedule"><Icon name={icons.calendar_range}/>"Schedule"</NavLink>
        <NavLink section="production"><Icon name={icons.gauge}/>"Production"</NavLink>
        if @is_manager {
          <NavLink section="people"><Icon name={icons.users}/>"People"</NavLink>
        }
      </nav>
      <div class="row">
        <a class="account-link" href="/account" aria-label="Your account">
          <Avatar name={@name}/>
          <span class="wide-only">{@name}</span>
        </a>
        <button class="ghost small" on.click={Server.sign_out("/")}>"Sign out"</button>
      </div>
    </header>
    <main class="flow">children()</main>
  </div>
  <dialog.ConfirmDialog/>
  <toasts.ToastList/>
  <tooltips.Tooltips/>
}

view NavLink(section: Str, children: view()) {
  live is_current = (router.segments().first() else "") == section

  <a
    href={if section.is_empty() { "/" } else { "/{section}" }}
    aria-current={if @is_current { "page" }}
  >
    children()
  </a>
}
