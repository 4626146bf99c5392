// What the screens share.
import avatar { Avatar }
import icons { Icon }
import router
import widgets/dialog
import widgets/menus
import widgets/toasts
import ../../src/account
import ./sign_in { SignInAgain }

// Goes around every screen, including the sign-in form.
pub view Layout(children: view()) {
  <title>"Snow Track Reports"</title>
  if Server.session_ended { <SignInAgain/> }

  // An invisible screen keeps its typing and its scroll position.
  <div class.signed-out={Server.session_ended}>children()</div>

  // The last title wins, and the screen's may be private.
  if Server.session_ended { <title>"Sign in again"</title> }
}

// Goes around the screens that need an account.
pub view Shell(children: view()) in Layout {
  live name = await Server.account.my_name()
  live is_ranger = await Server.account.is_ranger()

  <div class="shell">
    <header>
      <a class="brand" href="/"><Icon name={icons.paw_print}/>"Snow Tracks"</a>
      <nav>
        if @is_ranger {
          <NavLink section="survey"><Icon name={icons.map}/>"Survey"</NavLink>
          <NavLink section="reports"><Icon name={icons.inbox}/>"All reports"</NavLink>
          <NavLink section="snowfalls"><Icon name={icons.cloud_snow}/>"Snowfalls"</NavLink>
        }
        <NavLink section="report"><Icon name={icons.map_pin_plus}/>"New report"</NavLink>
        <NavLink section="my-reports"><Icon name={icons.notebook_text}/>"My reports"</NavLink>
      </nav>
      <div class="row"><AccountMenu name={@name} is_ranger={@is_ranger}/></div>
    </header>
    children()
  </div>
  <dialog.ConfirmDialog/>
  <toasts.ToastList/>
}

// The ranger's screens show new reports, and other rangers' work, as they come in. A walker's
// screens don't follow changes, since nobody else can change what's on them.
pub view RangerShell(children: view()) in Shell {
  task live { await Server.follow_changes() }

  children()
}

view NavLink(section: Str, children: view()) {
  <a href="/{section}" aria-current={if router.segments().first() == section { "page" }}>
    children()
  </a>
}

view AccountMenu(name: Str, is_ranger: Bool) {
  <menus.Menu aria-label="Account" class="ghost">
    view label() {
      <Avatar name={name}/><span class="wide-only">{name}</span>
    }
    <menus.MenuLink href="/account">"Your account"</menus.MenuLink>
    if is_ranger { <menus.MenuLink href="/people">"People"</menus.MenuLink> }
    <menus.MenuItem on.click={Server.sign_out("/")}>"Sign out"</menus.MenuItem>
  </menus.Menu>
}

// Goes around the forms for a forgotten password.
pub view VisitorLayout(children: view()) in Layout { <main class="flow narrow">children()</main> }

// An input and its label. If what's typed is refused, Stet puts the reason after the label, inside
// the div.
pub view Field(label: Str, ...input) {<div><label>{label} <input .../></label></div>}
