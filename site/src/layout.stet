// What the screens share.
import avatar { Avatar }
import icons { Icon }
import router
import widgets/dialog
import widgets/menus
import widgets/toasts
import widgets/tooltips
import ../../src/account
import ./sign_in { SignInAgain }

// Goes around every screen, including the sign-in form.
pub view Layout(children: view()) {
  <title>"Room for Our Satellite"</title>
  if Server.session_ended { <SignInAgain/> }

  // An invisible screen keeps its typing and its scroll position.
  <div class.signed-out={Server.session_ended}>children()</div>
  <dialog.ConfirmDialog/>
  <toasts.ToastList/>
  <tooltips.Tooltips/>

  // The last title wins, and the screen's may be private.
  if Server.session_ended { <title>"Sign in again"</title> }
}

// Goes around the screens that need an account.
pub view Shell(children: view()) in Layout {
  live name = await Server.account.my_name()
  live is_broker = await Server.account.is_broker()
  live section = router.segments().first() else ""

  task live { await Server.follow_changes() }

  <div class="shell">
    <header class="dark">
      <a class="brand" href="/"><Icon name={icons.satellite}/>"Room for Our Satellite"</a>
      <nav>
        <a href="/" aria-current={if @section is not "people" | "account" { "page" }}>
          if @is_broker {
            <Icon name={icons.rocket}/>"Launches"
          } else {
            <Icon name={icons.orbit}/>"Satellites"
          }
        </a>
        if @is_broker {
          <a href="/people" aria-current={if @section == "people" { "page" }}>
            <Icon name={icons.users}/>"People"
          </a>
        }
      </nav>
      <div class="row"><AccountMenu name={@name}/></div>
    </header>
    <main class="flow">children()</main>
  </div>
}

view AccountMenu(name: Str) {
  <menus.Menu aria-label="Account" class="ghost">
    view label() {
      <Avatar name={name}/><span class="wide-only">{name}</span>
    }
    <menus.MenuLink href="/account">"Your account"</menus.MenuLink>
    <menus.MenuItem on.click={Server.sign_out("/")}>"Sign out"</menus.MenuItem>
  </menus.Menu>
}

// Goes around the screens that anyone can open.
pub view Narrow(children: view()) in Layout { <main class="flow narrow">children()</main> }

// An input and its label. If what's typed is refused, Stet puts the reason after the label, inside
// the div.
pub view Field(label: Str, ...input) {<div><label>{label} <input .../></label></div>}
