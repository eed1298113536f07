// The frames that go around the screens.
import avatar { Avatar }
import icons { Icon }
import router
import widgets/dialog
import widgets/menus
import widgets/tooltips
import ../../src/account
import ./sign_in { SignInAgain }

// Goes around every screen.
pub view Layout(children: view()) {
  <title>"Bid Review"</title>
  if Server.session_ended { <SignInAgain/> }

  // An invisible screen keeps its typing and its scroll position.
  <div class.signed-out={Server.session_ended}>children()</div>
  <dialog.ConfirmDialog/>
  <tooltips.Tooltips/>

  // The last title wins, and the screen's may be private.
  if Server.session_ended { <title>"Sign in again"</title> }
}

// Goes around the screens that a visitor can see.
pub view Outside(children: view()) in Layout {
  <main class="welcome"><div class="stack sign-in">children()</div></main>
}

// Goes around the screens that need an account.
pub view Shell(children: view()) in Layout {
  live me = await Server.account.me()
  live section = router.segments().first() else "bids"

  // Several people work on one bid at once, so each screen shows what the others have done.
  task live { await Server.follow_changes() }

  <div class="shell">
    <header>
      <a class="brand" href="/"><Icon name={icons.hard_hat}/>"Bid Review"</a>
      <nav>
        <a href="/" aria-current={if @section == "bids" { "page" }}>
          <Icon name={icons.clipboard_list}/>
          "Bids"
        </a>
        if @me.allowed.has(:manage) {
          <a href="/people" aria-current={if @section == "people" { "page" }}>
            <Icon name={icons.users}/>
            "People"
          </a>
        }
      </nav>
      <menus.Menu class="ghost end" aria-label="Your account">
        view label() {
          <Avatar name={@me.name}/>
          <span class="wide-only">{@me.name} <span class="muted">" · {@me.role.name}"</span></span>
        }
        <menus.MenuLink href="/account">"Change password"</menus.MenuLink>
        <menus.MenuItem on.click={Server.sign_out("/")}>"Sign out"</menus.MenuItem>
      </menus.Menu>
    </header>
    <main class="flow">children()</main>
  </div>
}

// An input and its label. If what's typed is refused, Stet puts the reason after the label, inside
// the div.
pub view Field(label: Str, ...input) {<div><label>{label} <input .../></label></div>}

pub view MoneyField(label: Str, ...input) {
  <div>
    <label>
      {label}
      <span class="input">
        <span aria-hidden="true">"$"</span><input inputmode="decimal" autocomplete="off" .../>
      </span>
    </label>
  </div>
}

// The foot of a dialog's form. `children` is for a button that stands apart, such as Remove.
pub view FormButtons(save: Str, on.cancel, children: view()) {
  <footer class="form-buttons">
    children()
    <button type="button" class="end" on.click={on.cancel()}>"Cancel"</button>
    <button class="primary">{save}</button>
  </footer>
}
