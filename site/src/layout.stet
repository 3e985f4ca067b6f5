// What the screens share.
import avatar { Avatar }
import icons { Icon }
import router
import widgets/dialog
import widgets/toasts
import widgets/tooltips
import ../../share/names { on_screen, plain }
import ../../src/account
import ../../src/my_sets
import ./sign_in { SignInAgain }

// Goes around every screen.
pub view Layout(children: view()) {
  <title>"Theme Answer Partners"</title>
  if Server.session_ended { <SignInAgain/> }

  // An invisible screen keeps its typing and its scroll position.
  <div class.signed-out={Server.session_ended}>children()</div>
  <dialog.ConfirmDialog/>
  <toasts.ToastList/>
  <tooltips.Tooltips/>

  // The last title wins, and the screen's may be private.
  if Server.session_ended { <title>"Sign in again"</title> }
}

// Goes around the screens that a visitor can open.
pub view Plain(children: view()) in Layout { <main class="flow narrow">children()</main> }

// Goes around the screens that need an account.
pub view Shell(children: view()) in Layout {
  live me = await Server.account.me()
  live waiting = await Server.my_sets.waiting()

  // Shows what other people have done meanwhile.
  task live { await Server.follow_changes() }

  <div class="shell">
    <header>
      <a class="brand" href="/"><Logo/>"Theme Answer Partners"</a>
      <nav>
        <NavLink href="/" section="themes"><Icon name={icons.lightbulb}/>"Themes"</NavLink>
        <NavLink href="/sets" section="sets" count={@waiting.as_writer}>
          <Icon name={icons.handshake}/>"My sets"
        </NavLink>
        if @me.is_editor {
          <NavLink href="/desk" section="desk" count={@waiting.as_editor}>
            <Icon name={icons.inbox}/>"Desk"
          </NavLink>
          <NavLink href="/people" section="people"><Icon name={icons.users}/>"People"</NavLink>
        }
      </nav>
      <div class="row">
        <a class="me" href="/account" aria-label="Your account">
          <Avatar name={plain(@me.name)}/>
          <span class="wide-only">{on_screen(@me.name)}</span>
        </a>
        <button
          class="ghost icon"
          aria-label="Sign out"
          data-tip="Sign out"
          on.click={Server.sign_out("/")}
        >
          <Icon name={icons.log_out}/>
        </button>
      </div>
    </header>
    <main class="flow">children()</main>
  </div>
}

// `section` is how the addresses under this link begin, and `count` is how many things wait there.
view NavLink(section: Str, count: Int = 0, children: view(), ...a) {
  <a aria-current={if (router.segments().first() else "themes") == section { "page" }} ...>
    children()
    if count > 0 {
      <span class="count" data-tip="{count} waiting for you">"{count}"</span>
    }
  </a>
}

// A corner of a crossword, with a square in each partner's color.
pub view Logo() {
  <svg class="logo" viewBox="0 0 20 20" aria-hidden="true">
    <rect x="1" y="1" width="9" height="9" class="logo-mine"/>
    <rect x="10" y="1" width="9" height="9" class="logo-block"/>
    <rect x="1" y="10" width="9" height="9" class="logo-block"/>
    <rect x="10" y="10" width="9" height="9" class="logo-theirs"/>
  </svg>
}

pub view BackLink(children: view(), ...a) {
  <a class="kicker back" ...><Icon name={icons.arrow_left}/>children()</a>
}

// The address that a writer signs in with. It has a line and an icon of its own, so that a name
// can't pass for it.
pub view Address(address: Str) {
  <span class="address"><Icon name={icons.mail}/>{address}</span>
}

// An input and its label. If what's typed is refused, Stet puts the reason after the label, inside
// the div.
pub view Field(label: Str, ...input) {<div><label>{label} <input .../></label></div>}
