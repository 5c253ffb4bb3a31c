// What the screens share.
import avatar { Avatar }
import icons { Icon }
import router
import widgets/dialog
import widgets/toasts
import widgets/tooltips
import ../../src/account
import ../../src/repairs
import ./sign_in { SignInAgain }

var is_signing_out = false

// Whether the screen is out of sight, though its views are still there and their tasks still run.
pub live is_screen_hidden = Server.session_ended or @is_signing_out

// Goes around every screen.
pub view Layout(children: view()) {
  <title>"Ballroom Routines"</title>
  if Server.session_ended { <SignInAgain/> }

  // An invisible screen keeps its typing and its scroll position.
  <div class.signed-out={Server.session_ended}>children()</div>

  // The last title wins, and the screen's may be private.
  if Server.session_ended { <title>"Sign in again"</title> }
}

// Goes around the screens that need an account.
pub view Shell(children: view()) in Layout {
  live me = await Server.account.me()

  // A figure that's withdrawn is flagged on every open screen, with no reload.
  task live { await Server.follow_changes() }

  <div class="shell">
    <header class="dark screen-only">
      <a class="brand" href="/" aria-label="Ballroom Routines">
        <Icon name={icons.footprints}/><span class="brand-name">"Ballroom Routines"</span>
      </a>
      <nav>
        <a href="/" aria-current={current("routines")}><Icon name={icons.music}/>"Routines"</a>
        <a href="/syllabus" aria-current={current("syllabus")}>
          <Icon name={icons.book_open}/>"Syllabus"
        </a>
        if @me.abilities.has(:teach) {
          <a href="/builder" aria-current={current("builder")}>
            <Icon name={icons.list_ordered}/>"Builder"
          </a>
          <RepairsLink/>
          <a href="/people" aria-current={current("people")}><Icon name={icons.users}/>"People"</a>
        }
      </nav>
      <div class="row">
        <a class="account" href="/account" aria-label="Your account">
          <Avatar name={@me.name}/>
          <span class="account-name">{@me.name}</span>
        </a>
        <button
          class="ghost icon"
          aria-label="Sign out"
          data-tip="Sign out"
          on.click={
            @is_signing_out = true
            Server.sign_out("/")
          }
        >
          <Icon name={icons.log_out}/>
        </button>
      </div>
    </header>
    children()
  </div>
  <dialog.ConfirmDialog/>
  <toasts.ToastList/>
  <tooltips.Tooltips/>
}

view RepairsLink() {
  live flagged = Server.repairs.count()

  <a href="/repairs" aria-current={current("repairs")}>
    <Icon name={icons.wrench}/>"Repairs"
    if @flagged is some(count) and count > 0 { <span class="tally">"{count}"</span> }
  </a>
}

// Marks the link to the part of the app whose addresses begin with `section`.
fn current(section: Str) -> Literal? {
  if (router.segments().first() else "routines") == section { "page" } else { none }
}

// Goes around the screens that a visitor may use.
pub view Entrance(children: view()) in Layout { <Foyer>children()</Foyer> }

pub view Foyer(children: view()) {
  <main class="foyer">
    <div class="foyer-poster dark">
      <Icon name={icons.footprints}/>
      <p class="foyer-title">"Ballroom Routines"</p>
      <p>"The school's syllabus, and routines in which every figure follows the last."</p>
    </div>
    <div class="foyer-form stack">children()</div>
  </main>
}

// An input and its label. If what's typed is refused, Stet puts the reason after the label, inside
// the div.
pub view Field(label: Str, ...input) {<div><label>{label} <input .../></label></div>}

pub view DialogButtons(accept: Str, on.cancel) {
  <footer>
    <button type="button" on.click={on.cancel()}>"Cancel"</button>
    <button class="primary">{accept}</button>
  </footer>
}

pub view BackLink(children: view(), ...a) {
  <a class="back screen-only" ...><Icon name={icons.arrow_left}/>children()</a>
}

// `label` tells this button from those of other rows, so `tip` can be shorter.
pub view IconButton(label: Str, tip: Str, children: view(), ...button) {
  <button type="button" class="ghost icon" aria-label={label} data-tip={tip} ...>children()</button>
}
