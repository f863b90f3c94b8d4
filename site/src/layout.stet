// What the screens share.
import avatar { Avatar }
import icons { Icon }
import locale
import router
import widgets/dialog
import widgets/toasts
import ../../share/masthead
import ../../src/account
import ./sign_in { SignInAgain }

// Goes around every screen.
pub view Layout(children: view()) {
  <title>{masthead.name}</title>
  if Server.session_ended { <SignInAgain/> }

  // An invisible screen keeps its typing and its scroll position.
  <div class.signed-out={Server.session_ended}>
    children()
    <dialog.ConfirmDialog/>
    <toasts.ToastList/>
  </div>

  // The last title wins, and the screen's may be private.
  if Server.session_ended { <title>"Sign in again"</title> }
}

// Goes around the forms that lead to signing in.
pub view Entrance(children: view()) in Layout { <main class="flow narrow">children()</main> }

// Goes around the screens that need an account.
pub view Newsroom(children: view()) in Layout {
  live name = await Server.account.my_name()
  live is_editor = await Server.account.is_editor()

  // This shows other people's stories and votes as they come in.
  task live { await Server.follow_changes() }

  <div class="shell">
    <header>
      <a class="brand" href="/desk"><Icon name={icons.scale}/>{masthead.name}</a>
      <nav>
        <a href="/desk" aria-current={if is_in("desk") { "page" }}>
          <Icon name={icons.vote}/>
          "Desk"
        </a>
        if @is_editor {
          <a href="/people" aria-current={if is_in("people") { "page" }}>
            <Icon name={icons.users}/>
            "People"
          </a>
        }
        <a href="/"><Icon name={icons.newspaper}/>"Front page"</a>
      </nav>
      <div class="row">
        <a class="account-link" href="/account" aria-label="Your account">
          <Avatar name={@name}/>
          <span class="wide-only">{@name}</span>
        </a>
        <button class="ghost small" on.click={Server.sign_out("/")}>"Sign out"</button>
      </div>
    </header>
    <main class="flow">children()</main>
  </div>
}

fn is_in(section: Str) -> Bool { router.segments().first() == section }

// An input and its label. If what's typed is refused, Stet puts the reason after the label, inside
// the div.
pub view Field(label: Str, ...input) {<div><label>{label} <input .../></label></div>}

// Ends a dialog's form. `submit` is the label of the button that sends it.
pub view FormFooter(submit: Str, is_destructive: Bool = false, on.cancel) {
  <footer>
    <button type="button" on.click={on.cancel()}>"Cancel"</button>
    <button class={if is_destructive { "danger" } else { "primary" }}>
      {submit}
    </button>
  </footer>
}

// A date and a time that can follow "on" in a sentence, as "now" or "3 minutes ago" can't.
pub view Time(at: Moment) { <time datetime="{at}">{locale.date_time(at, :long)}</time> }
