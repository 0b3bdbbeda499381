// What the screens share.
import avatar { Avatar }
import icons { Icon }
import router
import widgets/dialog
import widgets/toasts
import ../../src/account
import ./doorway { Doorway }
import ./sign_in { SignInAgain }

// Goes around every screen.
pub view Layout(children: view()) {
  <title>"Beach Profile Field Guide"</title>
  if Server.session_ended { <SignInAgain/> }

  // An invisible screen keeps its typing and its scroll position.
  <div class.signed-out={Server.session_ended}>children()</div>
  <dialog.ConfirmDialog/>
  <toasts.ToastList/>

  // The last title wins, and the screen's may be private.
  if Server.session_ended { <title>"Sign in again"</title> }
}

// Goes around the screens that need an account.
pub view Shell(children: view()) in Layout {
  live name = await Server.account.my_name()
  live is_scientist = await Server.account.is_scientist()

  task live { await Server.follow_changes() }

  <div class="shell">
    <header>
      <a class="brand" href="/"><Icon name={icons.waves}/>"Beach Profiles"</a>
      <nav>
        <a href="/" aria-current={current_in(["", "lines", "new-line"])}>
          <Icon name={icons.map_pin}/>"Lines"
        </a>
        <a href="/surveys" aria-current={current_in(["surveys", "compare"])}>
          <Icon name={icons.notebook_text}/>"Survey log"
        </a>
        <a href="/guide" aria-current={current_in(["guide"])}>
          <Icon name={icons.compass}/>"Field guide"
        </a>
        if @is_scientist {
          <a href="/people" aria-current={current_in(["people"])}>
            <Icon name={icons.users}/>"People"
          </a>
        }
      </nav>
      <div class="row">
        <a href="/account" class="account-link" aria-label="Your account">
          <Avatar name={@name}/><span class="wide-only">{@name}</span>
        </a>
        <button class="ghost small" on.click={Server.sign_out("/")}>"Sign out"</button>
      </div>
    </header>
    <main class="flow">children()</main>
  </div>
}

// Marks a link as the current one if the address begins with one of these segments.
fn current_in(sections: [Str]) -> Literal? {
  segments = router.segments()
  if sections.has(segments.first() else "") { "page" } else { none }
}

// Goes around the screens that need no account.
pub view VisitorLayout(children: view()) in Layout { <Doorway>children()</Doorway> }

// An input and its label. If what's typed is refused, Stet puts the reason after the label, inside
// the div.
pub view Field(label: Str, hint: Str = "", ...input) {
  <div class="field">
    <label>{label} <input .../></label>
    if not hint.is_empty() { <small class="muted">{hint}</small> }
  </div>
}
