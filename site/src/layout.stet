// What the screens share.
import icons { Icon }
import widgets/dialog
import widgets/toasts
import widgets/tooltips
import ./sign_in { SignInAgain }

// Goes around every screen.
pub view Layout(children: view()) {
  <title>"Alcove"</title>
  if Server.session_ended { <SignInAgain/> }

  // An invisible screen keeps its typing and its scroll position.
  <div class.signed-out={Server.session_ended}>
    children()
    <dialog.ConfirmDialog/>
    <toasts.ToastList/>
    <tooltips.Tooltips/>
  </div>

  // The last title wins, and the screen's may be private.
  if Server.session_ended { <title>"Sign in again"</title> }
}

// Goes around the screens that a visitor can open.
pub view PlainLayout(children: view()) in Layout {
  <main class="flow narrow"><Brand/> children()</main>
}

pub view Brand() {
  <a class="wordmark" href="/"><Icon name={icons.messages_square}/>"Alcove"</a>
}

// A phone shows either the list of conversations or a screen, and this leads back to the list.
pub view BackToList() {
  <a class="button ghost icon back" href="/" aria-label="All conversations">
    <Icon name={icons.arrow_left}/>
  </a>
}

// An input and its label. If what's typed is refused, Stet puts the reason after the label, inside
// the div.
pub view Field(label: Str, ...input) {<div><label>{label} <input .../></label></div>}
