// What the screens share.
import icons { Icon }
import ./sign_in { SignInAgain }

// Goes around every screen.
pub view Layout(children: view()) {
  <title>"Appointment book"</title>
  if Server.session_ended { <SignInAgain/> }

  // An invisible screen keeps its typing and its scroll position.
  <div class.signed-out={Server.session_ended}>children()</div>

  // The last title wins, and the screen's may be private.
  if Server.session_ended { <title>"Sign in again"</title> }
}

// Goes around the screens that need no account.
pub view Entrance(children: view()) in Layout { <Doorway>children()</Doorway> }

// The error page draws this itself, since it can only be in a layout that every screen shares.
pub view Doorway(children: view()) {
  <main class="flow narrow entrance">
    <p class="wordmark"><Icon name={icons.scissors}/>"Appointment book"</p>
    children()
  </main>
}

// An input and its label. If what's typed is refused, Stet puts the reason after the label, inside
// the div.
pub view Field(label: Str, ...input) {<div><label>{label} <input .../></label></div>}
