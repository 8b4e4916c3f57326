// What the screens share.
import avatar { Avatar }
import icons { Icon }
import ../../src/account
import ./sign_in { SignInAgain }

// Goes around every screen.
pub view Layout(children: view()) {
  <title>"The Backlog That Fades"</title>
  if Server.session_ended { <SignInAgain/> }

  // An invisible screen keeps its typing and its scroll position.
  <div class.signed-out={Server.session_ended}>children()</div>

  // The last title wins, and the screen's may be private.
  if Server.session_ended { <title>"Sign in again"</title> }
}

// Goes around the screens that a visitor can open.
pub view VisitorLayout(children: view()) in Layout {
  <main class="flow narrow">children()</main>
}

// Goes around the screens that need an account, but belong to no team.
pub view HomeLayout(children: view()) in Layout {
  live name = await Server.account.my_name()

  <div class="shell">
    <header>
      <Brand/>
      <AccountLinks name={@name}/>
    </header>
    <main class="flow">children()</main>
  </div>
}

pub view Brand() {
  <a class="brand" href="/"><Icon name={icons.flame}/>"The Backlog That Fades"</a>
}

pub view AccountLinks(name: Str) {
  <div class="row account-links">
    <a href="/account" aria-label="Your account">
      <Avatar name={name}/><span class="wide-only">{name}</span>
    </a>
    // This waits for unfinished saves itself, and holds even if the tab is closed meanwhile.
    <button
      class="ghost icon"
      aria-label="Sign out"
      title="Sign out"
      on.click={Server.sign_out("/")}
    >
      <Icon name={icons.log_out}/>
    </button>
  </div>
}

// An input and its label. If what's typed is refused, Stet puts the reason after the label, inside
// the div.
pub view Field(label: Str, ...input) {<div><label>{label} <input .../></label></div>}
