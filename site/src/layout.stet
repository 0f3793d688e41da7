// What the screens share.
import avatar { Avatar }
import icons { Icon }
import router
import widgets/dialog
import widgets/toasts
import ../../src/account
import ../../src/desk
import ./sign_in { SignInAgain }

// Goes around every screen.
pub view Layout(children: view()) {
  <title>"The Chapel Prayer List"</title>
  if Server.session_ended { <SignInAgain/> }

  // An invisible screen keeps its typing and its scroll position.
  <div class.signed-out={Server.session_ended}>children()</div>

  // The last title wins, and the screen's may be private.
  if Server.session_ended { <title>"Sign in again"</title> }
}

// Goes around the screens that need no account.
pub view Doorway(children: view()) in Layout {
  <main class="flow narrow">children()</main>
}

// Goes around the screens for someone who has signed in.
pub view Shell(children: view()) in Layout {
  live me = await Server.account.me()

  // If someone takes back their consent, their story leaves every open screen.
  task live { await Server.follow_changes() }

  <div class="shell">
    <header>
      <a class="brand" href="/" aria-label="Chapel Prayer List">
        <Icon name={icons.church}/><span>"Chapel Prayer List"</span>
      </a>
      <nav>
        <a href="/" aria-current={current_if("")}><Icon name={icons.hand_heart}/>"Board"</a>
        <a href="/sunday" aria-current={current_if("sunday")}>
          <Icon name={icons.book_open}/>"Sunday"
        </a>
        <a href="/mine" aria-current={current_if("mine")}><Icon name={icons.pen_line}/>"Mine"</a>
        if @me.role is :visitor { <VisitingLink/> }
        if @me.role is not :member {
          <a href="/people" aria-current={current_if("people")}>
            <Icon name={icons.users}/>"People"
          </a>
        }
      </nav>
      <a class="account" href="/account" aria-label="Your account">
        <Avatar name={@me.name}/><span class="name">{@me.name}</span>
      </a>
    </header>
    <main class="flow">children()</main>
  </div>
  <dialog.ConfirmDialog/>
  <toasts.ToastList/>
}

view VisitingLink() {
  live waiting = Server.desk.count()

  <a href="/visiting" aria-current={current_if("visiting")}>
    <Icon name={icons.phone}/>"Visiting"
    if @waiting is some(count) and count > 0 { <span class="badge">"{count}"</span> }
  </a>
}

fn current_if(section: Str) -> Literal? {
  if (router.segments().first() else "") == section { "page" } else { none }
}

// An input and its label. If what's typed is refused, Stet puts the reason after the label, inside
// the div.
pub view Field(label: Str, ...input) {<div><label>{label} <input .../></label></div>}
