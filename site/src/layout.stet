// What the screens share.
import avatar { Avatar }
import icons { Icon }
import router
import widgets/dialog
import widgets/toasts
import widgets/tooltips
import ../../src/account
import ../../src/people
import ./sign_in { SignInAgain }

// Goes around every screen.
pub view Layout(children: view()) {
  <title>"Safety Boat Roster"</title>
  if Server.session_ended { <SignInAgain/> }

  // An invisible screen keeps its typing and its scroll position.
  <div class.signed-out={Server.session_ended}>children()</div>
  <dialog.ConfirmDialog/>
  <toasts.ToastList/>
  <tooltips.Tooltips/>

  // The last title wins, and the screen's may be private.
  if Server.session_ended { <title>"Sign in again"</title> }
}

// Goes around a form that needs no account.
pub view Narrow(children: view()) in Layout { <main class="flow narrow">children()</main> }

// Goes around the screens that need an account.
pub view Shell(children: view()) in Layout {
  live me = await Server.account.me()

  task live { await Server.follow_changes() }

  <div class="shell">
    <header>
      <a class="brand" href="/"><Icon name={icons.life_buoy}/>"Safety Boat Roster"</a>
      <nav>
        <a href="/" aria-current={current("")}><Icon name={icons.sailboat}/>"Harbor"</a>
        <a href="/start-list" aria-current={current("start-list")}>
          <Icon name={icons.clipboard_list}/>"Start list"
        </a>
        if @me.role is :organizer { <OrganizerLinks/> }
      </nav>
      <a class="me" href="/account" aria-label="Your account">
        <Avatar name={@me.name}/>
        <span class="wide-only">{@me.name}</span>
      </a>
    </header>
    children()
  </div>
}

view OrganizerLinks() {
  live everyone = Server.people.list()
  live requests = (@everyone else []).count(it => it.standing is :newcomer or it.driving == :asked)

  <a href="/people" aria-current={current("people")}>
    <Icon name={icons.users}/>
    <span>
      "People"
      if @requests > 0 {
        " " <span class="badge" data-tip="Waiting for your answer">"{@requests}"</span>
      }
    </span>
  </a>
  <a href="/setup" aria-current={current("setup")}><Icon name={icons.anchor}/>"Set up"</a>
}

fn current(segment: Str) -> Literal? {
  if (router.segments().first() else "") == segment { "page" } else { none }
}

// An input and its label. If what's typed is refused, Stet puts the reason after the label, inside
// the div.
pub view Field(label: Str, ...input) {<div><label>{label} <input .../></label></div>}
