// The page. Each screen is a view with an address. To add one, write it in a file of its own and
// import that file here.
import calls { CallError }
import site
import ./layout { Layout }
import ./account_screen
import ./harbor_screen
import ./people_screen
import ./reset_screens
import ./setup_screen
import ./sign_in { SignInForm }
import ./start_list_screen

const config = site.Config {}

// This takes a screen's place if there's no such address, or if a query that the screen awaits is
// refused.
view ErrorPage(error: CallError) at else in Layout {
  // If a session has just ended, the layout is already offering a sign-in.
  if error.kind is :signed_out and not Server.session_ended {
    <main class="flow narrow"><SignInForm/></main>
  } else if error.code == "newcomer" {
    <Waiting/>
  } else {
    <main class="flow narrow">
      <h1>{error.message}</h1>
      <a href="/">"Go to the harbor"</a>
    </main>
  }
}

// What a newcomer gets in place of the roster.
view Waiting() {
  task live { await Server.follow_changes() }

  <main class="flow narrow">
    <div class="card stack">
      <h1>"You're nearly aboard"</h1>
      <p>
        "The roster names children, so the organizer lets each new member in. It will open here as soon as that's done."
      </p>
      <div class="row">
        <a href="/account">"Your account"</a>
        <button class="end" on.click={Server.sign_out("/")}>"Sign out"</button>
      </div>
    </div>
  </main>
}
