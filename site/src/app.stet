// The page. Each screen is a view with an address. They are in the files that are imported here.
import calls { CallError }
import site
import ./layout { Layout }
import ./account_screen
import ./harbor_screen
import ./people_screen
import ./reset_screens
import ./setup_screen
import ./sign_in { SignInForm }
import ./start_list_screen
import ./welcome { Waiting, Welcome }

const config = site.Config {}

// This takes a screen's place if there's no such address, or if a query that the screen awaits is
// refused.
view ErrorPage(error: CallError) at else in Layout {
  // If a session has just ended, the layout is already offering a sign-in.
  if error.kind is :signed_out and not Server.session_ended {
    <Welcome><SignInForm/></Welcome>
  } else if error.code == "newcomer" {
    <Welcome><Waiting/></Welcome>
  } else {
    <main class="flow narrow">
      <h1>{error.message}</h1>
      <a href="/">"Go to the harbor"</a>
    </main>
  }
}
