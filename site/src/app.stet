// The page. Each screen is a view with an address. To add one, write it in a file of its own and
// import that file here.
import calls { CallError }
import site
import ./layout { Layout, Shell }
import ./account_screen
import ./follow_up_screen
import ./opening_screen
import ./past_screen
import ./people_screen
import ./reset_screens
import ./roster_screen
import ./sign_in { SignInForm }
import ./sites_screen

// The page's settings, which an ordinary app leaves as they are.
const config = site.Config {}

// This is a screen of its own so that it's in the shell, which shows call-offs.
view UnknownAddress(_path: List<Text>) at "/{_path}" in Shell {
  <h1>"There's nothing at this address."</h1>
  <a href="/">"Go to the roster"</a>
}

// This takes a screen's place if a query that the screen awaits is refused.
view ErrorPage(error: CallError) at else in Layout {
  // If a session has just ended, the layout is already offering a sign-in.
  if error.kind is :signed_out and not Server.session_ended {
    <main class="flow narrow"><SignInForm/></main>
  } else {
    <main class="flow narrow">
      <h1>{error.message}</h1>
      <a href="/">"Go to the roster"</a>
    </main>
  }
}
