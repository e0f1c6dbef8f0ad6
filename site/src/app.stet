// The page. Each screen is a view with an address, in one of the files that's imported here.
import calls { CallError }
import site
import ./layout { Layout }
import ./account_screen
import ./cross_check_screen
import ./import_screen
import ./log_screen
import ./pattern_screen
import ./people_screen
import ./report_screens
import ./reset_screens
import ./sample_screen
import ./samples_screen
import ./sign_in { SignInForm }
import ./undated_screen
import ./wood { Disc }

const config = site.Config {}

// This takes a screen's place if there's no such address, or if a query that the screen awaits is
// refused.
view ErrorPage(error: CallError) at else in Layout {
  // If a session has just ended, the layout is already offering a sign-in.
  if error.kind is :signed_out and not Server.session_ended {
    <Welcome/>
  } else {
    <main class="flow narrow">
      <div class="empty refusal">
        <Disc/>
        <h1>{error.message}</h1>
        <a class="button" href="/">"Go to the lab"</a>
      </div>
    </main>
  }
}

view Welcome() {
  <main class="welcome">
    <div class="stack">
      <Disc/>
      <p class="name">"Years the Trees Remember"</p>
      <p class="muted">
        "Bad years leave narrow rings in many trees at once. Pool them into a regional pattern, and an old beam can tell you when it grew."
      </p>
    </div>
    <SignInForm/>
  </main>
}
