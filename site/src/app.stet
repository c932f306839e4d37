// The page. Each screen is a view with an address. To add one, write it in a file of its own and
// import that file here.
import calls { CallError }
import router
import site
import ./account_screen
import ./course_screens
import ./home_screen
import ./layout { VisitorLayout }
import ./link_screen
import ./people_screen
import ./reset_screens
import ./round_screen
import ./season_screen
import ./welcome { Welcome }

// The page's settings, which an ordinary app leaves as they are.
const config = site.Config {}

// This takes a screen's place if there's no such address, or if a query that the screen awaits is
// refused.
view ErrorPage(error: CallError) at else in VisitorLayout {
  // If a session has just ended, the layout is already offering a sign-in.
  if error.kind is :signed_out and not Server.session_ended {
    <Welcome/>
  } else {
    <div class="card stack lone-card">
      <h1>{error.message}</h1>
      // People share the address of their own screen as often as the round's link.
      if error.kind is :not_found and router.segments() is ["rounds", id] {
        <p><a class="button primary" href="/join/{id}">"Ask to play in it"</a></p>
      }
      <a href="/">"Go to your rounds"</a>
    </div>
  }
}
