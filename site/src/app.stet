// The page. Each screen is a view with an address, in one of the files that's imported here.
import calls { CallError }
import site
import ../../share/timeline
import ./layout { Layout }
import ./account_screen
import ./breaks_screen
import ./home_screen
import ./import_screen
import ./people_screen
import ./reader_screen
import ./reset_screens
import ./roster_screen
import ./settings_screen
import ./timelines
import ./welcome { Welcome }

// No other code on the page makes a timeline, and these claim to leave nothing out.
claim never uses timeline.Timeline.new except [
  timelines.timeline_of,
  timelines.with_grant,
  timelines.without_rest,
  timelines.without_piece,
]

// The page's settings, which an ordinary app leaves as they are.
const config = site.Config {}

// This takes a screen's place if there's no such address, or if a query that the screen awaits is
// refused.
view ErrorPage(error: CallError) at else in Layout {
  // If a session has just ended, the layout is already offering a sign-in.
  if error.kind is :signed_out and not Server.session_ended {
    <Welcome/>
  } else {
    <div class="refusal">
      <h1>{error.message}</h1>
      <a href="/">"Go to the first page"</a>
    </div>
  }
}
