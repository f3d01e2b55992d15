// The page. Each screen is a view with an address. To add one, write it in a file of its own and
// import that file here.
import calls { CallError }
import site
import ../../share/changes
import ../../share/sequences
import ../../src/attempts
import ./layout { Layout }
import ./account_screen
import ./attempt_screen
import ./competition_screen
import ./crew_screen
import ./edit_competition_screen
import ./edit_route_screen
import ./holds_screen
import ./home_screen
import ./join_screen
import ./new_route_screen
import ./people_screen
import ./reset_screens
import ./route_screen
import ./welcome { Welcome }

// No screen posts an attempt except for the version that was just worked out from when the tester
// said that they climbed.
claim before Server.attempts.post(version: posted, sequence: typed) {
  any changes.version_to_post(used: holds) returned picked {
    picked == posted and holds == sequences.holds_in(typed)
  }
}

claim before Server.attempts.repeat(version: posted, sequence: typed) {
  any changes.version_to_post(used: holds) returned picked {
    picked == posted and holds == sequences.holds_in(typed)
  }
}

// Routes are secret, and a gym's tablet is shared, so a draft doesn't outlast a sign-out.
const config = site.Config { erase_unsent_at_sign_out: true }

// This takes a screen's place if there's no such address, or if a query that the screen awaits is
// refused.
view ErrorPage(error: CallError) at else in Layout {
  // If a session has just ended, the layout is already offering a sign-in.
  if error.kind is :signed_out and not Server.session_ended {
    <Welcome/>
  } else {
    <main class="flow narrow">
      <h1>{error.message}</h1>
      <a href="/">"Go to your competitions"</a>
    </main>
  }
}
