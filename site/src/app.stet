// The page. Each screen is a view with an address, in one of the files that's imported here.
import calls { CallError }
import messages { translate }
import site
import ./layout { Entrance, Layout }
import ./account_screen
import ./checklist_screen
import ./circle_screen
import ./fault_screen
import ./faults_screen
import ./home_screen
import ./notes_screen
import ./people_screen
import ./ready_screen
import ./reset_screens
import ./sign_in { SignInForm }
import ./student_screen

// A remark that was never saved shouldn't stay on a phone that's passed around.
const config = site.Config { erase_unsent_at_sign_out: true }

// This takes a screen's place if there's no such address, or if a query that the screen awaits is
// refused.
view ErrorPage(error: CallError) at else in Layout {
  <Entrance>
    // If a session has just ended, the layout is already offering a sign-in.
    if error.kind is :signed_out and not Server.session_ended {
      <SignInForm/>
    } else {
      <h2 role="alert">{error.message}</h2>
      <a href="/">{translate("Go to the first page")}</a>
    }
  </Entrance>
}
