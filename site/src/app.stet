// The page. Each screen is a view with an address, in one of the files that's imported here.
import calls { CallError }
import messages
import router
import site
import ./layout { Layout, Lobby, Shell }
import ./account_screen
import ./earnings_screen
import ./ladders_screen
import ./model_screen
import ./models_screen
import ./orders_screen
import ./payroll_screen
import ./payslip_screen
import ./people_screen
import ./reset_screens
import ./review_screen
import ./sheet_screen
import ./sign_in { SignInForm }
import ./worker_day_screen
import ../../src/account

const config = site.Config {}

table Say | text: Literal? {
  go_home | `Go to the first screen`
}

Say is translated

// Sends each person to the screen that they use every day.
view Home() at "/" in Shell {
  live me = await Server.account.me()

  task go {
    if @me.is_supervisor { router.replace("/review") } else { router.replace("/sheet") }
  }
}

// This takes a screen's place if there's no such address, or if a query that the screen awaits is
// refused.
view ErrorPage(error: CallError) at else in Layout {
  <Lobby>
    // If a session has just ended, the layout is already offering a sign-in.
    if error.kind is :signed_out and not Server.session_ended {
      <SignInForm/>
    } else {
      <h1>{error.message}</h1>
      <a href="/">{say(:go_home)}</a>
    }
  </Lobby>
}
