// The page. Each screen is a view with an address, in one of the files that's imported here.
import calls { CallError }
import router
import site
import ../../src/account
import ./layout { Layout, Masthead, Shell }
import ./account_screen
import ./dog_screen
import ./dogs_screen
import ./log_screen
import ./outing_screen
import ./people_screen
import ./reset_screens
import ./rota_screen
import ./setup_screen
import ./shifts_screen
import ./sign_in { SignInForm }
import ./timetable_screen
import ./volunteer_screen
import ./volunteers_screen
import ./walk_screen
import ./week_screen

const config = site.Config {}

// Staff start at the graphic, and volunteers at their next dog.
view Home() at "/" in Shell {
  live me = await Server.account.me()

  task redirect {
    router.replace(if @me.is_staff { "/week" } else { "/walk" })
  }
}

// This takes a screen's place if there's no such address, or if a query that the screen awaits is
// refused.
view ErrorPage(error: CallError) at else in Layout {
  <main class="flow narrow">
    <Masthead/>
    // If a session has just ended, the layout is already offering a sign-in.
    if error.kind is :signed_out and not Server.session_ended {
      <SignInForm/>
    } else {
      <h1>{error.message}</h1>
      <a href="/">"Go to the front page"</a>
    }
  </main>
}
