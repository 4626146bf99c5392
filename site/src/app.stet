// The page. Each screen is a view with an address. To add one, write it in a file of its own and
// import that file here.
import calls { CallError }
import router
import site
import ../../src/account
import ./layout { Layout, Shell }
import ./account_screen
import ./correction_screen
import ./my_reports_screen
import ./people_screen
import ./report_screen
import ./reset_screens
import ./sign_in { Welcome }
import ./snowfalls_screen
import ./survey_screen
import ./tracks_screen

// The page's settings, which an ordinary app leaves as they are.
const config = site.Config {}

view Home() at "/" in Shell {
  live is_ranger = await Server.account.is_ranger()

  task go_to_first_screen {
    restart on @is_ranger

    if @is_ranger { router.replace("/survey") } else { router.replace("/report") }
  }

  <main></main>
}

// This takes a screen's place if there's no such address, or if a query that the screen awaits is
// refused.
view ErrorPage(error: CallError) at else in Layout {
  // If a session has just ended, the layout is already offering a sign-in.
  if error.kind is :signed_out and not Server.session_ended {
    <Welcome/>
  } else {
    <main class="flow narrow">
      <h1>
        if error.kind is :forbidden { "This screen is only for rangers." } else { {error.message} }
      </h1>
      <a href="/">"Back to the start"</a>
    </main>
  }
}
