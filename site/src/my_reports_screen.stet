// What a walker has sent, just as they sent it.
import locale
import widgets/dialog
import ../../src/reports { OwnReport }
import ./footprints { Footprint }
import ./layout { Shell }

view MyReportsScreen() at "/my-reports" in Shell {
  live mine = await Server.reports.mine()

  <title>"My reports"</title>
  <main class="flow narrow">
    <hgroup>
      <h1>"My reports"</h1>
      <p>"Only you and the rangers can see these, which keeps the animals undisturbed."</p>
    </hgroup>
    if @mine.is_empty() {
      <p class="empty">"You haven't reported a track yet."</p>
    }
    <ul class="cards">
      for report in @mine { <OwnReportCard report={report}/> }
    </ul>
  </main>
}

view OwnReportCard(report: OwnReport) {
  fn take_back() {
    detail = "{report.answers.title()} will no longer be counted. The rangers can still read it."
    if await dialog.confirm(
      "Take this report back?",
      detail,
      accept: "Take it back",
      decline: "Keep it",
    ) {
      await Server.reports.withdraw(report.position)
    }
  }

  <li class="card own-report">
    <Footprint species={report.answers.species}/>
    <div>
      <h2>{report.answers.title()}</h2>
      <p>{report.answers.details()}</p>
      <small class="muted">"Seen {locale.date_time(report.seen_at)}"</small>
    </div>
    if report.is_withdrawn {
      <span class="badge">"Taken back"</span>
    } else {
      <button aria-label="Take back {report.answers.title()}" on.click={await take_back()}>
        "Take back"
      </button>
    }
  </li>
}
