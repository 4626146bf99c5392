// What a walker has sent, just as they sent it.
import locale
import ../../src/reports { OwnReport }
import ./footprints { Footprint }
import ./layout { Shell }

view MyReportsScreen() at "/my-reports" in Shell {
  live mine = await Server.reports.mine()

  <title>"My reports"</title>
  <main class="flow narrow">
    <hgroup>
      <h1>"My reports"</h1>
      <p>"Only you and the rangers can see these, which keeps the animals undisturbed."</p>
    </hgroup>
    if @mine.is_empty() {
      <p class="empty">"You haven't reported a track yet."</p>
    }
    <ul class="cards">
      for report in @mine { <OwnReportCard report={report}/> }
    </ul>
  </main>
}

view OwnReportCard(report: OwnReport) {
  <li class="card own-report">
    <Footprint species={report.answers.species}/>
    <div>
      <h2>{report.answers.title()}</h2>
      <p>{report.answers.details()}</p>
      <small class="muted">"Seen {locale.date_time(report.seen_at)}"</small>
    </div>
  </li>
}
