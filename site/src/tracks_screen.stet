// Every report that has been sent, in a table.
import browser
import fields
import icons { Icon }
import locale
import extra/data_table { DataTable }
import ../../share/answers { Species }
import ../../share/track { Track }
import ../../src/tracks
import ./footprints { Footprint }
import ./layout { RangerShell }
import ./spreadsheet
import ./wording

// A track in words, which is what the table sorts, searches and filters by.
data Row {
  number: Int,
  footprint: Species,
  species: Text,
  marker: Text,
  heading: Text,
  prints: Text,
  age: Text,
  seen_at: Moment,
  reporter: Text,
  standing: Text,
  is_corrected: Bool,
}

Row is fields.Fields

fn Row.new(track: Track) -> Row {
  Row {
    number: track.number,
    footprint: track.answers.species,
    species: track.answers.species.label,
    marker: track.answers.marker.label(),
    heading: track.answers.heading.label,
    prints: track.answers.prints.label,
    age: wording.age(track.age),
    seen_at: track.seen_at,
    reporter: track.reporter,
    standing: wording.standing(track.standing),
    is_corrected: track.is_corrected,
  }
}

view TracksScreen() at "/reports" in RangerShell {
  live all = await Server.tracks.list()
  live rows = @all.map(track => Row(track))
  live columns = [
    data_table.column("number", "No."),
    data_table.column("species", "Species", filter: true),
    data_table.column("marker", "Marker", filter: true),
    data_table.column("heading", "Heading"),
    data_table.column("prints", "Prints"),
    data_table.column("age", "Made", sortable: false),
    data_table.column("seen_at", "Seen"),
    data_table.column("reporter", "By"),
    data_table.column("standing", "In the survey", filter: true),
  ]
  live table = data_table.table(@rows, row => "{row.number}", @columns, default_sort: "-number")

  <title>"All reports"</title>
  <main class="flow">
    <header>
      <hgroup>
        <h1>"All reports"</h1>
        <p>"Everything that walkers have sent. Open a report to correct it."</p>
      </hgroup>
      <button on.click={Files.download(File([spreadsheet.of_tracks(@all)], "snow-tracks.csv"))}>
        <Icon name={icons.download}/>"Download all"
      </button>
    </header>
    <DataTable table={@table} label="All reports" empty="Nobody has reported a track yet.">
      view cell(row, field) {
        match field {
          "number" => <a
            class="row-link"
            href="/reports/{row.number}"
            aria-label="Report {row.number}"
          >
            "{row.number}"
          </a>
          "standing" => {
            {row.standing}
            if row.is_corrected { " " <span class="badge">"Corrected"</span> }
          }
          "species" => <span class="with-print">
            <Footprint species={row.footprint}/>{row.species}
          </span>
          "seen_at" => "{locale.date_time(row.seen_at)}"
          else => "{@table.cell_text(row, field)}"
        }
      }
    </DataTable>
  </main>
}
