// The reports as a file, for the ranger's write-up at the end of the winter.
import csv
import locale
import time
import ../../share/track { Track }
import ./wording

const headings: List<Text> = [
  "Report", "Species", "Marker", "Heading", "Prints", "Made after", "Made before", "Seen", "By",
  "In the survey", "Corrected",
]

pub fn of_tracks(tracks: [Track]) -> Text {
  // Walkers choose their own names, and this kind of writer keeps one from running as a formula.
  var sheet = csv.Writer.for_people(',')
  sheet.write_row(headings)
  for track in tracks {
    sheet.write_row([
      "{track.number}",
      track.answers.species.label,
      track.answers.marker.label(),
      track.answers.heading.label,
      track.answers.prints.label,
      cell(track.age?.since),
      cell(track.age?.until),
      cell(track.seen_at),
      track.reporter,
      wording.standing(track.standing),
      if track.is_corrected { "yes" } else { "no" },
    ])
  }

  "\u{feff}{sheet.take_text()}"  // Excel needs this mark to read it as UTF-8.
}

// The ranger's local time, in a form that spreadsheets read as a date.
fn cell(moment: Moment?) -> Text {
  known = moment else return ""
  offset = locale.utc_offset(known) else return time.format(known)
  clock = time.time_of_day(known + offset)
  "{time.date(known + offset)} {clock.hour.zero_pad(2)}:{clock.minute.zero_pad(2)}"
}
