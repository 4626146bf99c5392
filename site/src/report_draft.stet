// A report that's still being put together.
import json { Json }
import ../../share/answers { Answers, Heading, Prints, Species }
import ../../share/valley { Marker }

pub table Question | label: Str | title: Str                         | hint: Str {
  marker           | "Marker"   | "Which marker is nearest?"         | "Its number is on the post beside the path."
  species          | "Print"    | "Which footprint matches?"         | "Look for the clearest print in the track."
  heading          | "Heading"  | "Which way was it going?"          | "The toes point the way. The peaks are to the north."
  prints           | "Snow"     | "Has snow fallen into the prints?" | "This tells the ranger how old they are."
}

pub data ReportDraft {
  marker: Marker? = none,
  species: Species? = none,
  heading: Heading? = none,
  prints: Prints? = none,

  // When the last question was answered, by the device's clock. Sending may have to wait for a
  // signal.
  finished_at: Moment? = none,

  // How long before that the track was seen.
  hours_earlier: Int = 0,
}

pub ReportDraft is Json

pub fn ReportDraft.answer_to(self, question: Question) -> Text? {
  match question {
    :marker => @marker.map(marker => "No. {marker.number}")
    :species => @species.map(species => Text(species.label))
    :heading => @heading.map(heading => Text(heading.label))
    :prints => @prints.map(prints => Text(prints.label))
  }
}

pub fn ReportDraft.first_unanswered(self) -> Question? {
  Question.all.first_where(question => @answer_to(question) is none)
}

pub fn ReportDraft.answers(self) -> Answers? {
  Answers { marker: try @marker, species: try @species, heading: try @heading, prints: try @prints }
}

pub fn ReportDraft.seen_at(self) -> Moment? { (try @finished_at) - 1h * @hours_earlier }
