// The four things that a walker says about a track.
import ./valley { Marker }

pub table Species | label: Str  | hint: Str {
  lynx            | "Lynx"      | "Round, with no claw marks"
  wolf            | "Wolf"      | "As big as a palm, with claws"
  fox             | "Fox"       | "Small and narrow, in a neat line"
  wolverine       | "Wolverine" | "Five toes, with claws"
  hare            | "Hare"      | "Two long feet ahead of two small"
  moose           | "Moose"     | "A large split hoof"
  unknown         | "Not sure"  | "None of these fits"
}

// `step_x` and `step_y` are one step that way on the map.
pub table Heading | label: Str   | short: Str | degrees: Int? | step_x: Int | step_y: Int {
  north           | "North"      | "N"        | 0             | 0           | -1
  northeast       | "Northeast"  | "NE"       | 45            | 1           | -1
  east            | "East"       | "E"        | 90            | 1           | 0
  southeast       | "Southeast"  | "SE"       | 135           | 1           | 1
  south           | "South"      | "S"        | 180           | 0           | 1
  southwest       | "Southwest"  | "SW"       | 225           | -1          | 1
  west            | "West"       | "W"        | 270           | -1          | 0
  northwest       | "Northwest"  | "NW"       | 315           | -1          | -1
  unknown         | "Can't tell" | "?"        | none          | 0           | 0
}

pub table Prints | label: Str {
  clean          | "Clean"
  snowed_in      | "Snowed in"
}

pub data Answers { marker: Marker, species: Species, heading: Heading, prints: Prints }

pub fn Species.noun(self) -> Str {
  if self is :unknown { "Unknown animal" } else { @label }
}

// As in "Lynx at 6 Old Mill".
pub fn Answers.title(self) -> Text { "{@species.noun()} at {@marker.label()}" }

// As in "Heading east, clean prints".
pub fn Answers.details(self) -> Text {
  "Heading {@heading.name}, {if @prints is :clean { "clean prints" } else { "snowed in" }}"
}

// There's little signal in the valley, so a report may be sent up to a week after the walk.
pub const most_minutes_ago = 7 * 24 * 60

pub type MinutesAgo = Int
  where 0 <= it <= most_minutes_ago, "A track can be reported for a week after you saw it."
