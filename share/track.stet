// A report as the survey reads it, with any correction. Only rangers are sent these.
import ./answers { Answers, Species }
import ./snow_clock { Spell }

pub data Trail { species: Species, number: Int }

pub fn Trail.name(self) -> Text { "{@species.label} trail {@number}" }

// Only the first two are counted. `unnamed` is for a report whose species isn't known.
pub type Standing = alone | in_trail(Trail) | unnamed | set_aside | withdrawn

pub data Track {
  key number: Int,
  reporter: Text,
  answers: Answers,
  is_corrected: Bool,
  seen_at: Moment,
  age: Spell?,
  standing: Standing,

  // Two tracks that share one of these ids have been kept apart by the ranger.
  separations: List<Text> = [],
}

pub fn Track.winter(self) -> Int { snow_clock.winter_of(@seen_at) }
