// A report as the survey reads it. Only rangers are sent these.
import ./answers { Answers }
import ./snow_clock { Spell }

// `unnamed` is for a report whose species isn't known.
pub type Standing = alone | unnamed | withdrawn

pub data Track {
  key number: Int,
  reporter: Text,
  answers: Answers,
  seen_at: Moment,
  age: Spell?,
  standing: Standing,
}

pub fn Track.winter(self) -> Int { snow_clock.winter_of(@seen_at) }
