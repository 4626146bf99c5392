// Phrases that several of the ranger's screens use.
import locale
import ../../share/snow_clock { Spell }
import ../../share/track { Standing, Track }

pub fn day(moment: Moment) -> Text { locale.moment_date(moment, :month_and_day) }
pub fn day_and_time(moment: Moment) -> Text { "{day(moment)}, {locale.moment_time(moment)}" }

pub fn age(made: Spell?) -> Text {
  spell = made else return "Age unknown"
  match (spell.since, spell.until) {
    (none, none) => "Before any recorded snow"
    (none, some(until)) => "Before {day(until)}"
    (some(since), none) => "Since {day(since)}"
    (some(since), some(until)) if day(since) == day(until) =>
      "{day_and_time(since)} to {locale.moment_time(until)}"
    (some(since), some(until)) => "{day(since)} to {day(until)}"
  }
}

pub fn ages(tracks: [Track]) -> Text {
  var different = List<Text>()
  for track in tracks {
    if not different.has(age(track.age)) { different.push(age(track.age)) }
  }

  different.join(" · ")
}

pub fn reports(count: Int) -> Text { count.with_noun("report", "reports") }

pub fn standing(of: Standing) -> Text {
  match of {
    :alone => "Counted alone"
    :in_trail(trail) => trail.name()
    :unnamed => "Needs a species"
    :set_aside => "Set aside"
    :withdrawn => "Taken back"
  }
}
