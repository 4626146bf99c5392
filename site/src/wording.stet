// Phrases that several of the ranger's screens use.
import locale

pub fn day(moment: Moment) -> Text { locale.moment_date(moment, :month_and_day) }
pub fn day_and_time(moment: Moment) -> Text { "{day(moment)}, {locale.moment_time(moment)}" }
