// Every walker's reports, as the ranger reads them.
import server/backend { Staff }
import ../share/snow_clock { Snowfall }
import ../share/track { Standing, Track, Trail }
import ./access
import ./account
import ./corrections { Reading }
import ./state { State }
import ./trails

// The oldest comes first.
export query list(ranger: Staff, db: State) -> List<Track> {
  read_each(db, ranger, access.report_numbers(db, ranger))
}

// The ranger's work, which is read once for any number of reports. The maps go by their numbers.
data Workings {
  snowfalls: List<Snowfall>,
  trails: Map<Int, Trail>,
  separations: Map<Int, List<Text>> = Map(),
}

pub fn read_each(db: State, ranger: Staff, numbers: [Int]) -> List<Track> {
  var workings = Workings {
    snowfalls: access.snowfalls(db, ranger),
    trails: trails.by_report(db, ranger),
  }

  for id, kept_apart in access.separations(db, ranger) {
    for number in kept_apart { workings.separations.get_or_insert(number, []).push(id) }
  }

  numbers.map(number => read_one(db, ranger, workings, number))
}

fn read_one(db: State, ranger: Staff, workings: Workings, number: Int) -> Track {
  (reporter_id, report) = access.report(db, ranger, number)
  Reading { answers, is_set_aside, .. } = corrections.reading_of(db, ranger, number)
  that_winter = snow_clock.in_winter(workings.snowfalls, snow_clock.winter_of(report.seen_at))
  trail = workings.trails.get(number)
  Track {
    number,
    reporter: account.name_of(db, reporter_id),
    answers,
    is_corrected: answers != report.answers,
    seen_at: report.seen_at,
    age: snow_clock.age_of(that_winter, answers.prints, report.seen_at),
    standing: standing(
      db.withdrawals.has(number),
      is_set_aside,
      answers.species is :unknown,
      trail,
    ),
    separations: workings.separations.get(number) else [],
  }
}

fn standing(is_withdrawn: Bool, is_set_aside: Bool, is_unknown: Bool, trail: Trail?) -> Standing {
  if is_withdrawn { return :withdrawn }
  if is_set_aside { return :set_aside }
  if is_unknown { return :unnamed }
  if trail is some(its_trail) { :in_trail(its_trail) } else { :alone }
}
