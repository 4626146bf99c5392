// Who may see what. Queries and mutations get their rows from these functions, and don't test the
// user themselves.
import calls
import server/backend { Staff, User }
import server/private_rows { Private }
import ../share/snow_clock { Snowfall }
import ../share/track { Trail }
import ./state { Correction, Membership, Report, State }

// Wraps a row of the ranger's work. No account has this id, so `own` never opens one.
pub fn for_rangers<T>(take row: T) -> Private<T> { Private("rangers", row) }

pub fn membership_of(trail: Trail) -> Private<Membership> {
  for_rangers(Membership { species: trail.species, trail_number: trail.number })
}

// ## Walkers

// Returns none if the report is someone else's.
pub fn own(user: User, stored: Private<Report>) -> read Report? {
  from stored

  claim (result is not none) == (stored.owner == user.id)

  stored.read(private_rows.read_as(user.id))
}

// The user's reports with their numbers, in the order that they were sent.
pub fn own_reports(db: State, user: User) -> List<(Int, Report)> {
  var found = List<(Int, Report)>()
  for row in db.reports.all_with_key(it => it.reporter, user.id) {
    stored = row.value()
    if own(user, stored) is some(report) { found.push((row.key(), report)) }
  }

  found
}

// A walker names a report by its position among their own, so they can't even ask for another's.
pub fn own_report_number(db: State, user_id: Str, position: Int) -> Int {
  claim if succeeds {
    db.reports.row(result) is some(report) and report.owner == user_id
  }

  numbers = db.reports.all_with_key(it => it.reporter, user_id).keys()
  numbers.get(position) else fail calls.not_found("You haven't sent that report.")
}

// ## Rangers
// Each of these takes a Staff, which the server only gives to an export that a ranger has called.

// The oldest comes first.
pub fn snowfalls(db: State, _ranger: Staff) -> List<Snowfall> { db.snowfalls.all().values() }

// Looks inside any private row.
pub fn open<T>(_ranger: Staff, stored: Private<T>) -> read T {
  from stored

  stored.read(private_rows.read_as(stored.owner)) else panic("a row's owner can read it")
}

pub fn report_numbers(db: State, _ranger: Staff) -> List<Int> { db.reports.all().keys() }

// Anyone's report, after the id of the walker who sent it.
pub fn report(db: State, ranger: Staff, number: Int) -> (Text, Report) {
  stored = db.reports.get(number) else fail calls.not_found("There's no such report.")
  (stored.owner, open(ranger, stored))
}

pub fn correction(db: State, ranger: Staff, number: Int) -> Correction? {
  stored = try db.corrections.get(number)
  open(ranger, stored)
}

// By the report's number.
pub fn memberships(db: State, ranger: Staff) -> Map<Int, Trail> {
  var trails = Map<Int, Trail>()
  for row in db.memberships.all() {
    stored = row.value()
    Membership { species, trail_number } = open(ranger, stored)
    trails[row.key()] = Trail { species, number: trail_number }
  }

  trails
}

// The numbers of the reports in each separation, by its id.
pub fn separations(db: State, ranger: Staff) -> Map<Text, List<Int>> {
  var found = Map<Text, List<Int>>()
  for row in db.separations.all() {
    stored = row.value()
    found[row.key()] = open(ranger, stored).numbers
  }

  found
}
