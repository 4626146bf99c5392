// A walker's own reports. Nothing here reads anyone else's, or any of the ranger's work, so no
// answer or refusal can give those away.
import calls
import server/backend { Tx, User }
import server/private_rows { Private }
import ../share/answers { Answers, MinutesAgo }
import ./access
import ./state { Report, State }

// `position` is its place among this walker's reports. Its number in the survey would tell them how
// many other people had reported meanwhile.
pub data OwnReport { key position: Int, answers: Answers, seen_at: Moment, is_withdrawn: Bool }

// Anyone can join, so this keeps one account from burying the ranger in reports.
const most_in_a_day = 60

// The newest comes first.
export query mine(user: User, db: State) -> List<OwnReport> {
  var listed = List<OwnReport>()
  for position, (number, report) in access.own_reports(db, user) {
    listed.push(OwnReport {
      position,
      answers: report.answers,
      seen_at: report.seen_at,
      is_withdrawn: db.withdrawals.has(number),
    })
  }

  listed.reversed()
}

// This takes how long ago the track was seen, and not when, since a phone's clock may be wrong.
export mutation send(
  user: User,
  edit db: State,
  edit tx: Tx,
  answers: Answers,
  minutes_ago: MinutesAgo,
  draft_id: Int = 0,
) {
  report = Report { answers, seen_at: tx.now - 1m * minutes_ago, sent_at: tx.now, draft_id }
  earlier = access.own_reports(db, user)
  if earlier.any(((number, other)) => is_repeat(report, other) and not db.withdrawals.has(number)) {
    return
  }

  if earlier.count(((_, other)) => other.sent_at > tx.now - 24h) >= most_in_a_day {
    fail calls.invalid(
      "You've sent {most_in_a_day} reports in a day. Please send this one tomorrow."
    )
  }

  db.reports.insert(db.reports.size() + 1, Private(tx.user_id, report))
}

// Someone who never heard that their report arrived will send it again. `draft_id` tells that from
// a second track that runs beside the first, as a pack's do.
fn is_repeat(report: Report, other: Report) -> Bool {
  report.draft_id == other.draft_id
    and report.answers == other.answers
    and other.seen_at - 2m <= report.seen_at <= other.seen_at + 2m
}

// A report never changes, so there's nothing that the walker's screen could have missed.
export mutation withdraw(_user: User, edit db: State, edit tx: Tx, position: Int) {
  number = access.own_report_number(db, tx.user_id, position)
  if not db.withdrawals.has(number) { db.withdrawals.insert(number, tx.now) }
}

// Nothing calls this. It proves that a walker's list is the same whatever the ranger has done.
pub fn hides_the_survey(user: User, edit db: State, take other: State) -> Bool fails nothing {
  claim result

  before = mine(user, db) catch _ { return false }
  db.snowfalls = other.snowfalls
  db.corrections = other.corrections
  db.memberships = other.memberships
  db.separations = other.separations
  after = mine(user, db) catch _ { return false }
  after == before
}
