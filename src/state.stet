// What the server saves, and the rules that it follows. Rows are held in memory, and each change is
// synced to a log on disk before the reply is sent.
import server/members
import server/private_rows { Private }
import server/saved_state
import server/store
import ../share/answers { Answers, Species }
import ../share/snow_clock { Snowfall }
import ./roles { Role }

// A form shows the message that follows each `where`.
pub type UserName = Text
  where not it.is_blank() and it.char_count() <= 100, "Enter a name of up to 100 characters."

// What a walker sent. The owner of its row is that walker.
pub data Report { answers: Answers, seen_at: Moment, sent_at: Moment, draft_id: Int = 0 }

pub data ReportIndexes { reporter: store.Index<Text> }

pub ReportIndexes is store.Indexes<Int, Private<Report>> {
  fn add_keys(edit self, _number: Int, report: Private<Report>) { @reporter.add(report.owner) }
}

pub type Note = Text where it.char_count() <= 1_000, "Keep the note to 1,000 characters."

// The survey goes by these answers, in place of the walker's.
pub data Correction { answers: Answers, is_set_aside: Bool, note: Note }

// Says that a report is in a trail.
pub data Membership { species: Species, trail_number: Int }

// The ranger has said that these reports aren't all one animal, so they aren't offered as one.
pub data Separation { numbers: List<Int> }

pub type State {
  // By user id. Show these to others, and not email addresses.
  pub names: store.Table<Text, UserName> = store.Table(),

  // By number, counting from 1.
  pub reports: store.Table<Int, Private<Report>, store.InMemory, ReportIndexes> = store.Table(),

  // When a report was taken back, by its number.
  pub withdrawals: store.Table<Int, Moment> = store.Table(),

  // By when they began.
  pub snowfalls: store.Table<Moment, Snowfall> = store.Table(),

  // By the report's number.
  pub corrections: store.Table<Int, Private<Correction>> = store.Table(),

  // By the report's number too, so a report can't be in two trails.
  pub memberships: store.Table<Int, Private<Membership>> = store.Table(),

  // By an id of their own.
  pub separations: store.Table<Text, Private<Separation>> = store.Table(),
}

pub State is store.Tables

pub const database = saved_state.Database<State>.new()

// Users sign in with an email address that they've shown is theirs. Their session is in a cookie.
pub const store_options: saved_state.Options = saved_state.Options {
  members: members.Options {
    token_transport: :cookie,
    names: :confirmed_emails,
    // So that an admin who leaves can be removed by another. Any admin can then demote or disable
    // the rest, so say that in your README.
    top_role: Role.admin.rank(),
  },
}

pub State is saved_state.Stored {
  keeps_members = true
  keeps_jobs = true
  staff_role = Role.ranger.rank()  // The lowest rank for an export that takes `Staff`.

  // This runs after every change, whichever mutation, job or sign-up made it. If a rule is broken,
  // nothing is saved.
  fn rules(before: State, after: State, edit tx: saved_state.Tx) {
    State { names, reports, withdrawals, snowfalls, corrections, memberships, separations } = after
    is_ranger = tx.role >= Role.ranger.rank()

    only_own_name = names.all_changes(before.names, (member_id, _, _) => member_id == tx.user_id)
    tx.guard_rule("only a ranger can set someone else's name", only_own_name or is_ranger)

    is_reporter = reports.all_new_values(before.reports, row => row.owner, id => id == tx.user_id)
    kept_reporters = tx.keeps_rule("nobody can report in someone else's name", is_reporter)
    proved require kept_reporters

    are_intact = reports.all_old_rows(before.reports, _ => false)
    kept_answers = tx.keeps_rule("a report stays just as it was sent", are_intact)
    proved require kept_answers

    are_own_withdrawals = withdrawals.all_changes(before.withdrawals, (number, _, _) => {
      reports.get(number) is some(report) and report.owner == tx.user_id
    })

    kept_withdrawals =
      tx.keeps_rule("only its reporter can take a report back", are_own_withdrawals)
    proved require kept_withdrawals

    is_survey_untouched = snowfalls.all_changes(before.snowfalls, (_, _, _) => false)
      and corrections.all_changes(before.corrections, (_, _, _) => false)
      and memberships.all_changes(before.memberships, (_, _, _) => false)
      and separations.all_changes(before.separations, (_, _, _) => false)
    kept_survey =
      tx.keeps_rule("only a ranger can work on the survey", is_ranger or is_survey_untouched)
    proved require kept_survey
  }

  fn invariants(before: State, after: State, edit checks: saved_state.Checks) {
    State { corrections, memberships, .. } = after
    all_fit = memberships.all_changes(
      before.memberships,
      (number, _, _) => after.fits_its_trail(number),
    )
      and corrections.all_changes(
        before.corrections,
        (number, _, _) => after.fits_its_trail(number),
      )
    checks.guard_rule("a trail's reports are of its species, and aren't set aside", all_fit)
  }
}

pub fn State.fits_its_trail(self, number: Int) -> Bool {
  membership = @memberships.get(number) else return true
  report = @reports.get(number) else return false
  species = inside(membership).species
  correction = @corrections.get(number) else return inside(report).answers.species == species
  inside(correction).answers.species == species and not inside(correction).is_set_aside
}

fn inside<T>(stored: Private<T>) -> read T {
  from stored

  stored.read(private_rows.read_as(stored.owner)) else panic("a row's owner can read it")
}
