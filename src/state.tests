// These tests break each rule in `State.rules` on purpose. The mutations never do, so nothing else
// would notice if a rule were weakened or removed.
import ./reports { lynx_at_mill }

const ranger = Role.ranger.rank()

fn report_by(user_id: Str, answers: Answers = lynx_at_mill) -> Private<Report> {
  Private(user_id, Report { answers, seen_at: Moment.epoch(), sent_at: Moment.epoch() })
}

// Returns whether the rules let `user_id` make this edit, starting from a State in which Ann has
// sent one report.
fn is_allowed(user_id: Str, role: Int = 0, make_edit: fn(edit State)) -> Bool {
  var before = State {}
  before.reports.insert(1, report_by("ann"))
  var after = copy before, tx = saved_state.fake_tx(user_id, Moment.epoch(), role)
  make_edit(edit after)
  saved_state.run_rules(before, after, edit tx)
  tx.broken_rule is none  // It's an Error, whose text() is the rule's message, or else its name.
}

test "only a ranger can set someone else's name" {
  expect is_allowed("ann", current => current.names.put("ann", "Ann"))
  expect not is_allowed("bo", current => current.names.put("ann", "Ann"))
  expect is_allowed("bo", ranger, current => current.names.put("ann", "Ann"))
}

test "nobody can report in someone else's name" {
  expect is_allowed("ann", current => current.reports.put(2, report_by("ann")))
  expect not is_allowed("bo", each(0, ranger), current => current.reports.put(2, report_by("ann")))
}

test "a report stays just as it was sent" {
  (user_id, role) = (each("ann", "bo"), each(0, ranger))
  altered = report_by("ann", answers: Answers { ..lynx_at_mill, species: :fox })
  expect not is_allowed(user_id, role, current => current.reports.put(1, altered))
  expect not is_allowed(user_id, role, current => current.reports.remove(1))
}

test "only its reporter can take a report back" {
  expect is_allowed("ann", current => current.withdrawals.put(1, Moment.epoch()))
  expect not is_allowed("ann", current => current.withdrawals.put(2, Moment.epoch()))
  expect not is_allowed(
    "bo",
    each(0, ranger),
    current => current.withdrawals.put(1, Moment.epoch()),
  )
}

test "only a ranger can record a snowfall" {
  snowfall = Snowfall { began: Moment.epoch() - 2h, stopped: Moment.epoch() }
  expect is_allowed("bo", ranger, current => current.snowfalls.put(snowfall.began, snowfall))
  expect not is_allowed("ann", current => current.snowfalls.put(snowfall.began, snowfall))
}

test "only a ranger can correct a report" {
  correction =
    Private("rangers", Correction { answers: lynx_at_mill, is_set_aside: false, note: "" })
  expect is_allowed("bo", ranger, current => current.corrections.put(1, correction))
  expect not is_allowed("ann", current => current.corrections.put(1, correction))
}

fn put_in_trail(edit current: State, number: Int, species: Species) {
  current.memberships.put(number, Private("rangers", Membership { species, trail_number: 1 }))
}

test "only a ranger can put a report in a trail" {
  expect is_allowed("bo", ranger, current => put_in_trail(edit current, 1, :lynx))
  expect not is_allowed("ann", current => put_in_trail(edit current, 1, :lynx))
}

test "a trail's reports are of its species, and aren't set aside" {
  expect not is_allowed("bo", ranger, current => put_in_trail(edit current, 1, :fox))
  expect not is_allowed("bo", ranger, current => put_in_trail(edit current, 2, :lynx))

  (species, is_set_aside) = each((Species.fox, false), (Species.lynx, true))
  correction = Correction { answers: Answers { ..lynx_at_mill, species }, is_set_aside, note: "" }
  expect not is_allowed("bo", ranger, current => {
    put_in_trail(edit current, 1, :lynx)
    current.corrections.put(1, Private("rangers", correction))
  })
}

test "only a ranger can keep reports apart" {
  separation = Private("rangers", Separation { numbers: [1, 2] })
  expect is_allowed("bo", ranger, current => current.separations.put("a", separation))
  expect not is_allowed("ann", current => current.separations.put("a", separation))
}
