fn hour(count: Int) -> Moment { Moment.epoch() + 1h * count }

// It snowed from 10 to 12, and from 30 to 35.
fn two_snowfalls() -> List<Snowfall> {
  [Snowfall { began: hour(10), stopped: hour(12) }, Snowfall { began: hour(30), stopped: hour(35) }]
}

fn age(prints: Prints, seen: Int) -> Spell? {
  found = age_of(two_snowfalls(), prints, hour(seen))
  expect found == age_of(two_snowfalls().reversed(), prints, hour(seen))
  found
}

test "clean prints are newer than the last snow" {
  expect age(:clean, each(5, 11)) == Spell { since: none, until: hour(12) }
  expect age(:clean, each(12, 20, 34)) == Spell { since: hour(12), until: hour(35) }
  expect age(:clean, each(35, 9_000)) == Spell { since: hour(35), until: none }
}

test "snowed-in prints are as old as the clean ones that were seen before that snow" {
  expect age(:snowed_in, each(10, 12, 29)) == age(:clean, 5)
  expect age(:snowed_in, each(30, 33, 35, 9_000)) == age(:clean, 20)
}

test "snowed-in prints have no age until a snowfall explains them" {
  expect age(:snowed_in, 9) is none
  expect age_of([], :snowed_in, hour(9)) is none
  expect age_of([], :clean, hour(9)) == Spell { since: none, until: none }
}

test "a winter carries on through the new year" {
  for (day, winter) in [("2026-06-30", 2025), ("2026-07-01", 2026), ("2027-01-01", 2026)] {
    expect winter_of((time.Date.parse(day) else panic("that's a date")).start_of_day()) == winter
  }
}
