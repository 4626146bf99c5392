// Joining reports into trails, and separating them again.
import calls { Seen }
import server/backend { Staff, Tx }
import ../share/animals { Animal }
import ../share/track { Trail }
import ./access
import ./state { Separation, State }
import ./tracks

const changed_message = "Those reports have changed since you saw them. Take another look."

// Makes one animal of several. If any of them are trails, the oldest keeps its number.
export mutation join(ranger: Staff, edit db: State, seen: Seen<List<Animal>>) -> Trail {
  parts = joinable_as_seen(db, ranger, seen)
  trail = parts.filter_map(animal => animal.trail).min_by(it => it.number)
    else Trail { species: parts[0].species(), number: unused_number(db, ranger) }

  for number in parts.flat_map(animal => animal.numbers()) {
    db.memberships.put(number, access.membership_of(trail))
  }

  trail
}

// Takes one report out of a trail, so that it counts as an animal of its own again.
export mutation separate(
  ranger: Staff,
  edit db: State,
  edit tx: Tx,
  seen: Seen<Animal>,
  number: Int,
) {
  animal = trail_as_seen(db, ranger, seen)
  if not animal.numbers().has(number) { fail calls.invalid("That report isn't in this trail.") }
  db.memberships.remove(number)
  stop_offering(edit db, edit tx, animal.numbers())
}

export mutation break_up(ranger: Staff, edit db: State, edit tx: Tx, seen: Seen<Animal>) {
  numbers = trail_as_seen(db, ranger, seen).numbers()
  for number in numbers { db.memberships.remove(number) }
  stop_offering(edit db, edit tx, numbers)
}

// Turns down a suggestion, which leaves the count as it is.
export mutation keep_apart(ranger: Staff, edit db: State, edit tx: Tx, seen: Seen<List<Animal>>) {
  parts = joinable_as_seen(db, ranger, seen)
  stop_offering(edit db, edit tx, parts.flat_map(animal => animal.numbers()))
}

export mutation offer_again(_ranger: Staff, edit db: State, id: Text) { db.separations.remove(id) }

fn stop_offering(edit db: State, edit tx: Tx, take numbers: List<Int>) {
  db.separations.insert(tx.new_id(), access.for_rangers(Separation { numbers }))
}

// The trail that each report is in, by the report's number. A walker who takes a report back never
// touches the ranger's rows, so that report is left out here, as is a trail that's down to one.
pub fn by_report(db: State, ranger: Staff) -> Map<Int, Trail> {
  var trails = access.memberships(db, ranger), sizes = Map<Trail, Int>()
  trails.retain((number, _) => not db.withdrawals.has(number))
  for _, trail in trails { sizes.get_or_insert(trail, 0) += 1 }
  trails.retain((_, trail) => sizes.get(trail) != 1)
  trails
}

fn unused_number(db: State, ranger: Staff) -> Int {
  (access.memberships(db, ranger).values().map(trail => trail.number).max() else 0) + 1
}

// What was seen comes from the browser, so these only compare it, and return what's saved.
fn joinable_as_seen(db: State, ranger: Staff, seen: Seen<List<Animal>>) -> List<Animal> {
  current = look_up(db, ranger, seen.value.map(animal => animal.id()))
  seen.check_unchanged(current, changed_message)
  if animals.why_not_one(current) is some(reason) { fail calls.invalid(reason) }
  current
}

fn trail_as_seen(db: State, ranger: Staff, seen: Seen<Animal>) -> Animal {
  current = look_up(db, ranger, [seen.value.id()])[0]
  seen.check_unchanged(current, changed_message)
  if current.trail is none { fail calls.invalid("That report isn't in a trail.") }
  current
}

// An id that comes twice is refused.
fn look_up(db: State, ranger: Staff, ids: [Int]) -> List<Animal> {
  var by_id = Map.of(animals.from_tracks(tracks.list(ranger, db)), animal => (animal.id(), animal))
  ids.map(id => by_id.swap_remove(id) else fail calls.invalid(changed_message))
}
