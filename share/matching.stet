// The rule for offering reports as one animal's trail.
import ./animals { Animal }
import ./answers { Answers, Heading, Species }
import ./track { Track }
import ./valley { meters_per_unit }

// How far apart two neighboring reports of one animal may be. The markers are about 1 km apart.
table reach_in_meters(species: Species) -> Int {
  :wolf or :wolverine => 3_000
  :lynx               => 2_200
  :fox or :moose      => 1_200
  :hare or :unknown   => 0
}

// The angle between two headings. One that the walker couldn't tell contradicts nothing.
fn turn(from: Heading, to: Heading) -> Int {
  (some(start), some(end)) = (from.degrees, to.degrees) else return 0
  min((start - end).abs(), 360 - (start - end).abs())
}

// Whether `to` is within reach, and no more than 45° off the way that `from` was heading.
fn leads_to(from: Answers, to: Answers) -> Bool {
  (across, down) = (to.marker.x - from.marker.x, to.marker.y - from.marker.y)
  ahead = across * from.heading.step_x + down * from.heading.step_y
  aside = across * from.heading.step_y - down * from.heading.step_x
  reach = reach_in_meters(from.species) / meters_per_unit
  ahead > 0 and aside.abs() <= ahead and across * across + down * down <= reach * reach
}

// Whether two reports look like one track, seen twice.
pub fn agree(a: Track, b: Track) -> Bool {
  claim if result {
    a.answers.species == b.answers.species and a.age == b.age and a.age is not none
  }

  claim if result
      and a.answers.heading.degrees is some(one)
      and b.answers.heading.degrees is some(other) {
    (one - other).abs() <= 45 or (one - other).abs() == 315
  }

  (first, second) = (a.answers, b.answers)
  if first.species != second.species or a.age is none or a.age != b.age { return false }
  if turn(first.heading, second.heading) > 45 { return false }
  if first.marker == second.marker { return true }
  if first.heading is :unknown or second.heading is :unknown { return false }
  leads_to(first, second) or leads_to(second, first)
}

// Whether two reports mustn't be offered together, even if others link them.
fn clash(a: Track, b: Track) -> Bool {
  if a.separations.any(id => b.separations.has(id)) { return true }
  a.age == b.age and turn(a.answers.heading, b.answers.heading) > 90
}

fn are_linked(a: Animal, b: Animal) -> Bool {
  a.tracks.any(one => b.tracks.any(other => agree(one, other)))
}

fn are_at_odds(a: Animal, b: Animal) -> Bool {
  a.tracks.any(one => b.tracks.any(other => clash(one, other)))
}

fn fits(group: [Animal], animal: Animal) -> Bool {
  group.any(member => are_linked(member, animal))
    and not group.any(member => are_at_odds(member, animal))
}

// Each part after the first agrees with an earlier one, and no two are at odds.
spec fn hangs_together(group: [Animal]) -> Bool {
  every later in 1..group.size {
    (any earlier in 0..later { are_linked(group[earlier], group[later]) })
      and every earlier in 0..later { not are_at_odds(group[earlier], group[later]) }
  }
}

// Each group could be joined into one animal. It grows from its oldest report until nothing else
// fits.
pub fn suggest(animals: [Animal]) -> List<List<Animal>> {
  claim every group in result { group.size >= 2 and hangs_together(group) }

  var waiting = animals.reversed(), groups = List<List<Animal>>()
  while waiting.pop() is some(oldest) {
    var group: List<Animal> = [oldest]
    while waiting.find_last_where(animal => fits(group, animal)) is some(position) {
      group.push(waiting.remove(position))
    }

    if group.size >= 2 { groups.push(group) }
  }

  groups
}

// What speaks against tracks that the ranger joins by hand.
pub fn doubt_about(tracks: [Track]) -> Text? {
  if tracks.any(track => track.age != tracks[0].age) {
    return "These prints aren't all the same age."
  }

  if tracks.any(a => tracks.any(b => turn(a.answers.heading, b.answers.heading) > 90)) {
    return "Some of these tracks head opposite ways."
  }

  none
}

// Puts tracks in the order that the animal would have passed them, going by their average heading.
pub fn in_travel_order(tracks: [Track]) -> List<Track> {
  across = tracks.sum(track => track.answers.heading.step_x)
  down = tracks.sum(track => track.answers.heading.step_y)
  tracks.sorted_by(track => {
    marker = track.answers.marker
    (marker.x * across + marker.y * down, marker.number, track.number)
  })
}
