// From tracks to animals. The estimated count is the number of these.
import ./answers { Species }
import ./track { Track, Trail }

// A trail with all of its tracks, or a single track that's in no trail.
pub data Animal { trail: Trail?, tracks: List<Track> } where tracks.size > 0

// The number of its first report tells it from the other animals.
pub fn Animal.id(self) -> Int { @tracks[0].number }
pub fn Animal.species(self) -> Species { @tracks[0].answers.species }
pub fn Animal.numbers(self) -> List<Int> { @tracks.map(track => track.number) }

pub fn from_tracks(tracks: [Track]) -> List<Animal> {
  claim result.size == head_count(tracks)

  var found = List<Animal>()
  for done, track in tracks {
    invariant found.size == head_count(tracks[..done])
    invariant every known: Trail {
      found.any(animal => animal.trail == known) == has_trail(tracks[..done], known)
    }

    match track.standing {
      :alone => found.push(Animal { trail: none, tracks: [track] })
      :in_trail(trail) => {
        if found.find_where(animal => animal.trail == trail) is some(position) {
          found[position].tracks.push(track)
        } else {
          found.push(Animal { trail, tracks: [track] })
        }
      }
      :unnamed | :set_aside | :withdrawn => {}
    }
  }

  found
}

// Why these can't be joined, or none if they can. Ages and headings are left to the ranger.
pub fn why_not_one(parts: [Animal]) -> Text? {
  if parts.size < 2 { return "Choose at least two to join." }
  if parts.any(animal => animal.species() != parts[0].species()) {
    return "A trail is of one species. If a report has the wrong one, correct it first."
  }

  winter = parts[0].tracks[0].winter()
  if parts.any(animal => animal.tracks[0].winter() != winter) {
    return "A trail belongs to one winter."
  }

  none
}

// ## What's proved about the count

spec fn has_trail(tracks: [Track], trail: Trail) -> Bool {
  tracks.any(track => track.standing == :in_trail(trail))
}

// A track adds an animal if it's alone, or if it's the first of its trail.
spec fn head_count(tracks: [Track]) -> Int {
  last = tracks.last() else return 0
  earlier = tracks[..tracks.size - 1]
  is_new =
    last.standing is :alone or (last.standing is :in_trail(trail) and not has_trail(earlier, trail))
  head_count(earlier) + if is_new { 1 } else { 0 }
}

// Separating a track adds one to the count, so long as its trail has another. Read backward, this
// says that joining a track to a trail takes one off.
pub proof fn separating_restores_the_count(
  joined: [Track],
  separated: [Track],
  position: Int,
  trail: Trail,
) {
  require 0 <= position < joined.size and joined.size == separated.size
  require joined[position].standing == :in_trail(trail) and separated[position].standing is :alone
  require every i in 0..joined.size { i == position or joined[i].standing == separated[i].standing }
  claim head_count(separated)
    == head_count(joined) + if has_trail(separated, trail) { 1 } else { 0 }

  last = joined.size - 1
  if position < last {
    separating_restores_the_count(joined[..last], separated[..last], position, trail)
  } else {
    only_standings_count(joined[..last], separated[..last])
  }
}

// So recording a snowfall, which only changes ages, never changes the winter's count.
pub proof fn only_standings_count(a: [Track], b: [Track]) {
  require a.size == b.size and every i in 0..a.size { a[i].standing == b[i].standing }
  claim head_count(a) == head_count(b)

  if a.size > 0 { only_standings_count(a[..a.size - 1], b[..b.size - 1]) }
}
