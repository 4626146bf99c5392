// From tracks to animals. The estimated count is the number of these.
import ./answers { Species }
import ./track { Track, Trail }

// A trail with all of its tracks, or a single track that's in no trail.
pub data Animal { trail: Trail?, tracks: List<Track> } where tracks.size > 0

// The number of its first report tells it from the other animals.
pub fn Animal.id(self) -> Int { @tracks[0].number }
pub fn Animal.species(self) -> Species { @tracks[0].answers.species }
pub fn Animal.numbers(self) -> List<Int> { @tracks.map(track => track.number) }

pub fn from_tracks(tracks: [Track]) -> List<Animal> {
  var found = List<Animal>()
  for track in tracks {
    match track.standing {
      :alone => found.push(Animal { trail: none, tracks: [track] })
      :in_trail(trail) => {
        if found.find_where(animal => animal.trail == trail) is some(position) {
          found[position].tracks.push(track)
        } else {
          found.push(Animal { trail, tracks: [track] })
        }
      }
      :unnamed | :set_aside | :withdrawn => {}
    }
  }

  found
}

// Why these can't be joined, or none if they can. Ages and headings are left to the ranger.
pub fn why_not_one(parts: [Animal]) -> Text? {
  if parts.size < 2 { return "Choose at least two to join." }
  if parts.any(animal => animal.species() != parts[0].species()) {
    return "A trail is of one species. If a report has the wrong one, correct it first."
  }

  winter = parts[0].tracks[0].winter()
  if parts.any(animal => animal.tracks[0].winter() != winter) {
    return "A trail belongs to one winter."
  }

  none
}
