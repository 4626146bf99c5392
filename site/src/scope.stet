// The part of the survey that the ranger is looking at.
import ../../share/animals { Animal }
import ../../share/answers { Species }
import ../../share/snow_clock { Spell }
import ../../share/track { Track }

pub data Scope { species: Species?, spell: Spell? }

pub fn Scope.has_track(self, track: Track) -> Bool {
  (@species is none or @species == track.answers.species)
    and (@spell is none or @spell == track.age)
}

// A trail that was joined across a snowfall shows in each of its spells.
pub fn Scope.has(self, animal: Animal) -> Bool { animal.tracks.any(track => @has_track(track)) }

pub fn Scope.animal_count(self, animals: [Animal]) -> Int { animals.count(animal => @has(animal)) }

pub fn Scope.report_count(self, animals: [Animal]) -> Int {
  animals.sum(animal => animal.tracks.count(track => @has_track(track)))
}
