// One winter's survey, which is all that the ranger's main screen shows.
import server/backend { Now, Staff }
import ../share/animals { Animal }
import ../share/matching
import ../share/snow_clock { Snowfall }
import ../share/track { Track }
import ./access
import ./state { State }
import ./tracks

pub data Separation { key id: Text, numbers: List<Int> }

pub data Survey {
  winter: Int,
  winters: List<Int>,
  snowfalls: List<Snowfall>,
  animals: List<Animal>,
  unnamed: List<Track>,

  // Each has the ids of animals that look like one.
  suggestions: List<List<Int>>,
  separations: List<Separation>,
}

// With no winter chosen, it's the present one.
export query of_winter(ranger: Staff, db: State, now: Now, chosen: Int?) -> Survey {
  winter = chosen else snow_clock.winter_of(now)
  all = tracks.list(ranger, db)
  found = all.filter(track => track.winter() == winter)
  counted = animals.from_tracks(found)
  var winters: List<Int> = [snow_clock.winter_of(now)]
  for track in all {
    if not winters.has(track.winter()) { winters.push(track.winter()) }
  }

  Survey {
    winter,
    winters: winters.sorted(),
    snowfalls: snow_clock.in_winter(access.snowfalls(db, ranger), winter),
    animals: counted,
    unnamed: found.filter(track => track.standing is :unnamed),
    suggestions: matching.suggest(counted).map(group => group.map(animal => animal.id())),
    separations: separations_among(counted),
  }
}

// This leaves out a separation whose reports have since been joined, or no longer count.
fn separations_among(counted: [Animal]) -> List<Separation> {
  var numbers = Map<Text, List<Int>>(), animal_ids = Map<Text, Set<Int>>()
  for animal in counted {
    for track in animal.tracks {
      for id in track.separations {
        numbers.get_or_insert(id, []).push(track.number)
        _ = animal_ids.get_or_insert(id, Set()).add(animal.id())
      }
    }
  }

  numbers.retain((id, _) => animal_ids.get(id)?.size != 1)
  numbers.map((id, kept_apart) => Separation { id, numbers: kept_apart })
}
