import ./animals
import ./snow_clock { Spell }
import ./valley { Marker }

pub fn track(marker: Marker, heading: Heading, species: Species = :lynx) -> Track {
  Track {
    number: 0,
    reporter: "ann",
    answers: Answers { marker, species, heading, prints: :clean },
    is_corrected: false,
    seen_at: Moment.epoch(),
    age: Spell { since: Moment.epoch(), until: none },
    standing: :alone,
  }
}

// Numbers the tracks from 1, and returns the numbers in each suggestion.
fn offered(take tracks: List<Track>) -> List<List<Int>> {
  for i in 0..tracks.size { tracks[i].number = i + 1 }
  suggest(animals.from_tracks(tracks)).map(group => group.map(animal => animal.id()).sorted())
}

test "at one marker, headings may be a step apart, or unknown" {
  north = track(:old_mill, :north)
  expect Heading.all.filter(heading => agree(north, track(:old_mill, heading)))
    == [:north, :northeast, :northwest, :unknown]
}

test "another marker has to lie along the way, and within the animal's reach" {
  expect markers_that_agree(:east, :lynx) == [:trailhead, :old_mill, :stone_bridge, :loggers_hut]
  expect markers_that_agree(:east, :fox) == [:trailhead, :old_mill]
  expect markers_that_agree(:east, :hare) == [:trailhead]
  expect markers_that_agree(:east, :wolf).has(:frozen_tarn)
  expect markers_that_agree(:north, :wolf) == [:windy_gap, :raven_crag, :trailhead, :birch_stand]
  expect markers_that_agree(:unknown, :wolf) == [:trailhead]
  expect not agree(track(:trailhead, :east), track(:old_mill, :unknown))
}

// Where a track would agree with one just like it at the trailhead.
fn markers_that_agree(heading: Heading, species: Species) -> List<Marker> {
  Marker.all.filter(
    marker => agree(track(:trailhead, heading, species), track(marker, heading, species))
  )
}

test "it makes no difference which report came first" (
  a: Marker,
  b: Marker,
  one: Heading,
  other: Heading,
) {
  expect agree(track(a, one), track(b, other)) == agree(track(b, other), track(a, one))
}

test "another species, another age or no age is never offered" {
  lynx = track(:old_mill, :east)
  older = Track { ..lynx, age: Spell { since: none, until: Moment.epoch() } }
  undated = Track { ..lynx, age: none }
  expect offered([lynx, track(:old_mill, :east, species: :fox), older, undated, undated, lynx])
    == [[1, 6]]
  expect offered([]).is_empty()
}

test "a late report in the middle links two that were too far apart" {
  ends: List<Track> = [track(:trailhead, :east), track(:frozen_tarn, :east)]
  expect offered(ends).is_empty()
  expect offered(ends + [track(:stone_bridge, :east)]) == [[1, 2, 3]]
}

test "an unsure walker doesn't link two animals that went opposite ways" {
  (east, west) = (track(:old_mill, :east), track(:old_mill, :west))
  expect offered([east, track(:old_mill, :unknown), west, west]) == [[1, 2], [3, 4]]
}

test "a third report doesn't bring together two that were kept apart" {
  lynx = track(:old_mill, :east)
  kept_apart = Track { ..lynx, separations: ["a"] }
  expect offered([kept_apart, kept_apart, lynx]) == [[1, 3]]
}

test "no report is offered twice, and no two that agree are both left out" (
  sightings: List<(Marker, Heading)>,
) {
  tracks = sightings.map(((marker, heading)) => track(marker, heading))
  numbers = offered(tracks).flat_map(group => group)
  expect Set.of(numbers).size == numbers.size
  for i, a in tracks {
    for j, b in tracks[..i] {
      if agree(a, b) { expect numbers.has(i + 1) or numbers.has(j + 1) }
    }
  }
}

test "tracks that head opposite ways are doubted" {
  expect doubt_about([track(:old_mill, :east), track(:old_mill, :north)]) is none
  expect doubt_about([track(:old_mill, :east), track(:old_mill, :northwest)]) is not none
}

test "a trail runs the way that its tracks point" {
  westward = [track(:old_mill, :west), track(:frozen_tarn, :west), track(:trailhead, :unknown)]
  expect in_travel_order(westward).map(it => it.answers.marker)
    == [:frozen_tarn, :old_mill, :trailhead]
}
