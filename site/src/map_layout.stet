// Where each animal goes on the ranger's map. It gets one pin at each marker where it was reported,
// so joining five reports of one track turns five pins into one.
import ../../share/animals { Animal }
import ../../share/answers { Answers }
import ../../share/matching
import ../../share/track { Track }
import ../../share/valley { Marker }

// The places for pins around a marker. They leave room for its name below.
const slots = [(0, -38), (-37, -12), (37, -12), (-39, -54), (39, -54), (0, -78)]

// `numbers` are the reports that it stands for. A pin that `is_crowded_out` found no slot, and lies
// on the marker itself.
pub data Pin { numbers: List<Int>, answers: Answers, x: Int, y: Int, is_crowded_out: Bool }

// The first animals get the slots.
pub fn pins(animals: [Animal]) -> List<Pin> {
  var placed = List<Pin>()
  for marker in Marker.all {
    var taken = 0
    for animal in animals {
      here = animal.tracks.filter(track => track.answers.marker == marker)
      clearest = here.min_by(track => track.answers.heading is :unknown) else continue
      (across, down) = slots.get(taken) else (0, 0)
      placed.push(Pin {
        numbers: here.map(track => track.number),
        answers: clearest.answers,
        x: marker.x + across,
        y: marker.y + down,
        is_crowded_out: taken >= slots.size,
      })

      taken += 1
    }
  }

  placed
}

// The points of a line through these tracks' pins, in the order of travel.
pub fn route(placed: [Pin], tracks: [Track]) -> Text {
  var points = List<Text>()
  for track in matching.in_travel_order(tracks) {
    pin = placed.first_where(it => it.numbers.has(track.number)) else continue
    point = "{pin.x},{pin.y}"
    if not points.has(point) { points.push(point) }
  }

  points.join(" ")
}
