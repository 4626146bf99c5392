// The ranger's map, with a line for each trail and a dashed one for each suggestion.
import extra/zoomable { Zoomable }
import ../../share/animals { Animal }
import ../../share/track { Track }
import ../../share/valley { Marker, map_height, map_width, meters_per_unit }
import ./footprints { FootprintShape }
import ./map_layout { Pin }
import ./valley_map { Landscape, NorthArrow }

// The reports on the card that has the pointer or the focus. The rest of the map fades.
var spotlit = Set<Int>()

pub fn spotlight(tracks: [Track]) { @spotlit = Set.of(tracks.map(track => track.number)) }

pub view SurveyMap(animals: [Animal], offers: [List<Animal>]) {
  live pins = map_layout.pins(animals)
  live line_count = offers.size + animals.count(animal => animal.trail is not none)

  task start_with_nothing_lit { spotlight([]) }

  <figure class="survey-map" class.busy={@line_count > 12}>
    <Zoomable label="Map of Rime Valley" most={4.0}>
      <svg
        viewBox="0 0 {map_width} {map_height}"
        role="img"
        aria-label="The animals that are listed"
      >
        <Landscape/>
        <NorthArrow/>
        <ScaleBar/>
        for parts in offers key parts[0].id() {
          <Route pins={@pins} tracks={parts.flat_map(part => part.tracks)} is_offer={true}/>
        }
        for animal in animals if animal.trail is not none key animal.id() {
          <Route pins={@pins} tracks={animal.tracks} is_offer={false}/>
        }
        for marker in Marker.all {
          <Post
            marker={marker}
            more={@pins.count(pin => pin.is_crowded_out and pin.answers.marker == marker)}
          />
        }
        for pin in @pins
            if not pin.is_crowded_out or @spotlit.has(pin.numbers[0])
            key pin.numbers[0] {
          <PinShape pin={pin}/>
        }
      </svg>
    </Zoomable>
    // The map stays in view down a long list, so it repeats the count.
    <figcaption>
      <b>{animals.size.with_noun("animal", "animals")}</b>
      " · Solid lines are trails, and dashed ones are suggestions."
    </figcaption>
  </figure>
}

view Route(pins: [Pin], tracks: [Track], is_offer: Bool) {
  live points = map_layout.route(pins, tracks)

  first = tracks.first() else return

  <polyline
    class="route species-{first.answers.species.name}"
    class.offer={is_offer}
    class.lit={tracks.all(track => @spotlit.has(track.number))}
    points={@points}
  />
}

// `more` is how many pins there was no room for.
view Post(marker: Marker, more: Int) {
  <g class="post" transform="translate({marker.x} {marker.y})">
    <rect x="-12" y="-12" width="24" height="24" rx="6"/>
    <text class="post-number" y="5">"{marker.number}"</text>
    <text class="place" y="31">{marker.title}</text>
    if more > 0 { <text class="place more" y="49">"+{more} more"</text> }
  </g>
}

view PinShape(pin: Pin) {
  <g
    class="pin species-{pin.answers.species.name}"
    class.lit={@spotlit.has(pin.numbers[0])}
    transform="translate({pin.x} {pin.y})"
  >
    if pin.answers.heading.degrees is some(degrees) {
      <path class="pointer" transform="rotate({degrees})" d="M0 -29L10 -13H-10Z"/>
    }
    <circle r="16"/>
    <g transform="scale(0.24) translate(-50 -52)">
      <FootprintShape species={pin.answers.species}/>
    </g>
  </g>
}

view ScaleBar() {
  length = 500 / meters_per_unit

  <g transform="translate(278 626)">
    <path class="scale" d="M0 -6V0H{length}V-6"/>
    <text class="place" x={length / 2} y="-7">"500 m"</text>
  </g>
}
