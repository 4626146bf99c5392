// The controls for a report's four questions. Each answer is one press of a big button, since
// gloves can't type, drag or pinch.
import icons { Icon }
import ../../share/answers { Heading, Prints, Species }
import ../../share/valley { Marker, map_height, map_width }
import ./footprints { Footprint, FootprintShape }
import ./valley_map { Landscape, NorthArrow }

pub view MarkerPicker(chosen: Marker?, on.pick: Marker) {
  <div class="marker-map">
    <svg viewBox="0 0 {map_width} {map_height}" aria-hidden="true"><Landscape/><NorthArrow/></svg>
    for marker in Marker.all {
      // The list below has the same choices, so the Tab key skips these.
      <button
        tabindex="-1"
        aria-label="{marker.label()} on the map"
        aria-pressed={chosen == marker}
        style.left="{marker.x * 100 / map_width}%"
        style.top="{marker.y * 100 / map_height}%"
        on.click={on.pick(marker)}
      >
        "{marker.number}"
      </button>
    }
  </div>
  <div class="choices markers">
    for marker in Marker.all {
      <button
        aria-label={marker.label()}
        aria-pressed={chosen == marker}
        on.click={on.pick(marker)}
      >
        <b>"{marker.number}"</b>{marker.title}
      </button>
    }
  </div>
}

pub view SpeciesPicker(chosen: Species?, on.pick: Species) {
  <div class="choices pictures species">
    for species in Species.all {
      <PictureButton
        id="hint-{species.name}"
        label={species.label}
        hint={species.hint}
        is_chosen={chosen == species}
        on.pick={on.pick(species)}
      >
        <Footprint species={species}/>
      </PictureButton>
    }
  </div>
}

const compass_grid: [Heading; 9] = [
  :northwest, :north, :northeast, :west, :unknown, :east, :southwest, :south, :southeast,
]

// The arrows lie over the land around the marker, for someone who has no compass.
pub view HeadingPicker(marker: Marker, chosen: Heading?, on.pick: Heading) {
  side = 260
  (left, top) = (
    (marker.x - side / 2).clamp(0, map_width - side),
    (marker.y - side / 2).clamp(0, map_height - side),
  )

  <div class="choices compass">
    <svg class="ground" viewBox="{left} {top} {side} {side}" aria-hidden="true"><Landscape/></svg>
    for heading in compass_grid {
      <button aria-pressed={chosen == heading} on.click={on.pick(heading)}>
        if heading.degrees is some(degrees) {
          <span class="arrow" style.rotate="{degrees}deg"><Icon name={icons.arrow_up}/></span>
        }
        {heading.label}
      </button>
    }
  </div>
}

table prints_hint(prints: Prints) -> Str {
  :clean     => "No, the edges are sharp"
  :snowed_in => "Yes, there's new snow in them"
}

const flakes = [
  (14, 14), (52, 9), (86, 20), (30, 42), (68, 47), (10, 72), (48, 72), (88, 80), (28, 92),
]

pub view PrintsPicker(species: Species, chosen: Prints?, on.pick: Prints) {
  <div class="choices pictures">
    for prints in Prints.all {
      <PictureButton
        id="hint-{prints.name}"
        label={prints.label}
        hint={prints_hint(prints)}
        is_chosen={chosen == prints}
        on.pick={on.pick(prints)}
      >
        <svg class="snow-patch" viewBox="0 0 100 100" aria-hidden="true">
          <g class={prints.name} transform="translate(14 14) scale(0.72)">
            <FootprintShape species={if species is :unknown { :lynx } else { species }}/>
          </g>
          if prints is :snowed_in {
            for (x, y) in flakes key x { <circle cx={x} cy={y} r="2.6" fill="white"/> }
          }
        </svg>
      </PictureButton>
    }
  </div>
}

view PictureButton(
  id: HtmlName,
  label: Str,
  hint: Str,
  is_chosen: Bool,
  on.pick,
  children: view(),
) {
  <button aria-label={label} aria-describedby={id} aria-pressed={is_chosen} on.click={on.pick()}>
    children()
    <b>{label}</b>
    <small id={id}>{hint}</small>
  </button>
}
