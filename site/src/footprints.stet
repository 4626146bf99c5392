// The drawn footprints. Each fills a square of 100 units, and points to its top.
import ../../share/answers { Species }

// The words beside a drawing always name it, so screen readers skip it.
pub view Footprint(species: Species) {
  <svg class="footprint species-{species.name}" viewBox="0 0 100 100" aria-hidden="true">
    <FootprintShape species={species}/>
  </svg>
}

pub view FootprintShape(species: Species) {
  <g fill="currentColor">
    match species {
      :lynx => <Lynx/>
      :wolf => <Mirrored><HalfWolf/></Mirrored>
      :fox => <Mirrored><HalfFox/></Mirrored>
      :wolverine => <Mirrored><HalfWolverine/></Mirrored>
      :hare => <Hare/>
      :moose => <Mirrored><HalfMoose/></Mirrored>
      :unknown => <QuestionMark/>
    }
  </g>
}

view Mirrored(children: view()) {
  <g>children()</g>
  <g transform="translate(100 0) scale(-1 1)">children()</g>
}

// A cat's print is lopsided, with one toe ahead of the others.
view Lynx() {
  <ellipse cx="17" cy="48" rx="8" ry="11.5" transform="rotate(-26 17 48)"/>
  <ellipse cx="37" cy="25" rx="9" ry="13" transform="rotate(-9 37 25)"/>
  <ellipse cx="62" cy="28" rx="9" ry="12.5" transform="rotate(10 62 28)"/>
  <ellipse cx="82" cy="52" rx="7.5" ry="11" transform="rotate(28 82 52)"/>
  <path d="M41 50Q49 53 57 50C64 53 65 62 71 69C78 79 71 90 61 86Q49 93 38 86C27 90 20 79 27 69C33 62 34 53 41 50Z"/>
}

view HalfWolf() {
  <path d="M39 1Q44 8 41 12H37Q35 8 39 1ZM15 27Q22 32 21 37L17 38Q13 35 15 27Z"/>
  <ellipse cx="39" cy="30" rx="9" ry="15"/>
  <path d="M21 41C29 41 36 55 34 62C31 69 21 69 17 62C13 55 14 42 21 41Z"/>
  <path d="M50.5 59C41 59 39 70 31 78C22 88 28 99 38 96Q45 93 50.5 93Z"/>
}

view HalfFox() {
  <path d="M44 12Q47 17 45.5 21H42.5Q41 17 44 12ZM31 37Q35 40 35 44L32 45Q30 42 31 37Z"/>
  <ellipse cx="43.5" cy="33" rx="5" ry="9.5"/>
  <ellipse cx="35.5" cy="56" rx="5" ry="9" transform="rotate(-10 35.5 56)"/>
  <path d="M50.5 68C45 68 37 76 37 80C38 85 45 80 50.5 79Z"/>
}

view HalfWolverine() {
  <path d="M50 3Q54 10 52 15H48Q46 10 50 3ZM25 10Q31 15 31 20L27 22Q23 18 25 10ZM5 33Q12 35 13 40L10 43Q5 40 5 33Z"/>
  <ellipse cx="50" cy="28" rx="7" ry="10"/>
  <ellipse cx="32" cy="34" rx="7" ry="10" transform="rotate(-16 32 34)"/>
  <ellipse cx="18" cy="53" rx="6.5" ry="9.5" transform="rotate(-32 18 53)"/>
  <path d="M50.5 48C40 48 28 58 27 69C28 79 38 75 42 71Q46 68 50.5 68Z"/>
  <ellipse cx="50" cy="87" rx="9" ry="7"/>
}

// A hare lands with its hind feet ahead of its front ones.
view Hare() {
  <Mirrored>
    <path d="M27 4C38 2 42 14 41 26C40 38 41 50 35 51C28 51 26 40 22 30C18 20 17 6 27 4Z"/>
  </Mirrored>
  <ellipse cx="53" cy="64" rx="6.5" ry="9"/>
  <ellipse cx="47" cy="87" rx="6.5" ry="9"/>
}

view HalfMoose() {
  <path d="M42 3C47 14 45 30 46 44C47 58 49 73 36 74C23 74 19 60 21 46C23 28 31 12 42 3Z"/>
  <ellipse cx="28" cy="88" rx="5" ry="8" transform="rotate(-18 28 88)"/>
}

view QuestionMark() {
  <g fill="none" stroke="currentColor" stroke-linecap="round">
    <circle cx="50" cy="50" r="42" stroke-width="4" stroke-dasharray="1 11"/>
    <path d="M37 40C37 24 63 24 63 39C63 49 50 48 50 59" stroke-width="7"/>
  </g>
  <circle cx="50" cy="73" r="4.5"/>
}

// A line of prints that wanders across the page.
pub view WanderingTrack(species: Species) {
  <svg class="wandering-track" viewBox="0 0 900 220" aria-hidden="true">
    for step in 0..7 {
      <g
        transform="translate({130 + step * 122} {78 + step % 2 * 55 - step * 12}) rotate(84)"
        opacity="{22 + step * 13}%"
      >
        <FootprintShape species={species}/>
      </g>
    }
  </svg>
}
