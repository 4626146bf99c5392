// The drawing of Rime Valley, which goes inside an <svg>. North is at the top.
import ../../share/valley { map_height, map_width }

// Each is the left end of a mountain's foot, and its size in percent.
const peaks = [
  (-40, 120, 105), (130, 100, 90), (50, 105, 70), (330, 105, 100), (250, 78, 62), (520, 98, 85),
  (450, 80, 58), (715, 92, 80),
]

// Each is the middle of a stand of spruces.
const woods = [
  (45, 500), (235, 600), (225, 475), (425, 600), (420, 470), (612, 600), (610, 465), (755, 595),
  (760, 430), (50, 605), (200, 255), (400, 240), (35, 265),
]

pub view Landscape() {
  <g aria-hidden="true">
    <rect class="snow" width={map_width} height={map_height}/>
    <path class="slope" d="M0 0H800V200C700 235 610 190 520 222S330 190 230 222S70 235 0 228Z"/>
    <path class="forest" d="M0 460C110 430 190 455 300 440S500 450 590 425S730 400 800 385V640H0Z"/>
    <path
      class="contour"
      d="M0 262C90 275 160 270 240 255S420 275 520 256S690 250 800 228M0 296C90 305 170 296 250 286S430 302 540 286"
    />
    for (x, y, size) in peaks key x { <Peak x={x} y={y} scale={F64(size) / 100.0}/> }
    <path class="river" d="M690 355C610 400 560 395 480 372S370 400 285 378S160 440 -10 412"/>
    <path class="tarn" d="M655 350C665 320 720 300 760 312S795 362 750 376S645 388 655 350Z"/>
    <path class="contour" d="M478 600h30m12 0h34m-62 12h44m-76 -26h22m78 0h18"/>
    for (x, y) in woods key (x, y) { <Wood x={x} y={y}/> }
    for i, path in valley.paths key i {
      <polyline class="path" points={path.map(marker => "{marker.x},{marker.y}").join(" ")}/>
    }
  </g>
}

view Peak(x: Int, y: Int, scale: F64) {
  <g transform="translate({x} {y}) scale({scale})">
    <path class="rock" d="M0 0L70 -88L145 0Z"/>
    <path class="shade" d="M70 -88L145 0H88L76 -34Z"/>
    <path class="cap" d="M70 -88L98 -55L83 -60L73 -47L61 -60L44 -55Z"/>
  </g>
}

view Wood(x: Int, y: Int) {
  for (across, down) in [(-22, 4), (0, -8), (21, 8)] key across {
    <path
      class="spruce"
      transform="translate({x + across} {y + down})"
      d="M0 -20L8 -6H4L12 8H2V14H-2V8H-12L-4 -6H-8Z"
    />
  }
}

pub view NorthArrow() {
  <g class="north" transform="translate(768 200)" aria-hidden="true">
    <path d="M0 -24L10 4L0 -2L-10 4Z"/>
    <text y="26">"N"</text>
  </g>
}
