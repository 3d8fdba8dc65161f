// The parts of the courtyard that are the same on every day.
import ../rules/circuit { lap }
import ./layout { path_between }

// The backdrop runs far past the picture's edges, to fill a window of any shape.
pub view Backdrop() {
  <defs>
    <pattern id="grit" width="170" height="130" patternUnits="userSpaceOnUse">
      <path class="grit" d="M20 30h9 M96 18h4 M134 74h10 M58 96h5 M66 101h8 M150 118h3"/>
    </pattern>
    <pattern id="tiles" y="62" width="22" height="22" patternUnits="userSpaceOnUse">
      <path d="M0 0h22v12a11 9 0 0 1 -22 0z" fill="#cf7650" stroke="#b35f3e" stroke-width="1.5"/>
    </pattern>
    <pattern id="arches" x="40" y="70" width="120" height="100" patternUnits="userSpaceOnUse">
      <path d="M28 100v-40a32 32 0 0 1 64 0v40z" fill="#ecd7b4"/>
      <path d="M38 100v-38a26 26 0 0 1 54 -4v42z" fill="#f5e6c9"/>
    </pattern>
  </defs>
  <rect x="-2000" y="70" width="5040" height="100" fill="#fdf3df"/>
  <rect x="-2000" y="70" width="5040" height="100" fill="url(#arches)"/>
  <rect x="-2000" y="62" width="5040" height="22" fill="url(#tiles)"/>
  <rect x="-2000" y="164" width="5040" height="2000" fill="#efd3a0"/>
  <rect x="-2000" y="164" width="5040" height="2000" fill="url(#grit)"/>
  <rect class="shadow" x="-2000" y="164" width="5040" height="10"/>
  for x in [-320, -80, 280, 760, 1120, 1360] { <Planter x={x}/> }
  <polyline class="curb" points={path_between(0, lap)}/>
}

// `day_done` runs from 0 at opening to 1 at closing, when the sun goes behind the wall.
pub view Sky(day_done: F64) {
  live from_noon = day_done - 0.42

  <rect x="-2000" y="-2000" width="5040" height="2080" fill="#b5e0e6"/>
  <rect
    x="-2000"
    y="-2000"
    width="5040"
    height="2080"
    fill="#f79d72"
    opacity={day_done.pow(3.0).to_fixed(2)}
  />
  <g
    transform={
      layout.point(120.0 + 840.0 * day_done, 22.0 + 150.0 * @from_noon * @from_noon).translation()
    }
  >
    <circle r="34" fill="#fff6c9" opacity="0.5"/>
    <circle r="21" fill="#ffd95e"/>
  </g>
}

view Planter(x: Int) {
  <g transform="translate({x} 182)">
    <ellipse class="shadow" rx="22" ry="5"/>
    <path d="M0 -22q-26 -8 -28 -32q20 6 28 32q8 -26 28 -32q-2 24 -28 32" fill="#6f9e62"/>
    <path d="M0 -20q-15 -24 0 -50q15 26 0 50" fill="#568651"/>
    <path d="M-17 -26h34v7h-3l-3 19h-22l-3 -19h-3z" fill="#c96f49"/>
  </g>
}

const boughs = [(-112, -92, 40), (112, -92, 40), (-66, -116, 50), (66, -116, 50), (0, -128, 58)]

const oranges = [
  (-120, -88), (-82, -130), (-52, -92), (-14, -152), (14, -106), (58, -138), (84, -94), (124, -100),
]

pub view Tree() {
  <g transform="translate(520 528)">
    <ellipse class="shade" cy="44" rx="208" ry="106"/>
    <ellipse class="shade" cy="34" rx="160" ry="76"/>
    <path
      d="M-24 4q14 -10 12 -44l-34 -46l16 -6l28 32l26 -34l16 8l-28 46q-2 34 14 44q-24 8 -50 0"
      fill="#80573a"
    />
    for (x, y, r) in boughs key x { <circle cx={x} cy={y} r={r} fill="#44784d"/> }
    for (x, y, r) in boughs key x {
      <circle cx={x - 4} cy={y - 8} r={r - 9} fill="#589156"/>
    }
    for (x, y, r) in boughs key x {
      <circle cx={x - 10} cy={y - 17} r={r - 26} fill="#6ea562"/>
    }
    for (x, y) in oranges key x { <circle cx={x} cy={y} r="6.5" fill="#f6a537"/> }
    <Cat/>
  </g>
}

view Cat() {
  <g class="cat" transform="translate(36 4)">
    <path d="M-12 0a18 17 0 0 1 36 0z M-20 -8l-1 -13l8 5h5l7 -5v13a9 8 0 0 1 -19 0"/>
    <path class="tail" d="M22 -2q14 2 12 -10"/>
  </g>
}
