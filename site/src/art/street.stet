// Everything out of doors.
import ./pose { Point }
import ./terrain { Terrain }

pub view Distance() {
  <g stroke="none">
    for x in [-900, 0, 900, 1800] {
      <g transform="translate({x} 0)">
        <path
          class="cloud"
          d="M60-430a28 28 0 0 1 14-52a44 44 0 0 1 84-8a31 31 0 0 1 22 60ZM560-370a20 20 0 0 1 8-38a34 34 0 0 1 64-4a22 22 0 0 1 14 42Z"
        />
        <path class="far-hill" d="M0-150Q220-350 460-190T901-150V400H0Z"/>
        <path class="near-hill" d="M0-90Q200-40 420-110T901-90V400H0Z"/>
      </g>
    }
  </g>
}

pub view Street(terrain: Terrain) {
  live tree_count = ((terrain.door().x - 300.0) / 640.0).to_int_clamped(0, 20)

  for index in 0..@tree_count {
    <Tree at={terrain.floor_at(420.0 + F64(index) * 640.0)} size={1.0 - F64(index % 2) * 0.2}/>
  }
  <path d="{terrain.outline()}V600H-1400Z" fill="#8dbf6a" stroke="none"/>
  <path
    d={terrain.outline()}
    transform="translate(22 22)"
    stroke="#d9cfbf"
    stroke-width="44"
    stroke-linejoin="miter"
  />
  <path d={terrain.outline()} stroke-width="3"/>
  for index, place in terrain.places(:cobbles) key index {
    for offset in [-33, 0, 33] {
      <ellipse
        cx={place.x + F64(offset)}
        cy={place.y + 6.0}
        rx="16"
        ry={12 + (index + offset).floor_mod(4)}
        fill="#aaa39a"
      />
    }
  }
  <Car/>
}

view Tree(at: Point, size: F64) {
  <g transform="translate({at.svg()}) scale({size})" stroke="none">
    <path d="M-16 40L-9-300H9L16 40Z" fill="#a98264"/>
    <path class="leaves" d="M-70-270a62 62 0 0 1-14-118a86 86 0 0 1 168 0a62 62 0 0 1-14 118Z"/>
    <path class="leaves" d="M30 40V-10a40 40 0 0 1 46-44a42 42 0 0 1 78 10a34 34 0 0 1 30 44V40Z"/>
    <path d="M62-28h0M112-52h0M150-22h0" stroke="#ffd3dd" stroke-width="12"/>
  </g>
}

view Car() {
  <g transform="translate(-290 0)" stroke-width="3">
    <path d="M-92-250L20-350L44-330L-70-240Z" fill="#3f9fa8"/>
    <path d="M0-44V-140Q-20-250-90-250H-330L-430-156Q-570-146-570-90V-44Z" fill="#3f9fa8"/>
    <path d="M-2-110V-140Q-20-240-72-246L-66-110Z" fill="#2b4a52"/>
    <path d="M-96-228H-200V-160H-92ZM-220-228H-320L-392-160H-220Z" fill="#d9f1f7"/>
    <path d="M-210-150V-60M-250-132h24"/>
    <rect x="-24" y="-100" width="26" height="22" rx="5" fill="#ff6b57"/>
    for x in [-120, -440] {
      <circle cx={x} cy="-48" r="48" fill="#3b2b2a"/>
      <circle cx={x} cy="-48" r="22" fill="#e4dfd6"/>
    }
  </g>
}

pub view Cat(at: Point) {
  <g transform="translate({at.svg()})" stroke-width="2.5">
    <g>
      <path d="M22-8Q62-8 50-54" stroke-width="14"/>
      <path d="M22-8Q62-8 50-54" stroke="#f0983a" stroke-width="9"/>
    </g>
    <path d="M-24 0Q-28-52 0-52T30 0Z" fill="#f0983a"/>
    <path d="M-34-56V-88L-19-77H-3L12-88V-56Q10-38-11-38T-34-56" fill="#f0983a"/>
    <path d="M-26-60q4 4 8 0M-5-60q4 4 8 0M-16-49l5-3l5 3M-8 0V-18M16-30l8-2M18-18l9-1"/>
  </g>
}
