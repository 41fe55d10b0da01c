// The house. It's drawn from the doormat, and its front wall fades away as the walker goes in.
import ../rules/body { Side }
import ./pose { Point, outward, point }

const porch = 250.0
const wall = 490.0
pub const counter_height = 150.0

// The lock is on whichever side the free hand is, so that the hand can reach it.
pub fn keyhole(side: Side) -> Point { point(outward(side) * 88.0, -352.0) }

// `hall` is the distance from the door to the middle of the kitchen.
pub view House(hall: F64, lock_side: Side, ajar: F64, entered: F64) {
  live width = porch + hall + 620.0

  <g stroke-width="3">
    <rect x={-porch} y={-wall} width={@width} height={wall} fill="#fbe9c4"/>
    <Hall/>
    <g transform="translate({hall} 0)"><Kitchen/></g>
    <g opacity={1.0 - entered}>
      <Siding width={@width}/>
      <Door side={lock_side} ajar={ajar}/>
    </g>
    <rect x={-porch} width={@width} height="44" fill="#c58f5c"/>
    <path d="M{-porch - 50.0} {-wall}l110-130h{@width - 120.0}l110 130Z" fill="#b5533c"/>
    for course in 1..5 {
      <path
        d="M{course * 22 - 280} {F64(course * -26) - wall}H{@width - 320.0}"
        stroke="#93402d"
        stroke-dasharray="44 14"
      />
    }
  </g>
}

view Siding(width: F64) {
  <rect x={-porch} y={-wall} width={width} height={wall} fill="#f4d9d0"/>
  for board in 1..12 {
    <path d="M{3.0 - porch} {board * -41}h{width - 6.0}" stroke="#e2bdb2"/>
  }
  for x in [330, 730] {
    <rect x={x} y="-390" width="190" height="190" rx="4" fill="#ffeaa6"/>
    <path d="M{x + 95}-390v190M{x}-295h190"/>
    <rect x={x - 12} y="-204" width="214" height="24" rx="4" fill="#fff"/>
  }
}

view Door(side: Side, ajar: F64) {
  <rect x="-130" y="-456" width="260" height="456" fill="#fff"/>
  <rect x="-114" y="-440" width="228" height="440" fill="#ffeaa6"/>
  <g transform="scale({outward(side)} 1) translate(-114 0) scale({1.0 - ajar * 0.88} 1)">
    <rect y="-440" width="228" height="440" fill="#f2b632"/>
    <path d="M50-410H178V-260H50ZM50-220H178V-40H50Z" stroke="#c88d14"/>
    <circle cx={114.0 + keyhole(:right).x} cy={keyhole(:right).y} r="12" fill="#e4dfd6"/>
  </g>
}

view Hall() {
  <rect x="-50" y="-420" width="130" height="100" fill="#cfeaf5" stroke="#96622f" stroke-width="9"/>
  <path d="M-44-326l40-52l26 30l18-16l34 38Z" fill="#8dbf6a" stroke="none"/>
  <path
    d="M-180-60Q-230-130-214-190Q-184-140-180-60Q-186-170-150-216Q-140-130-180-60"
    fill="#62b04f"
  />
  <path d="M-212-66h64L-156 0H-204Z" fill="#d97b54"/>
}

view Kitchen() {
  <rect x="-380" y="-290" width="760" height="140" fill="#e3f3ef" stroke="none"/>
  for x in [-380, -260, 140, 260] {
    <rect x={x} y="-450" width="120" height="130" rx="4" fill="#a5cdb5"/>
    <path d="M{x + 48}-338h24" stroke-width="5"/>
  }
  for index in 0..6 {
    <rect
      x={index * 126 - 378}
      y={-counter_height}
      width="126"
      height={counter_height}
      fill="#a5cdb5"
    />
    <path d="M{index * 126 - 327}-112h24" stroke-width="5"/>
  }
  <rect x="-390" y={-counter_height} width="780" height="16" rx="5" fill="#fff"/>
  <path d="M0-490v30M-36-430q36-56 72 0Z" fill="#d8432c"/>
  <rect x="410" y="-400" width="170" height="400" rx="22" fill="#f7fafb"/>
  <path d="M410-270h170M430-330v40M430-246v70"/>
  <path d="M490-230l50 4l-4 60l-50-4Z" fill="#ffe27a" stroke-width="2"/>
}
