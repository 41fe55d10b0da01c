// The walker at the car, waiting to have bags hung on them.
import ../art/person { Person }
import ../art/pose { Hanger, Pose }
import ../art/tote { Tote, pieces }
import ../game
import ../rules/arm { weight }
import ../rules/bag { Color }
import ../rules/body { Body, Spot, spots }
import ../rules/words { capitalized, kilos }
import ./hand
import ./pickable { Pickable }

// The part of the drawing that's shown.
const left = -320.0
const top = -520.0
const width = 640.0
const height = 550.0

fn across(x: F64) -> F64 { (x - left) / width * 100.0 }
fn down(y: F64) -> F64 { (y - top) / height * 100.0 }

pub view Porter() {
  live laden = game.packing.walker().body
  live stance = Pose(@laden)
  live is_straining = spots.any(spot => weight(@laden.on(spot)) > @laden.hold(spot))
  live hung = game.packing.hangings.filter_map(
    hanging => (
      try game.packing.bag(hanging.bag),
      try @stance.hanger(@laden, hanging.bag),
      hanging.spot,
    )
  )

  <section id="porter" class="porter" aria-label="You">
    <p class="advice">
      <b>"Hang every bag here."</b>"Fingers tire, and the door will need a free hand."
    </p>
    <div class="picture">
      <svg class="ink" viewBox="{left} {top} {width} {height}" aria-hidden="true">
        <ellipse cy="2" rx="120" ry="12" fill="#0002" stroke="none"/>
        for spot in spots key spot {
          <path class="leader" d="M{gauge_x(spot)} -420L{@stance.hook(spot).svg()}"/>
        }
        <Person pose={@stance} expression={if @is_straining { :straining } else { :confident }}/>
        for (bag, hanger, _) in @hung key bag.color {
          <g transform="translate({hanger.anchor.svg()})">
            <g class="dangling">
              <Tote
                color={bag.color}
                contents={pieces(bag)}
                drop={hanger.drop}
                is_tied={game.packing.is_tied(bag.color)}
              />
            </g>
          </g>
        }
      </svg>
      for (bag, hanger, spot) in @hung key bag.color {
        <Grab color={bag.color} hanger={hanger} spot={spot}/>
      }
      for spot in spots.sorted_by(rank) key spot { <Hook spot={spot} laden={@laden}/> }
    </div>
  </section>
}

// An unseen button that lies over a hanging bag.
view Grab(color: Color, hanger: Hanger, spot: Spot) {
  live mouth = hanger.anchor + hanger.drop

  <div
    id="hung-{color.name}"
    class="grab"
    style.left="{across(@mouth.x)}%"
    style.top="{down(@mouth.y)}%"
  >
    <Pickable thing={:bag(color)} aria-label="{capitalized(color.name)} bag, on the {spot.label()}">
      <span></span>
    </Pickable>
  </div>
}

// Numbers the hooks across the screen, from -3 to 2.
fn rank(spot: Spot) -> Int {
  if spot.side == :left { -1 - Int(spot.hook) } else { Int(spot.hook) }
}

fn gauge_x(spot: Spot) -> F64 { 52.0 + 104.0 * F64(rank(spot)) }

// A hook's gauge. While a bag is held, the whole strip below it is a place to hang that.
view Hook(spot: Spot, laden: Body) {
  live grams = weight(laden.on(spot))
  live hold = laden.hold(spot)

  <div class="hook" class.over={@grams > @hold} style.left="{across(gauge_x(spot))}%">
    if hand.held is some(:bag(_)) {
      <button
        id="hook-{spot.side.name}-{spot.hook.name}"
        class="plain strip"
        class.aimed={hand.aim == :hook(spot)}
        aria-label="Hang it on the {spot.label()}"
        on.click={hand.click_target(:hook(spot), event)}
      ></button>
    }
    <p class="gauge">
      <span><span class="sr-only">"{spot.side.name} "</span>"{spot.hook.name} "</span>
      <b>"{kilos(@grams)} "</b>
      <span class="bar"><i style.width="{min(100, @grams * 100 / @hold)}%"></i></span>
      <span>"of {kilos(@hold)}"</span>
    </p>
  </div>
}
