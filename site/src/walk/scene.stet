// One moment of the walk.
import ../art/house { House }
import ../art/person { Person }
import ../art/pose { Point, ease, point }
import ../art/street { Cat, Distance, Street }
import ../art/tote { Tote }
import ../game
import ./film { Film, step_at }
import ./luggage
import ./noises { made_in }

pub view Scene(film: Film, time: F64) {
  live center = film.track(time) + point(0.0, -240.0)

  <svg
    class="scene ink sky-{game.errand.name}"
    viewBox="-470 -315 940 630"
    preserveAspectRatio="xMidYMid slice"
    role="img"
    aria-label="The walk from the car to the kitchen"
  >
    <g transform="translate({(point(0.0, 200.0) - @center * 0.25).svg()})"><Distance/></g>
    <g transform="translate({(Point {} - @center).svg()})">
      <Street terrain={film.terrain}/>
      <g transform="translate({film.terrain.door().svg()})">
        <House
          hall={film.terrain.kitchen().x - film.terrain.door().x}
          lock_side={film.door_hand()}
          ajar={ease((film.since_door(time) - 1.75) * 4.0)}
          entered={ease(film.since_door(time) - 2.0)}
        />
      </g>
      for index, place in film.terrain.places(:cat) key index { <Cat at={place}/> }
      <g transform="translate({film.feet(time).svg()})">
        <Person
          pose={film.pose(time)}
          expression={film.expression(time)}
          stride={film.stride(time)}
        />
      </g>
      <Bags film={film} time={time}/>
      <Noises film={film} time={time}/>
    </g>
    if time == film.length() and film.trip.is_perfect() { <Confetti/> }
  </svg>
}

view Bags(film: Film, time: F64) {
  for index, bag in film.frame(0).bags {
    place = luggage.placement(film, bag.color, time) else continue
    <g
      id="carried-{bag.color.name}"
      transform="translate({place.anchor.svg()}) rotate({place.tilt.round_to(1)})"
    >
      <Tote color={bag.color} contents={luggage.contents(film, index, time)} drop={place.drop}/>
    </g>
  }
}

// Each word drifts from its bag and fades over two steps.
view Noises(film: Film, time: F64) {
  for step in max(0, step_at(time) - 1)..=step_at(time) {
    age = time - F64(step)
    for (color, noise) in made_in(film, step) key color {
      place = luggage.placement(film, color, time) else continue
      start = place.anchor + place.drop + point(0.0, if noise == :crash { -40.0 } else { 124.0 })
      <text
        class="noise {noise.name}"
        transform="translate({(start - point(0.0, age * 8.0)).svg()}) rotate(-7) scale({ease(age * 2.0)})"
        opacity={ease((2.0 - age) * 3.0)}
      >
        {noise.word}
      </text>
    }
  }
}

view Confetti() {
  for index in 0..48 {
    <rect
      class="confetti"
      x={index * 19 - 450}
      y="-480"
      width="10"
      height="16"
      fill="hsl({index * 67 % 360} 85% 60%)"
      style.animation-delay="{index * 613 % 1500}ms"
    />
  }
}
