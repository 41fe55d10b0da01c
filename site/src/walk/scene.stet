// One moment of the walk.
import ../art/house { House }
import ../art/person { Person }
import ../art/pose { Point, ease, point }
import ../art/street { Cat, Distance, Street }
import ../art/tote { Tote }
import ../game
import ../rules/bag { Color }
import ../rules/clues { Clue }
import ./camera { CloseUp }
import ./film { Film, step_at }
import ./luggage
import ./noises { Noise, made_in }

// With a clue, the camera closes in on what that's about.
pub view Scene(film: Film, time: F64, clue: Clue?) {
  live shot = clue.map(shown => camera.close_up(film, shown, shown == film.clues.last()))
    else CloseUp {}
  live center = camera.center(film, time)

  <svg
    class="scene ink sky-{game.errand.sky().name}"
    viewBox="-470 -315 940 630"
    preserveAspectRatio="xMidYMid slice"
    role="img"
    aria-label="The walk from the car to the kitchen"
  >
    <g
      class="lens"
      style.transform="scale({@shot.zoom}) translate({-@shot.aim.x}px, {-@shot.aim.y}px)"
    >
      <g transform="translate({(point(0.0, 200.0) - @center * 0.25).svg()})"><Distance/></g>
      <g transform="translate({(Point {} - @center).svg()})">
        <Surroundings film={film} time={time}/>
        <g transform="translate({film.feet(time).svg()})">
          <Person
            pose={film.pose(time)}
            expression={film.expression(time)}
            stride={film.stride(time)}
          />
        </g>
        <Bags film={film} time={time} clue={clue}/>
        <Noises film={film} time={time} clue={clue}/>
      </g>
    </g>
    if time == film.length() and film.trip.is_perfect() { <Confetti/> }
  </svg>
}

view Surroundings(film: Film, time: F64) {
  <Street terrain={film.terrain}/>
  <g transform="translate({film.terrain.door().svg()})">
    <House
      hall={film.terrain.kitchen().x - film.terrain.door().x}
      lock_side={film.door_hand()}
      ajar={ease((film.since_door(time) - 1.75) * 4.0)}
      entered={ease(film.since_door(time) - 2.0)}
    />
  </g>
  for index, place in film.terrain.places(:cat) key index { <Cat at={place}/> }
}

fn is_bystander(bag: Color, clue: Clue?) -> Bool { clue is some(shown) and not shown.bags.has(bag) }

view Bags(film: Film, time: F64, clue: Clue?) {
  // Outer bags are drawn over inner ones, and a clue's bags over all the rest.
  live handles = film.frame(0).body.left.handles() + film.frame(0).body.right.handles()

  for color in @handles.map(handle => handle.bag).sorted_by(bag => not is_bystander(bag, clue)) {
    place = luggage.placement(film, color, time) else continue
    <g
      id="carried-{color.name}"
      class.bystander={is_bystander(color, clue)}
      transform="translate({place.anchor.svg()}) rotate({place.tilt.round_to(1)})"
    >
      <Tote
        color={color}
        contents={luggage.contents(film, color, time)}
        drop={place.drop}
        ringed={clue?.items else []}
      />
    </g>
  }
}

// Each word drifts from its bag and fades over two steps. Bags that make the same noise at once
// share one word.
view Noises(film: Film, time: F64, clue: Clue?) {
  for step in max(0, step_at(time) - 1)..=step_at(time) {
    heard = made_in(film, step).filter(made => not is_bystander(made.0, clue))
    for noise in Noise.all {
      (color, _) = heard.first_where(made => made.1 == noise) else continue
      age = time
        - (if noise == :crash {
          (luggage.fall_of(film, color)?.end else time) - 0.3
        } else {
          F64(step)
        })
      place = luggage.placement(film, color, time) else continue
      start = place.anchor + place.drop + point(0.0, if noise == :crash { -40.0 } else { 124.0 })
      <text
        class="noise {noise.name}"
        transform="translate({(start - point(0.0, age * 8.0)).svg()}) rotate(-7) scale({ease(age * 2.0)})"
        opacity={ease((2.0 - age) * 3.0)}
      >
        {noise.word}
      </text>
    }
  }
}

view Confetti() {
  for index in 0..48 {
    <rect
      class="confetti"
      x={index * 19 - 450}
      y="-480"
      width="10"
      height="16"
      fill="hsl({index * 67 % 360} 85% 60%)"
      style.animation-delay="{index * 613 % 1500}ms"
    />
  }
}
