// One moment of the walk.
import ../art/house { House }
import ../art/person { Person }
import ../art/pose { Point, ease, point }
import ../art/street { Cat, Distance, Street }
import ../art/tote { Tote }
import ../game
import ./film { Film }
import ./luggage

pub view Scene(film: Film, time: F64) {
  live center = film.track(time) + point(0.0, -270.0)

  <svg
    class="scene ink sky-{game.errand.name}"
    viewBox="-520 -350 1040 700"
    preserveAspectRatio="xMidYMid slice"
    role="img"
    aria-label="The walk from the car to the kitchen"
  >
    <g transform="translate({(point(0.0, 200.0) - @center * 0.25).svg()})"><Distance/></g>
    <g transform="translate({(Point {} - @center).svg()})">
      <Street terrain={film.terrain}/>
      <g transform="translate({film.terrain.door().svg()})">
        <House
          hall={film.terrain.kitchen().x - film.terrain.door().x}
          lock_side={film.door_hand()}
          ajar={ease((film.since_door(time) - 1.75) * 4.0)}
          entered={ease(film.since_door(time) - 2.0)}
        />
      </g>
      for index, place in film.terrain.places(:cat) key index { <Cat at={place}/> }
      <g transform="translate({film.feet(time).svg()})">
        <Person
          pose={film.pose(time)}
          expression={film.expression(time)}
          stride={film.stride(time)}
        />
      </g>
      <Bags film={film} time={time}/>
    </g>
  </svg>
}

view Bags(film: Film, time: F64) {
  for index, bag in film.frame(0).bags {
    place = luggage.placement(film, bag.color, time) else continue
    <g
      id="carried-{bag.color.name}"
      transform="translate({place.anchor.svg()}) rotate({place.tilt.round_to(1)})"
    >
      <Tote color={bag.color} contents={luggage.contents(film, index, time)} drop={place.drop}/>
    </g>
  }
}
