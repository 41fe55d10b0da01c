// A route, laid out as ground. The walk starts at the origin and goes to the right.
import ../rules/route { Ground }
import ./pose { Point, point }

// Step n leads from foothold n to foothold n + 1.
pub data Terrain { route: List<Ground>, footholds: List<Point> }

table advance(ground: Ground) -> Point {
  :path or :cobbles or :hall => point(100.0, 0.0)
  :stairs                    => point(84.0, -26.0)
  :cat                       => point(280.0, 0.0)
  :door or :lock             => point(0.0, 0.0)
}

pub fn Terrain.new(route: [Ground]) -> Terrain {
  var footholds: List<Point> = [Point {}]
  for step, ground in route { footholds.push(footholds[step] + advance(ground)) }

  Terrain { route, footholds }
}

pub fn Terrain.kitchen(self) -> Point { @footholds[@route.size] }
pub fn Terrain.door(self) -> Point { @footholds[@route.find(:door) else @route.size] }

// The middle of each step that's on this kind of ground.
pub fn Terrain.places(self, ground: Ground) -> List<Point> {
  var found = List<Point>()
  for step in 0..@route.size {
    if @route[step] == ground {
      found.push(@footholds[step].toward(@footholds[step + 1], 0.5))
    }
  }

  found
}

pub fn Terrain.floor_at(self, x: F64) -> Point {
  point(x, @footholds.min_by(foothold => (foothold.x - x).abs().to_int_clamped())?.y else 0.0)
}

// The ground's outline, as a path. Each stair rises halfway between two footholds.
pub fn Terrain.outline(self) -> Text {
  risers = @places(:stairs).map(middle => "H{middle.x}v{advance(:stairs).y}")
  "M-1400 0{risers.join("")}H{@kitchen().x + 1400.0}"
}
