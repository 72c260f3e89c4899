// Text for an SVG path's `d`. The picture's units are meters.
import ../rules/point { Point }

// Millimeters are finer than any screen shows.
pub fn spot(point: Point) -> Text {
  "{(point.x * 1000.0).round() / 1000.0} {(point.y * 1000.0).round() / 1000.0}"
}

pub fn through(points: [Point]) -> Text {
  var path = ""
  for i, point in points {
    path.add(if i == 0 { "M{spot(point)}" } else { "L{spot(point)}" })
  }

  path
}

// With round caps, each of these is a dot as wide as the stroke.
pub fn dots(points: [Point]) -> Text { points.map(point => "M{spot(point)}h0").join("") }

// A number from 0 to 1 that looks random, but is the same each time that something is drawn.
pub fn scatter(seed: F64) -> F64 { ((seed * 12.9898).sin() * 43758.5453).floor_mod(1.0) }

expect through([Point { x: 1.5, y: 2.00049 }, Point { x: 0.1236, y: 7.25 }]) == "M1.5 2L0.124 7.25"
