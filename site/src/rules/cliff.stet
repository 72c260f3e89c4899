// A cliff, and how a rough line becomes one.
import json { Json }
import ./course { Course }
import ./point { Point, centimeters, scene_height, scene_width }
import ./rope { Anchor, Side }

// An end that's this far above a cliff top, or less, is tied to a post.
pub const tallest_post = 2.0

const step = 0.4
const highest_lip = 2.0
const lowest_lip = 15.0

// The outline starts at the edge of the scene, runs along the ground to the lip, and then down the
// face to the bottom.
pub data Cliff { side: Side, ground: List<Point>, face: List<Point> }
  where not ground.is_empty() and not face.is_empty()

pub Cliff is Json

// Any line will do. The rock is what lies under it, and between it and the nearer side.
pub fn Cliff.traced(stroke: Course) -> Cliff {
  drawn = stroke.sampled(step / 4.0)
  side = if drawn.sum(point => point.x) / F64(drawn.size) < scene_width / 2.0 {
    Side.left
  } else {
    Side.right
  }

  points = drawn.map(point => {
    seen = mirrored(side, point)
    Point { x: min(seen.x, scene_width - 1.0), y: seen.y.clamp(highest_lip, scene_height) }
  })

  corner = points.max_by(point => centimeters(point.x - point.y)) else panic("a stroke has points")
  lip = Point { x: max(corner.x, 1.0), y: min(corner.y, lowest_lip) }
  ground = ground_behind(lip, points)
  face = face_below(lip, points.filter(point => is_clear_of(ground, point)))
  Cliff {
    side,
    ground: ground.map(it => mirrored(side, it)),
    face: face.map(it => mirrored(side, it)),
  }
}

// A right cliff is traced in a mirror, as a left one.
fn mirrored(side: Side, point: Point) -> Point {
  if side == :left { point } else { Point { ..point, x: scene_width - point.x } }
}

// The ground follows the top of the line, and stays level where that ends or plunges.
fn ground_behind(lip: Point, points: [Point]) -> List<Point> {
  var ground: List<Point> = [lip], last = lip
  while last.x > 0.0 {
    x = max(0.0, last.x - step)
    top = points.filter(point => (point.x - x).abs() <= step / 4.0).map(point => point.y).min()
    last = Point {
      x,
      y: if top is some(y) and y < last.y + step * 0.9 { min(y, lowest_lip) } else { last.y },
    }

    ground.push(last)
  }

  ground.reversed()
}

fn is_clear_of(ground: [Point], point: Point) -> Bool {
  above = ground.first_where(it => it.x >= point.x) else return true
  point.y > above.y + step / 2.0
}

// The face follows the outside of the line. Below that, it spreads a little toward the river.
fn face_below(lip: Point, points: [Point]) -> List<Point> {
  var face: List<Point> = [lip], last = lip
  while last.y < scene_height {
    y = min(scene_height, last.y + step)
    outermost =
      points.filter(point => (point.y - y).abs() <= step / 4.0).map(point => point.x).max()
    x = outermost else (last.x + 0.03 + 0.12 * (y * 2.3 + lip.x).sin())
    last = Point { x: max(x, max(0.5, last.x - 2.0 * step)), y }
    face.push(last)
  }

  face
}

pub fn Cliff.lip(self) -> Point { @face[0] }

// The height of the ground at x. There's none beyond the lip.
pub fn Cliff.ground_at(self, x: F64) -> F64? {
  for i in 1..@ground.size {
    (a, b) = (@ground[i - 1], @ground[i])
    if a.x != b.x and min(a.x, b.x) <= x <= max(a.x, b.x) {
      return a.toward(b, (x - a.x) / (b.x - a.x)).y
    }
  }

  none
}

// The rock's whole outline, closed by the scene's corner.
pub fn Cliff.outline(self) -> List<Point> {
  @ground + @face + [Point { x: @ground[0].x, y: scene_height }]
}

// This counts the outline's crossings on the way to the gorge, so the rock includes the side of the
// scene. It includes the bottom too, since a stroke that leaves the scene ends exactly on its edge.
pub fn Cliff.contains(self, point: Point) -> Bool {
  (outline, x) = (@outline().map(it => mirrored(@side, it)), mirrored(@side, point).x)
  var is_inside = false
  for i, a in outline {
    b = outline[(i + 1) % outline.size]
    is_level = (a.y >= point.y) != (b.y >= point.y)
    if is_level and a.toward(b, (point.y - a.y) / (b.y - a.y)).x > x { is_inside = not is_inside }
  }

  is_inside
}

// The anchor for a rope's end, if that's on the rock, within `reach` of it, or where a post can be.
pub fn Cliff.anchor_for(self, drawn: Point, reach: F64) -> Anchor? {
  // An anchor is in whole centimeters, and rounding it afterward could carry a post off the lip.
  end = Point { x: drawn.x.round_to(2), y: drawn.y.round_to(2) }
  is_on_post = @ground_at(end.x) is some(ground) and 0.0 <= ground - end.y <= tallest_post
  point = if is_on_post or @contains(end) {
    end
  } else {
    Course.through(@ground + @face).nearest(end).point
  }

  if point.distance_to(end) > reach { return none }
  Anchor { side: @side, x: try i16.of(centimeters(point.x)), y: try i16.of(centimeters(point.y)) }
}

pub fn Cliff.holds(self, anchor: Anchor) -> Bool {
  anchor.side == @side and @anchor_for(anchor.point(), 0.05) is not none
}

// The width of the gap between two cliffs, at its narrowest.
pub fn gap_between(left: Cliff, right: Cliff) -> F64 {
  (right.face.map(point => point.x).min() else scene_width)
    - (left.face.map(point => point.x).max() else 0.0)
}
