// A line through some points, with a distance marked at each: a stroke, a rope or a route.
import ./point { Point }

pub data Mark { along: F64, point: Point }
pub data Course { marks: List<Mark> } where not marks.is_empty()

pub type Axis = vertical | horizontal

// Marks each point with its distance along the line.
pub fn Course.through(points: [Point]) -> Course {
  require not points.is_empty()

  var marks: List<Mark> = [Mark { along: 0.0, point: points[0] }]
  for i in 1..points.size {
    marks.push(Mark {
      along: marks[i - 1].along + points[i - 1].distance_to(points[i]),
      point: points[i],
    })
  }

  Course { marks }
}

pub fn Course.length(self) -> F64 { @marks[@marks.size - 1].along }

// The index of the mark before this distance, and the share of the way from there to the next.
pub fn Course.locate(self, along: F64) -> (Size, F64) {
  after = @marks.partition_point(mark => mark.along <= along)
  if after == 0 { return (0, 0.0) }
  if after == @marks.size { return (after - 1, 0.0) }
  (from, to) = (@marks[after - 1].along, @marks[after].along)
  (after - 1, (along - from) / (to - from))
}

// A distance that's past an end gives that end.
pub fn Course.point_at(self, along: F64) -> Point {
  (before, share) = @locate(along)
  next = @marks.get(before + 1) else return @marks[before].point
  @marks[before].point.toward(next.point, share)
}

// The corners of the stretch from one distance to a greater one, or one point if they're equal.
pub fn Course.between(self, from: F64, to: F64) -> List<Point> {
  if from == to { return [@point_at(from)] }
  inner = @marks.filter(mark => from < mark.along < to).map(mark => mark.point)
  [@point_at(from)] + inner + [@point_at(to)]
}

// Points from end to end, at equal distances of no more than `spacing`.
pub fn Course.sampled(self, spacing: F64) -> List<Point> {
  steps = (@length() / spacing).ceil().to_int_clamped(1, 100_000)
  List.filled_by(steps + 1, step => @point_at(@length() * F64(step) / F64(steps)))
}

pub fn Course.nearest(self, target: Point) -> Mark {
  var best = @marks[0]
  for i in 1..@marks.size {
    (from, to) = (@marks[i - 1], @marks[i])
    span = to.point - from.point
    share = ((target - from.point).dot(span) / max(span.dot(span), 1e-12)).clamp(0.0, 1.0)
    point = from.point.toward(to.point, share)
    if point.distance_to(target) < best.point.distance_to(target) {
      best = Mark { along: from.along + (to.along - from.along) * share, point }
    }
  }

  best
}

pub fn Course.distance_to(self, target: Point) -> F64 { @nearest(target).point.distance_to(target) }

// How far this course passes under a point, which is negative if it passes over, and none if it
// does neither. Where it passes more than once, the nearest counts.
pub fn Course.depth_under(self, target: Point) -> F64? {
  var depths = List<F64>()
  for i in 1..@marks.size {
    (a, b) = (@marks[i - 1].point, @marks[i].point)
    if a.x != b.x and min(a.x, b.x) <= target.x <= max(a.x, b.x) {
      depths.push(a.toward(b, (target.x - a.x) / (b.x - a.x)).y - target.y)
    }
  }

  depths.min_by(depth => depth.abs())
}

// Whether the straight line between two points passes from one side of this course to the other.
pub fn Course.is_crossed_by(self, from: Point, to: Point) -> Bool {
  any i in 1..@marks.size {
    (a, b) = (@marks[i - 1].point, @marks[i].point)
    separates(from, to, a, b) and separates(a, b, from, to)
  }
}

// Whether a and b are on different sides of the endless line through `from` and `to`.
fn separates(from: Point, to: Point, a: Point, b: Point) -> Bool {
  side = (to - from).turned()
  (side.dot(a - from) > 0.0) != (side.dot(b - from) > 0.0)
}

// The way across a stretch of this course, which is vertical unless the stretch is steep.
pub fn Course.axis_across(self, from: F64, to: F64) -> Axis {
  run = @point_at(to) - @point_at(from)
  if run.x.abs() >= run.y.abs() { :vertical } else { :horizontal }
}

// How far along the point is that's reached by going from `target` along an axis. With the picture
// stretched far enough the other way, it's simply the nearest.
pub fn Course.across_from(self, target: Point, axis: Axis) -> F64 {
  scale = if axis == :vertical { Point { x: 20.0, y: 1.0 } } else { Point { x: 1.0, y: 20.0 } }
  Course { marks: @marks.map(mark => Mark { ..mark, point: mark.point * scale }) }.nearest(
    target * scale
  ).along
}

// Where two points are closer than their marks say, a rope is slack. This bends it out between
// them, so that the line has its whole length.
pub fn Course.with_slack_shown(self) -> Course {
  var marks: List<Mark> = [@marks[0]]
  for i in 1..@marks.size {
    (from, to) = (@marks[i - 1], @marks[i])
    (length, span) = (to.along - from.along, to.point - from.point)
    if span.length() < length * 0.998 {
      bulge = span.direction().turned() * ((length * length - span.dot(span)).sqrt() / 2.0)
      middle = from.point.toward(to.point, 0.5) + if span.x < 0.0 { -bulge } else { bulge }
      marks.push(Mark { along: from.along + length / 2.0, point: middle })
    }

    marks.push(to)
  }

  Course { marks }
}
