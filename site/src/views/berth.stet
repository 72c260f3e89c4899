// Finds room in the scene for a callout, near its rope and clear of everything else.
import ../rules/course { Course }
import ../rules/point { Point, scene_height, scene_width }

// This much is left around the words, in meters, which is more than half of the thickest rope.
const margin = 0.55

// The places to try, from the best: how far along the rope, and how much further out from it.
const shares = [0.5, 0.4, 0.6, 0.3, 0.7, 0.2, 0.8, 0.1, 0.9]
const distances = [0.2, 0.6, 1.0, 1.5, 2.0, 3.0, 4.0, 6.0]

// `half` is half of the width and of the height.
pub data Plate { center: Point, half: Point }

// A callout's plate, and the place that it points to, which is `along` its rope.
pub data Berth { plate: Plate, along: F64, point: Point }

pub fn Plate.kept_in_scene(self) -> Plate {
  center = Point {
    x: @center.x.clamp(@half.x, scene_width - @half.x),
    y: @center.y.clamp(@half.y, scene_height - @half.y),
  }

  Plate { center, half: @half }
}

pub fn Plate.nearest(self, point: Point) -> Point {
  (low, high) = (@center - @half, @center + @half)
  Point { x: point.x.clamp(low.x, high.x), y: point.y.clamp(low.y, high.y) }
}

fn Plate.crowds(self, center: Point, half: Point = Point {}) -> Bool {
  (center.x - @center.x).abs() < @half.x + half.x + margin
    and (center.y - @center.y).abs() < @half.y + half.y + margin
}

// In a drawing with no clear place, it matters most to keep off its own rope and the other
// callouts.
pub fn Berth.find(own: Course, half: Point, ropes: [Course], taken: [Berth]) -> Berth {
  tried = distances.flat_map(distance => shares.flat_map(share => {
    [1.0, -1.0].map(side => beside(own, own.length() * share, side, half, distance))
  }))

  tried.min_by(
    it => (
      marks_under(it.plate, own) + taken.count(other => it.obscures(other) or other.obscures(it)),
      ropes.sum(course => marks_under(it.plate, course)),
    )
  ) else panic("no place was tried")
}

// Whether this plate, or the line to it from its rope, is in the way of the other's words.
fn Berth.obscures(self, other: Berth) -> Bool {
  leader = Course.through([@point, @plate.nearest(@point)])
  other.plate.crowds(@plate.center, half: @plate.half)
    or leader.sampled(margin).any(it => other.plate.crowds(it))
}

fn marks_under(plate: Plate, course: Course) -> Int {
  course.marks.count(mark => plate.crowds(mark.point))
}

fn beside(course: Course, along: F64, side: F64, half: Point, distance: F64) -> Berth {
  outward =
    (course.point_at(along + 0.2) - course.point_at(along - 0.2)).direction().turned() * side
  clearance = outward.x.abs() * (half.x + margin) + outward.y.abs() * (half.y + margin)
  point = course.point_at(along)
  center = point + outward * (clearance + distance)
  Berth { plate: Plate { center, half }.kept_in_scene(), along, point }
}
