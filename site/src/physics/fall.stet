// A rope on its way down to the river. Nothing pulls on it, so it keeps its shape and its length.
import ../rules/course { Course }
import ../rules/point { Point, river_level, scene_height }
import ./net { gravity }

// `course` is where the rope was when it began to fall, and `strands` is how thick it was.
pub data Fall { course: Course, strands: F64 = 1.0, seconds: F64 = 0.0 }

pub fn Fall.drop(self) -> F64 { gravity * @seconds * @seconds / 2.0 }

// Where the rope meets the river, once it has.
pub fn Fall.splash_x(self) -> F64? {
  lowest = try @course.marks.max_by(mark => mark.point.y)
  if lowest.point.y + @drop() >= river_level { lowest.point.x } else { none }
}

// Moves the falls on, and forgets those that have sunk out of sight.
pub fn advance(edit falls: List<Fall>, seconds: F64) {
  for edit fall in falls { fall.seconds += seconds }
  falls.retain(
    fall => fall.course.marks.any(mark => mark.point.y + fall.drop() < scene_height + 4.0)
  )
}

test "a rope falls about five meters in its first second, and is forgotten once it has sunk" {
  var falls: List<Fall> = [Fall { course: Course.through([Point { y: 2.0 }, Point { y: 12.0 }]) }]
  expect falls[0].splash_x() is none
  advance(edit falls, 1.0)
  expect falls[0].drop().is_near(4.9, 0.01)
  advance(edit falls, 0.8)
  expect falls[0].splash_x() == 0.0
  advance(edit falls, 0.4)
  expect falls.is_empty()
}
