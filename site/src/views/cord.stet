// One twisted grass rope.
import ../rules/course { Course }
import ./paths { spot, through }

// A rope's cross section is in proportion to its strands, up to a width that would hide the rest.
pub fn width_of(strands: F64) -> F64 { min(0.075 * strands.sqrt(), 0.6) }

// A rope turns from straw to ember as its `effort` goes from 0 to 1. There can be hundreds of
// short, single strands, so the style sheet marks those with dashes, which cost less than grooves.
pub view Cord(course: Course, strands: F64, effort: F64 = 0.0, ...g) {
  shown = course.with_slack_shown()
  line = through(shown.marks.map(mark => mark.point))
  width = width_of(strands)
  is_plain = strands == 1.0 and course.length() < 3.0

  <g class="cord" class.plain-strand={is_plain} ...>
    <path class="edge" d={line} stroke-width={width + 0.05}/>
    <path
      class="fiber"
      d={line}
      stroke="hsl({(42.0 - 34.0 * effort).round()} 80% {(66.0 - 8.0 * effort).round()}%)"
      stroke-width={width}
    />
    if not is_plain {
      <path class="twist" d={twists(shown, width)} stroke-width={0.016 + width * 0.09}/>
    }
  </g>
}

// A slanting groove for each turn of the strands. They're at fixed places, so they move with the
// rope.
fn twists(course: Course, width: F64) -> Text {
  pitch = 0.12 + width * 0.45
  var path = "", along = pitch / 2.0
  for i in 1..course.marks.size {
    (from, to) = (course.marks[i - 1], course.marks[i])
    forward = (to.point - from.point).direction()
    slant = (forward + forward.turned()) * width
    groove = "l{spot(slant)}"
    while along < to.along {
      path.add("M{spot(from.point + forward * (along - from.along) - slant / 2.0)}{groove}")
      along += pitch
    }
  }

  path
}
