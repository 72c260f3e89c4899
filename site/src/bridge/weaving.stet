// Cuts the cords for a weave.
import ../rules/course { Course }
import ../rules/point { centimeters, meters }
import ../rules/rigging { Rigging }
import ../rules/rope { Knot, Rope, RopeId, Style, Weft, length_to_reach, longest_rope }
import ../rules/weave { Span, Weave, even_places, spacing_of }

// A walkway that stops this many centimeters short of its cable's end is finished off.
const last_stretch = 150

// Ties are pulled snug, or they'd hang slack and carry nothing. They take up this share of the
// lower cable's sag.
pub const snug = 0.15

// Widens a span over the weaves like it that it meets, and gives their cords.
pub fn merged(span: Span, style: Style, weaves: [Weave]) -> (Span, List<RopeId>) {
  var whole = span, replaced = List<RopeId>()
  for weave in weaves {
    other = weave.span
    is_alike = weave.style == style and other.lower == span.lower and other.upper == span.upper
    if is_alike and max(other.from, span.from) - min(other.to, span.to) <= spacing_of(style) {
      whole = whole.joined(other)
      replaced.extend(weave.cords)
    }
  }

  (whole, replaced)
}

// The cords are evenly spaced along the lower cable, and each runs straight across to the upper.
// With a `lift`, they're cut short enough to raise the lower one.
pub fn cords(
  rigging: Rigging,
  courses: Map<RopeId, Course>,
  span: Span,
  style: Style,
  lift: F64 = 0.0,
) -> List<Rope> {
  lower = courses.get(span.lower) else panic("a span has no lower cable")
  upper = courses.get(span.upper) else panic("a span has no upper cable")
  (from, to) = finished_off(span, style, centimeters(lower.length()))
  run = lower.point_at(meters(to)) - lower.point_at(meters(from))
  chord = Course.through([lower.point_at(0.0), lower.point_at(lower.length())])
  weft = Weft { style, weave: rigging.next_id }
  even_places(from, to, spacing_of(style)).map(place => {
    foot = lower.point_at(meters(place))
    head = centimeters(upper.across_from(foot, run))
    gap = foot.distance_to(upper.point_at(meters(head)))
    taken_up = min(chord.distance_to(foot), 2.0 * gap) * lift
    Rope {
      length: length_to_reach(gap - taken_up) else longest_rope,
      start: :knot(Knot { rope: span.lower, place }),
      finish: :knot(Knot { rope: span.upper, place: head }),
      weft,
    }
  })
}

fn finished_off(span: Span, style: Style, length: Int) -> (Int, Int) {
  if style != :walkway { return (span.from, span.to) }
  (
    if span.from < last_stretch { 0 } else { span.from },
    if length - span.to < last_stretch { length } else { span.to },
  )
}
