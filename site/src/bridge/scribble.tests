import ../rules/point { meters }
import ../rules/rope { End, Style }
import ./bridge { Bridge }
import ./helpers { arc, course_of, draw, gorge, line, rope_of, zigzag }

// These are in steps of 25 cm, from a meter inside the left cliff.
type Column = Int where 0 <= it <= 56
type Meters = Int where 1 <= it <= 5
type Sag = Int where 1 <= it <= 3
type Drop = Int where 1 <= it <= 32

// A rope that comes down from the upper cable, and is either tied to the lower one or left loose.
type Crosser = hanger(Column) | dangling(Column, Drop)

fn x_of(column: Column) -> F64 { 9.0 + F64(column) / 4.0 }

fn height_at(bridge: Bridge, cable: RopeId, x: F64) -> F64 {
  course = course_of(bridge, cable)
  course.point_at(course.across_from(Point { x, y: 9.0 }, Point { x: 1.0 })).y
}

fn hang_across(edit bridge: Bridge, crosser: Crosser) {
  (x, bottom) = match crosser {
    :hanger(column) => (x_of(column), height_at(bridge, 1, x_of(column)))
    :dangling(column, drop) =>
      (x_of(column), height_at(bridge, 0, x_of(column)) + 0.75 + F64(drop) / 4.0)
  }

  draw(edit bridge, [(x, height_at(bridge, 0, x)), (x, bottom)])
}

// A stroke along the middle of the gap, which swings this share of the way to each cable.
fn along_the_gap(bridge: Bridge, from: Column, to: Column, swing: F64) -> Course {
  line(List.filled_by(to - from + 1, i => {
    x = x_of(from + i)
    (top, bottom) = (height_at(bridge, 0, x), height_at(bridge, 1, x))
    (x, (top + bottom) / 2.0 + (bottom - top) / 2.0 * if i % 2 == 0 { swing } else { -swing })
  }))
}

// A scribble that's shorter than that may be meant for the gap between two hangers.
test "a scribble that's longer than the gap is wide is woven from end to end, whatever crosses it" (
  gap: Meters,
  sag: Sag,
  crossers: [Crosser?; 6],
  start: Column,
  extra: Column,
  is_jagged: Bool,
) {
  set_time_limit(3m)
  var bridge = gorge()
  for y in [6.0, 6.0 + F64(gap)] { draw(edit bridge, arc((8.0, y), (24.0, y), F64(sag))) }
  bridge = Bridge.at_rest(copy bridge.design) else panic("no rest")

  // The cables aren't settled again, since heavy crossers could close the gap.
  for crosser in crossers.filter_map(it => it) { hang_across(edit bridge, crosser) }

  columns = min(56, 4 * gap + 4 + extra / 2)
  from = start % (57 - columns)
  stroke = along_the_gap(bridge, from, from + columns, if is_jagged { 0.8 } else { 0.0 })
  span = Scribble.find(bridge.design.rigging, bridge.courses(), stroke)?.span
  expect span.map(it => (it.lower, it.upper)) == (1, 0)

  some(Span { from: first, to: last, .. }) = span else return
  for (place, column) in [(first, from), (last, from + columns)] {
    expect course_of(bridge, 1).point_at(meters(place)).x.is_near(x_of(column), 0.1)
  }
}

test "a scribble under a deep cable isn't woven through it to the one above" {
  var bridge = gorge()
  for (y, sag) in [(6.0, 0.2), (7.0, each(1.0, 3.0, 6.0)), (14.5, 0.2)] {
    draw(edit bridge, arc((8.0, y), (24.0, y), sag))
  }

  stroke = line([(9.0, 14.0), (each(13.0, 16.0, 23.0), 14.0)])
  span = Scribble.find(bridge.design.rigging, bridge.courses(), stroke)?.span
  expect span.map(it => (it.lower, it.upper)) == (2, 1)
}

fn point_of(bridge: Bridge, end: End) -> Point {
  :knot(knot) = end else panic("a cord's end isn't knotted")
  course_of(bridge, knot.rope).point_at(meters(knot.place))
}

// The stroke has to weave upright cords from cable 1 to cable 0, all the way across its own width.
fn expect_woven_upright(bridge: Bridge, style: Style, stroke: Course) {
  var woven = copy bridge
  woven.weave(style, stroke)
  cords = woven.design.rigging.ropes.values().filter(rope => rope.weft is not none)
  for cord in cords {
    expect cord.is_cord_between(1, 0)
    expect point_of(bridge, cord.finish).x.is_near(point_of(bridge, cord.start).x, 0.15)
  }

  // A walkway that comes within 1.5 m of its cable's end is finished off.
  (lower, drawn) = (course_of(bridge, 1), stroke.marks.map(mark => mark.point.x).sorted())
  for (cord, x, end) in [
    (cords[0], drawn[0], 0.0),
    (cords[cords.size - 1], drawn[drawn.size - 1], lower.length()),
  ] {
    foot = point_of(bridge, cord.start)
    is_near_end = (x - lower.point_at(end).x).abs() < 1.5
    expect foot.x.is_near(x, 0.25)
      or (style == :walkway and is_near_end and foot == lower.point_at(end))
  }
}

// These are in meters, and a tilt is how much lower the right end is than the left.
type Depth = Int where 0 <= it <= 9
type Tilt = Int where 0 <= it <= 8
type Tenths = Int where 1 <= it <= 9

test "between two level ropes, cords go upright and where they're scribbled, however steep it is" (
  sags: (Depth, Depth),
  gap: Sag,
  tilt: Tilt,
  crossers: [Crosser?; 2],
  start: Column,
  extra: Column,
  height: Tenths,
  is_backward: Bool,
  style: Style,
) {
  set_time_limit(3m)
  var bridge = gorge()
  for (y, sag) in [(6.0, min(sags.0, sags.1)), (6.0 + F64(gap), max(sags.0, sags.1))] {
    draw(edit bridge, arc((8.0, y), (24.0, y + F64(tilt)), 0.3 + F64(sag) * 0.9))
  }

  bridge = Bridge.at_rest(copy bridge.design) else panic("no rest")
  columns = 4 + extra / 3
  from = start % (57 - columns)
  corners = List.filled_by(columns + 1, i => {
    x = x_of(from + i)
    (top, bottom) = (height_at(bridge, 0, x), height_at(bridge, 1, x))
    (x, top + (bottom - top) * F64(height) / 10.0)
  })

  for crosser in crossers.filter_map(it => it) { hang_across(edit bridge, crosser) }
  expect_woven_upright(bridge, style, line(if is_backward { corners.reversed() } else { corners }))
}
