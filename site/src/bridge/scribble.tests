import ../rules/point { meters }
import ../rules/rope { End, Style }
import ../shapes { arc, deep, shallow, zigzag }
import ./bridge { Bridge }
import ./examples { Example }
import ./helpers { cables_at, course_of, draw, gorge, line, rested, rested_after_all, settle }

// These are in steps of 25 cm, from a meter inside the left cliff.
type Column = Int where 0 <= it <= 56
type Meters = Int where 1 <= it <= 5
type Sag = Int where 1 <= it <= 3
type Drop = Int where 1 <= it <= 32

// A rope that comes down from the upper cable, and is either tied to the lower one or left loose.
type Crosser = hanger(Column) | dangling(Column, Drop)

fn x_of(column: Column) -> F64 { 9.0 + F64(column) / 4.0 }

fn height_at(bridge: Bridge, cable: RopeId, x: F64) -> F64 {
  course = course_of(bridge, cable)
  course.point_at(course.across_from(Point { x, y: 9.0 }, :vertical)).y
}

fn hang_across(edit bridge: Bridge, crosser: Crosser) {
  (x, bottom) = match crosser {
    :hanger(column) => (x_of(column), height_at(bridge, 1, x_of(column)))
    :dangling(column, drop) =>
      (x_of(column), height_at(bridge, 0, x_of(column)) + 0.75 + F64(drop) / 4.0)
  }

  draw(edit bridge, [(x, height_at(bridge, 0, x)), (x, bottom)])
}

// A stroke along the middle of the gap, which swings this share of the way to each cable.
fn along_the_gap(bridge: Bridge, from: Column, to: Column, swing: F64) -> Course {
  line(List.filled_by(to - from + 1, i => {
    x = x_of(from + i)
    (top, bottom) = (height_at(bridge, 0, x), height_at(bridge, 1, x))
    (x, (top + bottom) / 2.0 + (bottom - top) / 2.0 * if i % 2 == 0 { swing } else { -swing })
  }))
}

test "a scribble that's longer than the gap is wide is woven from end to end, whatever crosses it" (
  gap: Meters,
  sag: Sag,
  crossers: [Crosser?; 6],
  start: Column,
  extra: Column,
  is_jagged: Bool,
) {
  set_time_limit(3m)
  var bridge = gorge()
  for y in [6.0, 6.0 + F64(gap)] { draw(edit bridge, arc((8.0, y), (24.0, y), F64(sag))) }
  bridge = rested(bridge.design)

  // The cables aren't settled again, since heavy crossers could close the gap.
  for crosser in crossers.filter_map(it => it) { hang_across(edit bridge, crosser) }

  columns = min(56, 4 * gap + 4 + extra / 2)
  from = start % (57 - columns)
  stroke = along_the_gap(bridge, from, from + columns, if is_jagged { 0.8 } else { 0.0 })
  span = Scribble.find(bridge.design.rigging, bridge.courses(), stroke)?.span
  expect span.map(it => (it.lower, it.upper)) == (1, 0)

  some(Span { from: first, to: last, .. }) = span else return
  for (place, column) in [(first, from), (last, from + columns)] {
    expect course_of(bridge, 1).point_at(meters(place)).x.is_near(x_of(column), 0.1)
  }
}

test "a scribble under a deep cable isn't woven through it to the one above" {
  var bridge = gorge()
  for (y, sag) in [(6.0, 0.2), (7.0, each(1.0, 3.0, 6.0)), (14.5, 0.2)] {
    draw(edit bridge, arc((8.0, y), (24.0, y), sag))
  }

  stroke = line([(9.0, 14.0), (each(13.0, 16.0, 23.0), 14.0)])
  span = Scribble.find(bridge.design.rigging, bridge.courses(), stroke)?.span
  expect span.map(it => (it.lower, it.upper)) == (2, 1)
}

fn point_of(courses: Map<RopeId, Course>, end: End) -> Point {
  :knot(knot) = end else panic("a cord's end isn't knotted")
  courses[knot.rope].point_at(meters(knot.place))
}

// The stroke has to weave upright cords from cable 1 to cable 0, all the way across its own width.
fn expect_woven_upright(bridge: Bridge, style: Style, stroke: Course) {
  var woven = copy bridge
  woven.weave(style, stroke)
  cords = woven.design.rigging.ropes.values().filter(rope => rope.weft is not none)

  // Cords are cut for the ropes at rest, but a scribble is read on them as they're shown.
  (resting, shown) = (bridge.rest.courses(), bridge.courses())
  for cord in cords {
    expect cord.is_cord_between(1, 0)
    expect point_of(resting, cord.finish).x.is_near(point_of(resting, cord.start).x, 0.15)
  }

  // A walkway that comes within 1.5 m of its cable's end is finished off, to a centimeter a cord.
  (lower, drawn) = (shown[1], stroke.marks.map(mark => mark.point.x).sorted())
  for (cord, x, end) in [
    (cords[0], drawn[0], 0.0),
    (cords[cords.size - 1], drawn[drawn.size - 1], lower.length()),
  ] {
    foot = point_of(shown, cord.start)
    is_near_end = (x - lower.point_at(end).x).abs() < 1.5
    is_finished_off = foot.distance_to(lower.point_at(end)) < meters(cords.size)
    expect foot.x.is_near(x, 0.25) or (style == :walkway and is_near_end and is_finished_off)
  }
}

// These are in meters, and a tilt is how much lower the right end is than the left.
type Depth = Int where 0 <= it <= 9
type Tilt = Int where 0 <= it <= 8
type Tenths = Int where 1 <= it <= 9

test "between two level ropes, cords go upright and where they're scribbled, however steep it is" (
  sags: (Depth, Depth),
  gap: Sag,
  tilt: Tilt,
  crossers: [Crosser?; 2],
  start: Column,
  extra: Column,
  height: Tenths,
  is_backward: Bool,
  style: Style,
) {
  set_time_limit(3m)
  var bridge = gorge()
  for (y, sag) in [(6.0, min(sags.0, sags.1)), (6.0 + F64(gap), max(sags.0, sags.1))] {
    draw(edit bridge, arc((8.0, y), (24.0, y + F64(tilt)), 0.3 + F64(sag) * 0.9))
  }

  bridge = rested(bridge.design)
  columns = 4 + extra / 3
  from = start % (57 - columns)
  corners = List.filled_by(columns + 1, i => {
    x = x_of(from + i)
    (top, bottom) = (height_at(bridge, 0, x), height_at(bridge, 1, x))
    (x, top + (bottom - top) * F64(height) / 10.0)
  })

  // A stroke that runs nearly straight down between two hangers is rightly woven between those.
  is_plunging = (corners[columns].1 - corners[0].1).abs() > 3.0 * F64(columns) / 4.0
  for crosser in crossers[..if is_plunging { 1 } else { 2 }].filter_map(it => it) {
    hang_across(edit bridge, crosser)
  }

  expect_woven_upright(bridge, style, line(if is_backward { corners.reversed() } else { corners }))
}

// The two cables that a stroke is taken to be between, and which way it's read.
fn read_as(bridge: Bridge, corners: [(F64, F64)]) -> (List<RopeId>, Reading)? {
  Scribble { span, reading, .. } =
    try Scribble.find(bridge.design.rigging, bridge.courses(), line(corners))
  ([span.lower, span.upper].sorted(), reading)
}

test "between two hangers, it's the scribble that runs down them that's woven between them" {
  var bridge = cables_at([6.0, 11.0])
  for x in [15.0, 17.0] { draw(edit bridge, [(x, 6.3), (x, 11.3)]) }
  settle(edit bridge)
  expect read_as(bridge, [(16.0, 7.0), (16.0, 10.0)]) == some(([2, 3], :facing))
  expect read_as(bridge, zigzag(7.0, 10.5, 14.8, 17.2).map(((y, x)) => (x, y)))
    == some(([2, 3], :facing))
  expect_woven_upright(bridge, :ties, line(zigzag(15.2, 16.8, 7.5, 9.5)))
}

test "a scribble isn't woven from a deep rope's steep side to a hanger" {
  bridge = rested_after_all([shallow, deep, [(12.0, 6.5), (12.0, 12.0)]])
  expect_woven_upright(bridge, :ties, line(zigzag(9.5, 11.5, 8.5, 10.0)))
}

test "a scribble is woven sideways between level ropes that are beside it, and not above and below" {
  bridge = rested_after_all([
    [(8.0, 6.0), (16.0, 6.5), (24.0, 6.0)],
    [(10.0, 6.1), (12.0, 14.0), (15.0, 6.4)],
    [(17.0, 6.4), (20.0, 14.0), (22.0, 6.1)],
  ])

  expect read_as(bridge, [(16.0, 8.5), (16.0, 11.0)]) == some(([1, 2], :facing))
}

// The ropes are straight and side by side, and the scribble has one above it and one below.
test "a rope is level while its ends are further apart across than up or down" {
  (drop, reading) = each((5.8, Reading.upright), (6.2, Reading.facing))
  var bridge = Bridge()
  bridge.draw_cliff(line([(2.0, 4.0), (13.0, 4.0), (13.0, 19.0)]))
  bridge.draw_cliff(line([(30.0, 4.0), (19.0, 4.0), (19.0, 19.0)]))
  for y in [5.0, 7.0] { draw(edit bridge, arc((13.0, y), (19.0, y + drop), 0.2)) }
  expect read_as(bridge, [(14.0, 7.2), (18.0, 11.2)]) == some(([0, 1], reading))
}

test "level ropes are woven up to 12 m apart, and further than that not even sideways" {
  (bottom, is_woven) = each((16.2, true), (16.6, false))
  straight = rested_after_all([
    [(7.8, 4.2), (16.0, 4.6), (24.2, 4.2)],
    [(8.0, bottom - 0.1), (16.0, bottom + 0.3), (24.0, bottom - 0.1)],
  ])

  expect (read_as(straight, zigzag(10.0, 22.0, 8.0, 12.0)) is not none) == is_woven

  plunging = rested_after_all([
    [(7.8, 4.2), (16.0, 4.6), (24.2, 4.2)],
    [(8.0, 8.0), (16.0, 21.0), (24.0, 8.0)],
  ])
  expect read_as(plunging, zigzag(13.0, 15.0, 8.0, 10.0)) is none
  expect_woven_upright(plunging, :ties, line(zigzag(9.0, 10.5, 7.0, 9.0)))
}

// The cradle's second rope is level, but it rises steeply to its knot at x = 14.
test "a scribble is still woven past the steep end of a level rope that crosses its gap" {
  expect read_as(Example.cats_cradle.bridge(), [(11.9, 8.9), (16.4, 8.9)])
    == some(([0, 2], :upright))
}

test "an upright row stops at the end of the shorter rope, whichever that is" {
  (long, short) = each((7.0, 10.0), (10.0, 7.0))
  var bridge = rested_after_all([
    [(8.0, short), (16.0, short + 0.3), (24.0, short)],
    [(4.0, long), (16.0, long + 0.3), (28.0, long)],
  ])

  bridge.weave(:ties, line([(5.0, 8.7), (27.0, 8.7)]))
  ends = bridge.design.rigging.ropes.values()[2..]
    .flat_map(cord => [cord.start, cord.finish].map(end => point_of(bridge.rest.courses(), end).x))
  expect ends.min()?.is_near(8.0, 0.1) == true and ends.max()?.is_near(24.0, 0.25) == true
}

test "a hanger beside a scribble doesn't hide the steep rope that's under it" {
  var bridge =
    rested_after_all([arc((8.0, 6.0), (24.0, 11.0), 0.3), arc((8.0, 7.0), (24.0, 12.0), 3.0)])
  hang_across(edit bridge, :hanger(0))
  expect_woven_upright(bridge, :ties, line([(9.25, 6.65), (10.25, 7.1)]))
}

test "a stroke that follows a very steep gap isn't woven to a rope that dangles beside it" {
  var bridge =
    rested_after_all([arc((8.0, 6.0), (24.0, 14.0), 8.4), arc((8.0, 9.0), (24.0, 17.0), 8.4)])
  corners = [9.0, 10.0].map(x => (x, height_at(bridge, 0, x) + 0.3))
  hang_across(edit bridge, :dangling(0, 13))
  expect_woven_upright(bridge, :ties, line(corners))
}
