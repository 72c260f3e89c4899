import ../rules/point { Point }
import ../rules/weave { weaves_of }
import ../shapes { arc, zigzag }
import ./bridge { Bridge }
import ./helpers {
  cables_at, course_of, draw, gorge, hardest_pull, line, rested, rested_after_all, rope_of, settle,
}
import ./refusal { Refusal }
import ./scribble { is_zigzag }

fn weaves(bridge: Bridge) -> List<Weave> { weaves_of(bridge.design.rigging) }

test "ties are plumb, evenly spaced, and a little shorter than the gap" {
  var bridge = cables_at([8.0, 6.0])
  bridge.weave(:ties, line(zigzag(13.0, 19.0, 6.5, 8.0)))
  [weave] = weaves(bridge) else panic("not one weave")
  expect (weave.span.lower, weave.span.upper, weave.cords.size) == (0, 1, 6)
  for i, id in weave.cords {
    (foot, head) = (course_of(bridge, id).point_at(0.0), course_of(bridge, id).point_at(9.0))
    expect foot.x.is_near(13.0 + 1.2 * F64(i), 0.05) and head.x.is_near(foot.x, 0.02)

    // The gap is 200 cm, and the lower cable sags by 30 to 35 cm here.
    expect 195 <= rope_of(bridge, id).length <= 196
  }
}

test "ties take the lower cable's weight" {
  var bridge = cables_at([6.0, 8.0])
  before = bridge.net.pulls_by_rope().values()
  bridge.weave(:ties, line(zigzag(9.0, 23.0, 6.5, 8.0)))
  after = bridge.net.settled_under([])?.pulls_by_rope().values() else panic("no rest")
  expect after[0] > before[0] * 1.5 and after[1] < before[1] / 2.0
}

test "ties are cut to fit where the lower cable is held down" {
  var bridge = gorge()
  draw(edit bridge, [(8.0, 6.0), (24.0, 6.0)])
  draw(edit bridge, [(8.0, 7.0), (16.0, 15.0), (24.0, 7.0)])
  draw(edit bridge, [(16.0, 15.0), (7.9, 18.5)])
  draw(edit bridge, [(16.0, 15.0), (24.1, 18.5)])
  bridge.weave(:ties, line(zigzag(14.0, 18.0, 7.0, 10.0)))
  expect weaves(bridge).size == 1
  expect bridge.net.settled_under([])?.pulls_by_rope().values().all(pull => pull < 700.0) == true
}

test "a sloppy scribble picks the gap that it's mostly in" {
  for (top, bottom, pair) in [(5.8, 10.6, (1, 0)), (9.6, 11.8, (2, 1))] {
    var bridge = cables_at([6.0, 10.0, 11.0])
    bridge.weave(:ties, line(zigzag(12.0, 20.0, top, bottom)))
    expect weaves(bridge).map(it => (it.span.lower, it.span.upper)) == [pair]
  }
}

test "a walkway is woven between two cables, and not between the hangers that join them" {
  var bridge = cables_at([6.0, 10.0])
  for x in [10.0, 12.0, 14.0, 16.0, 18.0, 20.0, 22.0] { draw(edit bridge, [(x, 6.2), (x, 10.2)]) }
  settle(edit bridge)
  bridge.weave(:walkway, line(zigzag(9.0, 23.0, 6.6, 9.9)))
  expect weaves(bridge).map(it => it.span) == [Span { lower: 1, upper: 0, from: 0, to: 1600 }]
}

test "ties are woven right past a rope that dangles through the gap" {
  var bridge = cables_at([6.0, 10.0])
  draw(edit bridge, [(16.0, 6.3), (16.0, 14.0)])
  settle(edit bridge)
  (left, cords) = each((13.0, 4), (15.0, 3))
  bridge.weave(:ties, line([(left, 8.3), (17.0, 8.3)]))
  expect weaves(bridge).map(it => (it.span.lower, it.span.upper, it.cords.size)) == [(1, 0, cords)]
}

test "a scribble needs a cable on each side, and some width" {
  var bridge = cables_at([6.0, 8.0])
  expect bridge.weave(:ties, line(zigzag(12.0, 20.0, 10.0, 12.0))) fails Refusal.no_span
  expect bridge.weave(:walkway, line([(16.0, 7.0)])) fails Refusal.no_span
}

test "a walkway runs on to the ends of its cable, and weighs on it" {
  var bridge = cables_at([6.0, 7.0])
  bridge.weave(:walkway, line(zigzag(9.0, 23.0, 6.3, 7.0)))
  [weave] = weaves(bridge) else panic("not one weave")
  expect (weave.span.from, weave.span.to, weave.cords.size) == (0, 1600, 33)

  // That's two cables of 16 kg, 33 cords of 0.2 kg and 16 m of floor at 5 kg.
  expect bridge.net.mesh.kilograms.sum().is_near(118.6, 0.2)
}

test "a walkway that runs on to the end of its cable takes in a short one that's there" {
  var bridge = cables_at([6.0, 8.0])
  bridge.weave(:walkway, line([(8.0, 7.5), (8.5, 7.5)]))
  bridge.weave(:walkway, line([(9.25, 7.5), (11.0, 7.5)]))
  expect feet(bridge) == [[0, 50, 100, 150, 200, 250, 300]]
}

test "scribbling again extends a weave, even one that's all that holds its cable" {
  var bridge = cables_at([6.0, 8.0])
  bridge.weave(:ties, line(zigzag(10.0, 16.0, 6.5, 8.0)))
  bridge.weave(:ties, line(zigzag(15.0, 22.0, 6.5, 8.0)))
  expect weaves(bridge).map(it => it.cords.size) == [11]

  bridge.draw_cliff(line([(2.0, 6.0), (8.1, 6.0), (8.1, 6.4), (2.0, 7.0), (2.0, 19.0)]))
  bridge.draw_cliff(line([(30.0, 6.0), (23.9, 6.0), (23.9, 6.4), (30.0, 7.0), (30.0, 19.0)]))
  expect not rope_of(bridge, 1).is_anchored()
  expect bridge.weave(:ties, line(zigzag(15.0, 22.0, 6.5, 8.0))) fails Refusal.already_tied
  bridge.weave(:ties, line(zigzag(15.0, 23.0, 6.5, 8.0)))
  expect weaves(bridge).map(it => it.cords.size) == [12]
}

// Scribbles ties along a level line, and lets the ropes come to rest.
fn tie(edit bridge: Bridge, left: F64, right: F64, y: F64) {
  bridge.weave(:ties, line([(left, y), (right, y)]))
  bridge = rested(bridge.design)
}

fn expect_one_row_like(bridge: Bridge, lengths: [Int], within: Int) {
  [row] = weaves(bridge) else panic("not one weave")
  expect row.cords.size == lengths.size
  for i, id in row.cords {
    expect (rope_of(bridge, id).length - lengths[i]).abs() <= within
  }
}

fn two_vees() -> Bridge {
  rested_after_all([
    [(8.0, 6.0), (16.0, 7.0), (24.0, 6.0)],
    [(8.0, 9.0), (16.0, 11.0), (24.0, 9.0)],
  ])
}

const from_one_stroke = [327, 339, 349, 355, 359, 361, 359, 355, 349, 339, 327]

test "a row that's scribbled in three strokes comes out as it does from one" {
  var at_once = two_vees(), in_three = two_vees()
  tie(edit at_once, 10.0, 22.0, 8.0)
  expect_one_row_like(at_once, from_one_stroke, 0)

  for left in [10.0, 14.0, 18.0] { tie(edit in_three, left, left + 4.0, 8.0) }
  expect_one_row_like(in_three, from_one_stroke, 5)
}

test "two rows that are joined come out as one stroke would make them, with no more ties" {
  var bridge = two_vees()
  for (left, right) in [(10.0, 15.3), (16.7, 22.0)] { tie(edit bridge, left, right, 8.0) }
  expect weaves(bridge).map(it => it.cords.size) == [6, 6]
  tie(edit bridge, 15.0, 17.0, 8.0)
  expect_one_row_like(bridge, from_one_stroke, 5)

  var short = two_vees()
  for (left, right) in [(10.0, 10.5), (12.0, 12.5)] { tie(edit short, left, right, 8.0) }
  tie(edit short, 10.5, 12.0, 8.0)
  expect weaves(short).map(it => it.cords.size) == [3]
}

test "a row with a rope tied to it is tightened just once too" {
  var at_once = two_vees(), grown = two_vees()
  tie(edit at_once, 10.0, 22.0, 8.0)
  tie(edit grown, 10.0, 13.55, 8.0)
  _ = tie_to_cord(edit grown, 2, (10.0, 12.0))
  for right in [16.5, 19.0, 22.4] { tie(edit grown, 13.0, right, 8.0) }
  expect_one_row_like(grown, from_one_stroke, 5)
}

// Undercuts a cliff, so that it only holds the anchor at its lip.
fn undercut(edit bridge: Bridge, face: F64, back: F64) {
  bridge.draw_cliff(line([(back, 6.0), (face, 6.0), (face, 6.4), (back, 7.0), (back, 19.0)]))
  bridge = rested(bridge.design)
}

test "a rope that only ties hold up, or hold by one end, is neither raised nor let down" {
  var bridge = two_vees()
  for left in [9.0, 17.0] { tie(edit bridge, left, left + 6.0, 8.0) }
  undercut(edit bridge, 23.9, 30.0)
  if each(true, false) { undercut(edit bridge, 8.1, 2.0) }
  before = course_of(bridge, 1)
  expect rope_of(bridge, 1).finish == :loose

  tie(edit bridge, 14.0, 18.0, 8.0)
  expect weaves(bridge).size == 1

  // The rope sags in new places between the new ties, which draws its ends in a little.
  drops = before.marks.map(mark => course_of(bridge, 1).point_at(mark.along).y - mark.point.y)
  expect drops.sum() >= 0.0 and drops.all(drop => -0.05 < drop < 0.3)
}

// Ropes 1 and 2 dangle from cable 0, at x = 14 and x = 16, so neither is the lower.
fn side_by_side() -> Bridge {
  var bridge = cables_at([6.0])
  for x in [14.0, 16.0] { draw(edit bridge, [(x, 6.3), (x, 18.0)]) }
  settle(edit bridge)
  bridge
}

test "scribbling again between two ropes that hang side by side makes one row" {
  var bridge = side_by_side()
  for bottom in [12.0, 14.0] {
    bridge.weave(:ties, line([(15.0, 8.0), (15.0, bottom)]))
    settle(edit bridge)
  }

  expect weaves(bridge).map(it => it.cords.size) == [6]
}

// Draws a rope from the middle of a cord to this point, and gives its id.
fn tie_to_cord(edit bridge: Bridge, cord: RopeId, to: (F64, F64)) -> RopeId {
  course = course_of(bridge, cord)
  middle = course.point_at(course.length() / 2.0)
  id = bridge.design.rigging.next_id
  draw(edit bridge, [(middle.x, middle.y), to])
  expect rope_of(bridge, id).start.is_on(cord)
  id
}

test "weaving more ties leaves a knot that's on one of the row's ties" {
  var bridge = gorge()
  for y in [6.0, 11.0] { draw(edit bridge, arc((8.0, y), (24.0, y), 1.5)) }
  settle(edit bridge)
  bridge.weave(:ties, line([(12.0, 9.0), (16.0, 9.5)]))
  _ = tie_to_cord(edit bridge, 2, (8.0, 9.0))
  before = copy bridge.design.rigging.ropes

  bridge.weave(:ties, line([(16.0, 9.5), (20.0, 9.0)]))
  for id, rope in before { expect rope_of(bridge, id) == rope }
  expect weaves(bridge).map(it => it.cords.size) == [7]
}

// Where each row's cords are along its lower cable.
fn feet(bridge: Bridge) -> List<List<Int>> {
  weaves(bridge).map(row => row.cords.map(id => match rope_of(bridge, id).start {
    :knot(foot) => Int(foot.place)
    else => panic("a cord has no foot")
  }))
}

test "a row with a rope hanging from it grows both ways at its own gap, and takes in a bare row" {
  var bridge = cables_at([6.0, 8.0])
  bridge.weave(:ties, line([(15.0, 7.0), (17.0, 7.0)]))
  bridge.weave(:ties, line([(19.0, 7.0), (20.5, 7.0)]))
  expect feet(bridge) == [[701, 801, 901], [1101, 1251]]
  dangling = tie_to_cord(edit bridge, 3, (16.5, 12.0))

  bridge.weave(:ties, line([(12.5, 7.0), (19.5, 7.0)]))
  expect feet(bridge) == [[501, 601, 701, 801, 901, 1001, 1101, 1201]]
  expect rope_of(bridge, dangling).start.is_on(3)
}

test "a row with a rope tied to it grows, whichever of two dangling ropes is now the lower" {
  var bridge = side_by_side()
  bridge.weave(:ties, line([(15.0, 8.0), (15.0, 12.0)]))
  settle(edit bridge)
  [row] = weaves(bridge) else panic("not one weave")
  hanging = tie_to_cord(edit bridge, row.cords[0], (15.0, 7.0))

  bridge.weave(:ties, line([(15.0, 9.0), (15.0, 15.0)]))
  expect weaves(bridge).map(it => (it.span.lower, it.cords.size)) == [(row.span.lower, 6)]
  expect rope_of(bridge, hanging).start.is_on(row.cords[0])
}

test "a scribble is refused if it could only be woven by undoing a knot" {
  var bridge = cables_at([6.0, 8.0])
  bridge.weave(:ties, line([(11.0, 7.0), (13.0, 7.0)]))
  bridge.weave(:ties, line([(18.0, 7.0), (20.0, 7.0)]))
  for (cord, x) in [(2, 11.0), (5, 18.0)] { _ = tie_to_cord(edit bridge, cord, (x, 12.0)) }
  before = copy bridge.design

  expect bridge.weave(:ties, line([(10.5, 7.0), (13.5, 7.0)])) fails Refusal.already_tied
  expect bridge.weave(:ties, line([(12.0, 7.0), (19.0, 7.0)])) fails Refusal.knotted_rows
  expect bridge.design == before
}

test "a walkway with a rope tied to it is refused for that reason, if it has no room to grow" {
  var bridge = cables_at([6.0, 8.0])
  bridge.weave(:walkway, line([(11.0, 7.0), (13.0, 7.0)]))
  _ = tie_to_cord(edit bridge, 2, (11.0, 12.0))
  expect bridge.weave(:walkway, line([(11.0, 7.0), (13.2, 7.0)])) fails Refusal.no_room_to_grow
}

test "a scribble within a row adds no tie, even where a fresh row would have more" {
  var bridge = cables_at([6.0, 8.0])
  tie(edit bridge, 11.0, 12.7, 7.0)
  hanging = tie_to_cord(edit bridge, 2, (11.0, 12.0))
  tie(edit bridge, 12.0, 20.0, 7.0)
  bridge.untie([hanging])
  expect feet(bridge) == [[301, 471, 641, 811, 981, 1151]]
  expect tie(edit bridge, 11.5, 19.0, 7.0) fails Refusal.already_tied
}

test "a weave comes away whole, with one of its cords or with a cable" {
  var bridge = cables_at([6.0, 8.0])
  bridge.weave(:ties, line(zigzag(10.0, 16.0, 6.5, 8.0)))
  for (untied, left) in [(4, [0, 1][..]), (0, [1][..]), (1, [0][..])] {
    var after = copy bridge
    after.untie([untied])
    expect after.design.rigging.ropes.keys() == left
  }
}

test "ties and a walkway can share a stretch, and untying one leaves the other" {
  var bridge = cables_at([6.0, 8.0])
  for style in [Style.ties, :walkway] { bridge.weave(style, line([(12.0, 7.5), (18.0, 7.5)])) }
  expect weaves(bridge).map(it => (it.style, it.cords.size)) == [(:ties, 6), (:walkway, 13)]

  before = weaves(bridge)
  bridge.untie([before[0].cords[3]])
  expect weaves(bridge) == before[1..]
}

test "only a walkway has a floor, and only on its own stretch of the lower cable" {
  var bridge = cables_at([6.0, 8.0])
  bridge.weave(:ties, line([(18.0, 7.5), (22.0, 7.5)]))
  bridge.weave(:walkway, line([(12.0, 7.5), (16.0, 7.5)]))
  deck = bridge.net.mesh.links.filter(link => link.is_deck)
  expect deck.sum(link => link.length).is_near(4.0, 0.05)
  expect deck.all(link => link.rope == 1 and 11.9 < bridge.net.pose.points[link.from].x < 16.0)
}

expect is_zigzag(line(zigzag(10.0, 14.0, 6.0, 7.0)))
expect not is_zigzag(line([(8.0, 6.0), (12.0, 12.0), (16.0, 6.0), (20.0, 12.0), (24.0, 6.0)]))

// These are in steps of a 64th of the way along a gap.
type Column = Int where 0 <= it <= 64
type Move = scribble(Style, Column, Column) | tie_to(u8) | untie(u8)

// How the two ropes hang. A row is woven upright between the first kind, and sideways between the
// second.
type Pair = one_above_another | side_by_side

fn spot_in(bridge: Bridge, pair: Pair, column: Column) -> (F64, F64) {
  if pair == :one_above_another { return (8.0 + F64(column) / 4.0, 7.5) }
  along = 1.0 + F64(column) / 6.4
  middle = course_of(bridge, 1).point_at(along).toward(course_of(bridge, 2).point_at(along), 0.5)
  (middle.x, middle.y)
}

fn make(edit bridge: Bridge, pair: Pair, move: Move) {
  ids = bridge.design.rigging.ropes.keys()
  added = ids[if pair == :one_above_another { 2 } else { 3 }..]
  match move {
    :scribble(style, from, to) =>
      bridge.weave(style, line([from, to].map(column => spot_in(bridge, pair, column))))
    :tie_to(choice) => {
      middle = course_of(bridge, ids[Int(choice) % ids.size]).point_at(0.9)
      draw(edit bridge, [(middle.x, middle.y), (middle.x, middle.y + 0.6)])
    }
    :untie(choice) => bridge.untie(added.filter(id => id % 7 == Int(choice) % 7))
  } catch refusal {
    expect refusal != :too_taut
  }
}

// The places where a row's cords are tied to a cable.
fn places_on(bridge: Bridge, row: Weave, cable: RopeId) -> List<Int> {
  row.cords.flat_map(
    id => [rope_of(bridge, id).start, rope_of(bridge, id).finish].filter_map(
      end => if end is :knot(knot) and knot.rope == cable { some(Int(knot.place)) } else { none }
    )
  )
}

fn share_a_stretch(bridge: Bridge, a: Weave, b: Weave, cable: RopeId) -> Bool {
  (ours, theirs) = (places_on(bridge, a, cable), places_on(bridge, b, cable))
  ours.any(our => theirs.any(their => our <= their))
    and ours.any(our => theirs.any(their => our >= their))
}

fn expect_sound_rows(bridge: Bridge) {
  // A cord that wasn't in a row would be neither drawn nor listed.
  expect weaves(bridge).sum(row => row.cords.size)
    == bridge.design.rigging.ropes.count((_, rope) => rope.weft is not none)

  for places in feet(bridge) {
    gap = places[1] - places[0]
    expect gap > 0 and every i in 1..places.size { places[i] - places[i - 1] == gap }
  }

  // No stretch between two cables is woven twice in the same style, whichever is the lower.
  rows = weaves(bridge)
  for i, a in rows {
    for b in rows[..i] {
      if a.style != b.style or places_on(bridge, b, a.span.upper).is_empty() { continue }
      expect not share_a_stretch(bridge, a, b, a.span.lower)
    }
  }
}

test "rows stay whole and evenly spaced, however they're scribbled on, tied to and untied" (
  moves: [Move; 8],
) {
  set_time_limit(3m)
  pair = each(Pair.one_above_another, Pair.side_by_side)
  var bridge = if pair == :one_above_another { cables_at([6.0, 8.0]) } else { side_by_side() }
  for move in moves {
    make(edit bridge, pair, move)
    if pair == :side_by_side { bridge = rested(bridge.design) }

    expect_sound_rows(bridge)
  }
}

type Sag = Int where 1 <= it <= 3

// The ties from `first_new` on have to be those that one stroke would cut, at the same places, in
// this drawing with their whole row untied.
fn expect_tightened_once(bridge: Bridge, first_new: RopeId, is_held_down: Bool) {
  row = weaves(bridge).first_where(it => it.cords.has(first_new)) else panic("nothing was woven")
  var untied = copy bridge
  untied.untie(row.cords)

  added = Weave { ..row, cords: row.cords.filter(id => id >= first_new) }
  (weft, places) = (Weft { style: :ties, weave: row.id }, places_on(bridge, added, row.span.lower))
  one_stroke = Plan { span: row.span, reading: :upright, weft, places: places, replaced: [] }
  is_snug = not is_held_down
    or added.cords.map(id => rope_of(bridge, id)) != one_stroke.cords(untied.rest.courses())
  if is_snug {
    expect added.cords.map(id => rope_of(bridge, id))
      == one_stroke.cords(untied.rest.courses(), lift: 0.15)
    expect hardest_pull(bridge) <= 2.0 * hardest_pull(untied) + 200.0
  }
}

test "however a row comes together, a scribble either adds ties that are tightened once, or none" (
  sags: (Sag, Sag),
  is_held_down: Bool,
  has_knot: Bool,
  scribbles: [(Column, Column); 5],
) {
  set_time_limit(3m)
  var bridge = gorge()
  draw(edit bridge, arc((8.0, 6.0), (24.0, 6.0), F64(sags.0) / 2.0))
  draw(edit bridge, arc((8.0, 9.0), (24.0, 9.0), F64(sags.1)))
  for x in [7.9, 24.1] {
    if is_held_down { draw(edit bridge, [(16.0, 9.0 + F64(sags.1)), (x, 15.0)]) }
  }

  bridge = rested(bridge.design)
  for (from, to) in scribbles {
    before = copy bridge
    tie(edit bridge, 9.0 + F64(from) / 4.6, 9.0 + F64(to) / 4.6, 8.5) catch refusal {
      expect refusal != :too_taut
      continue
    }

    first_new = before.design.rigging.next_id
    expect bridge.design.rigging.ropes.size > before.design.rigging.ropes.size
      or weaves(bridge).size < weaves(before).size
    expect_tightened_once(bridge, first_new, is_held_down)
    if has_knot and weaves(before).is_empty() {
      middle = course_of(bridge, first_new).point_at(1.0)
      _ = tie_to_cord(edit bridge, first_new, (middle.x, middle.y + 1.5))
      bridge = rested(bridge.design)
    }
  }
}

// The cords of a drawing's one walkway, from left to right.
fn walkway_of(bridge: Bridge) -> List<Rope> {
  [row] = weaves(bridge).filter(it => it.style == :walkway) else panic("not one walkway")
  row.cords.map(id => Rope { ..rope_of(bridge, id), weft: none })
}

// Scribbles a walkway along the middle of the gap, and lets the ropes come to rest.
fn lay(edit bridge: Bridge, from: Column, to: Column) {
  middles = List.filled_by(9, i => {
    spot = Point { x: 8.1 + (F64(from) + F64(to - from) * F64(i) / 8.0) / 4.05 }
    heights = [0, 1].filter_map(id => course_of(bridge, id).depth_under(spot))
    Point { ..spot, y: (heights[0] + heights[1]) / 2.0 }
  })

  bridge.weave(:walkway, Course.through(middles))
  bridge = rested(bridge.design)
}

test "whatever was laid before it, a walkway from end to end has the very cords of one stroke" (
  sags: (Sag, Sag),
  has_ties: Bool,
  earlier: [(Column, Column); 3],
) {
  set_time_limit(3m)
  var at_once = rested_after_all([
    arc((8.0, 6.0), (24.0, 6.0), F64(sags.0)),
    arc((8.0, 9.0), (24.0, 9.0), F64(sags.1) + 1.0),
  ])

  if has_ties { tie(edit at_once, 10.0, 14.0, 9.0) }

  var in_parts = copy at_once
  for (from, to) in earlier {
    lay(edit in_parts, from, to) catch refusal { expect refusal == :no_span }
  }

  lay(edit at_once, 0, 64)
  lay(edit in_parts, 0, 64)
  expect walkway_of(in_parts) == walkway_of(at_once)
}

test "a walkway with a rope tied to it gains the cords that one stroke would cut" {
  var grown = two_vees()
  lay(edit grown, 0, 28)
  kept = walkway_of(grown)
  _ = tie_to_cord(edit grown, 6, (10.0, 13.0))
  lay(edit grown, 20, 64)
  expect walkway_of(grown)[..kept.size] == kept

  // The new cords just span the gap that there was before the walkway, and aren't pulled snug.
  courses = two_vees().courses()
  for cord in walkway_of(grown)[kept.size..] {
    (:knot(foot), :knot(head)) = (cord.start, cord.finish) else panic("a cord isn't knotted")
    gap = courses[1].point_at(meters(foot.place))
      .distance_to(courses[0].point_at(meters(head.place)))
    expect meters(cord.length).is_near(gap, 0.011)
  }
}

test "a rope that only a walkway holds up, or holds by one end, stays where it is as that grows" {
  var bridge = two_vees()
  for (from, to) in [(0, 28), (36, 64)] { lay(edit bridge, from, to) }
  undercut(edit bridge, 23.9, 30.0)
  if each(true, false) { undercut(edit bridge, 8.1, 2.0) }
  before = course_of(bridge, 1)
  expect rope_of(bridge, 1).finish == :loose and weaves(bridge).size == 2

  lay(edit bridge, 24, 40)
  expect weaves(bridge).size == 1
  expect before.marks.all(
    mark => course_of(bridge, 1).point_at(mark.along).distance_to(mark.point) < 0.3
  )
}
