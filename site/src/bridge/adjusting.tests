import ../crossing/ledger { grass_needed }
import ../crossing/route { Route }
import ../crossing/survey { Survey }
import ../rules/point { Point }
import ../rules/rope { Anchor, Knot, Weft }
import ../rules/strands { Rating }
import ../shapes { vee }
import ./bridge { Bridge }
import ./tying { Draft }
import ./helpers {
  cables_at, course_of, draw, gorge, hardest_pull, line, rested, rested_after_each, rope_of,
}

const straight = [(8.0, 6.0), (24.0, 6.0)]

fn ratings(bridge: Bridge) -> Map<RopeId, Rating> {
  var survey = Survey(bridge.rest, Route.find(bridge.design, bridge.rest, :villager), :villager)
  while not survey.is_done() { survey.step() }
  survey.ratings()
}

fn meters_of_strand(bridge: Bridge) -> Int? {
  grass_needed(bridge.design.rigging, ratings(bridge))?.ceil_div(100)
}

// The load is with the villager crossing, and has to be right to within 2 kg.
fn expect_rating(bridge: Bridge, id: RopeId, load: Int, strands: Int) {
  rating = ratings(bridge)[id]
  expect (rating.load - load).abs() <= 2 and rating.strands == strands
}

// Where other ropes are tied to this one, in order along it.
fn knots_on(bridge: Bridge, host: RopeId) -> List<Int> {
  bridge.design.rigging.ropes.values()
    .flat_map(rope => [rope.start, rope.finish].filter_map(end => place_on(end, host)))
    .sorted()
}

fn place_on(end: End, host: RopeId) -> Int? {
  if end is :knot(knot) and knot.rope == host { Int(knot.place) } else { none }
}

fn row_sizes(bridge: Bridge) -> List<Int> {
  weaves_of(bridge.design.rigging).map(row => Int(row.cords.size))
}

test "paying out and taking in leave each knot on its own bit of rope" {
  var bridge = rested_after_each([vee, [(8.6, 6.85), (8.6, 9.85)], [(16.0, 11.3), (16.0, 14.3)]])
  (before, knots) = (copy bridge.design, knots_on(bridge, 0))
  expect (knots[0] - 100).abs() <= 5 and (knots[1] - 1000).abs() <= 5

  bridge.pay_out(0, 100)
  expect rope_of(bridge, 0).length == 2100 and knots_on(bridge, 0) == knots.map(it => it + 50)
  bridge.pay_out(0, -100)
  expect bridge.design == before

  expect bridge.pay_out(0, -240) fails Refusal.passes_knot
  bridge.pay_out(0, -160)
  expect rope_of(bridge, 0).length == 1840 and knots_on(bridge, 0) == knots.map(it => it - 80)
  expect_rating(bridge, 0, 80, 4)
}

// Hangs a meter of rope at exactly this place.
fn hang_from(edit bridge: Bridge, rope: RopeId, place: Int) {
  course = line([(16.0, 10.0), (16.0, 11.0)])
  bridge.hang(Draft { course, start: :knot(Knot { rope, place }), finish: :loose })
}

test "a rope with one tied end is adjusted there, and a knot can end up right on that end" {
  (corners, paid, taken) = each(
    ([(8.0, 8.0), (12.0, 8.0)], [300, 500], [0, 200]),
    ([(12.0, 8.0), (8.0, 8.0)], [0, 200], [0, 200]),
  )

  var bridge = rested_after_each([corners])
  for place in if rope_of(bridge, 0).start == :loose { [0, 200] } else { [200, 400] } {
    hang_from(edit bridge, 0, place)
  }

  bridge.pay_out(0, 100)
  expect knots_on(bridge, 0) == paid
  bridge.pay_out(0, -300)
  expect knots_on(bridge, 0) == taken and rope_of(bridge, 0).length == 200
  expect bridge.pay_out(0, -10) fails Refusal.passes_knot
}

test "a rope that only hangs by what's tied to it is adjusted by half at each end" {
  var bridge = rested_after_each([vee])
  draw(edit bridge, [(16.0, 11.3), (16.0, 15.3)])
  draw(edit bridge, [(16.0, 12.3), (24.0, 12.3)])
  bridge.untie([0])
  bridge.pay_out(1, 60)
  expect knots_on(bridge, 1).map(it => (it - 130).abs() <= 2) == [true]
}

test "a walkway on straight ropes is eased, and keeps its cords as they were cut" {
  var bridge = rested_after_each([[(8.0, 4.6), (24.0, 4.6)], straight])
  bridge.weave(:walkway, line([(8.0, 5.3), (24.0, 5.3)]))
  expect meters_of_strand(bridge) == 1850
  bridge.pay_out(1, 50)
  expect_rating(bridge, 0, 2156, 87)
  expect_rating(bridge, 1, 50, 2)
  bridge.pay_out(0, 50)
  expect_rating(bridge, 0, 108, 5)
  expect_rating(bridge, 1, 219, 9)
  expect meters_of_strand(bridge) == 279
  for cable in [0, 1] {
    expect knots_on(bridge, cable) == List.filled_by(33, i => 25 + 50 * i)
  }

  for cord in 2..35 { expect rope_of(bridge, cord).length == 140 }
}

fn slack_cables() -> Bridge {
  rested_after_each([
    [(8.0, 4.6), (16.0, 8.6), (24.0, 4.6)],
    [(8.0, 6.0), (16.0, 10.0), (24.0, 6.0)],
  ])
}

test "cords that are taken in past an end come away, and the rest of their row stays" {
  var bridge = slack_cables()
  bridge.weave(:walkway, line([(8.0, 5.3), (12.0, 7.9), (16.0, 8.8), (20.0, 7.9), (24.0, 5.3)]))
  expect knots_on(bridge, 1) == List.filled_by(37, i => 49 * i)
  bridge.pay_out(1, -120)
  expect rope_of(bridge, 1).length == 1669 and row_sizes(bridge) == [34]
  expect knots_on(bridge, 1) == List.filled_by(34, i => 38 + 49 * i)
  expect_rating(bridge, 0, 18, 1)
  expect_rating(bridge, 1, 212, 9)
}

// Cords 2, 3 and 4 are at 0, 46 and 92 cm along rope 1.
fn short_row() -> Bridge {
  var bridge = slack_cables()
  bridge.weave(:walkway, line([(8.0, 5.3), (8.7, 6.0)]))
  expect knots_on(bridge, 1) == [0, 46, 92]
  bridge
}

test "a row can be left with two cords, but its last one comes away too" {
  var bridge = short_row()
  bridge.pay_out(1, -90)
  expect row_sizes(bridge) == [2] and knots_on(bridge, 1) == [1, 47]
  bridge.pay_out(1, -10)
  expect bridge.design.rigging.ropes.keys() == [0, 1]
}

test "no cord that has a rope tied to it is taken away, even as the last of its row" {
  (cord, most) = each((2, 0), (3, 90), (4, 90))
  var bridge = short_row()
  hang_from(edit bridge, cord, 70)
  bridge.pay_out(1, -most)
  expect bridge.pay_out(1, -10) fails Refusal.knotted_cord
}

test "a row whose cords cross isn't left with a hole, though it can lose all that leads to one" {
  var rigging = copy slack_cables().design.rigging
  for i, head in [40, 10, 200, 250, 300] {
    _ = rigging.add(Rope {
      length: 300,
      start: :knot(Knot { rope: 1, place: 100 + 50 * i }),
      finish: :knot(Knot { rope: 0, place: head }),
      weft: Weft { style: :walkway, weave: 2 },
    })
  }

  expect paid_out(rigging, 0, -30) fails Refusal.uneven_row
  expect paid_out(rigging, 0, -90).ropes.keys() == [0, 1, 4, 5, 6]
}

test "a rope can be adjusted to half a meter or to 80 m, and no further" {
  var bridge = rested_after_each([[(8.0, 8.0), (10.0, 8.0)]])
  for amount in [-160, -500] {
    expect bridge.pay_out(0, amount) fails Refusal.too_little_left
  }

  bridge.pay_out(0, -150)
  expect bridge.pay_out(0, 7960) fails Refusal.too_long
  bridge.pay_out(0, 7950)
  expect rope_of(bridge, 0).length == 8000
}

test "paying out stops at 700 m in all" {
  var bridge = gorge()
  for _ in 0..34 { draw(edit bridge, vee) }
  bridge.pay_out(0, 2000)
  expect bridge.pay_out(1, 10) fails Refusal.out_of_grass
}

// A straight rope, with 420 m hanging from its middle as ropes 1 to 6, and a meter as rope 7. Rope
// 8 has an anchor of its own.
fn laden() -> Bridge {
  var bridge = rested_after_each([straight])
  for id in 1..=7 {
    hang_from(edit bridge, 0, 800)
    if id < 7 { bridge.pay_out(id, 6900) }
  }

  draw(edit bridge, [(8.0, 12.0), (10.0, 12.0)])
  bridge
}

test "an adjustment can raise the hardest pull up to 5 tonnes, and not past that" {
  set_time_limit(1m)
  var bridge = laden()
  for _ in 0..30 {
    bridge.pay_out(7, 100) catch refusal { expect refusal == :overstrained }
  }

  // Each meter adds 8 kg.
  expect 4992.0 < hardest_pull(bridge) <= 5000.0
}

test "ropes that are over 5 tonnes can be eased or left as they are, but not pulled harder" {
  set_time_limit(1m)
  var bridge = laden()
  draw(edit bridge, [(16.0, 6.2), (16.0, 80.0)])
  expect bridge.pay_out(7, 10) fails Refusal.overstrained
  for amount in [7000, -10, 10, -6000] { bridge.pay_out(8, amount) }
  bridge.pay_out(1, -100)
  expect hardest_pull(bridge) > 5000.0
}

fn drop_end(edit bridge: Bridge, id: RopeId, tip: Tip, at: (F64, F64)) {
  bridge.move_end(id, tip, bridge.grip_for(id, Point { x: at.0, y: at.1 }, 0.5))
}

fn lowest_point(bridge: Bridge, id: RopeId) -> Point {
  bridge.rest.courses()[id].marks.max_by(mark => mark.point.y)?.point else panic("no marks")
}

test "an end goes to another anchor if it can reach, or is left loose, and then the rope falls" {
  var bridge = rested_after_each([vee])
  expect drop_end(edit bridge, 0, :finish, (29.0, 6.0)) fails Refusal.too_taut

  drop_end(edit bridge, 0, :finish, (24.0, 10.0))
  expect rope_of(bridge, 0).length == 2000
  expect lowest_point(bridge, 0).distance_to(Point { x: 17.5, y: 13.25 }) < 0.3
  expect_rating(bridge, 0, 76, 4)

  // A loose end swings from where it was dropped.
  drop_end(edit bridge, 0, :finish, (16.0, 3.0))
  expect course_of(bridge, 0).point_at(20.0).distance_to(Point { x: 16.0, y: 3.0 }) < 0.3
  expect rope_of(bridge, 0).finish == :loose
    and Route.find(bridge.design, bridge.rest, :villager) is none

  drop_end(edit bridge, 0, :start, (16.0, 3.0))
  expect bridge.design.rigging.ropes.is_empty()
}

test "an end can go on a newer rope, which then can't be tied to it" {
  var bridge = rested_after_each([
    [(8.0, 9.0), (16.0, 11.0), (24.0, 9.0)],
    [(8.0, 6.0), (16.0, 8.0), (24.0, 6.0)],
  ])
  drop_end(edit bridge, 0, :finish, (16.0, 7.75))
  bridge = rested(bridge.design)
  expect knots_on(bridge, 1) == [825] and [0, 1].all(id => rope_of(bridge, id).length == 1650)
  expect_rating(bridge, 0, 10, 1)
  expect_rating(bridge, 1, 160, 7)
  expect drop_end(edit bridge, 1, :finish, (11.7, 15.1)) fails Refusal.tied_back

  bridge.untie([1])
  expect rope_of(bridge, 0).is_anchored() and rope_of(bridge, 0).finish == :loose
}

test "a moved end takes its knots along, and leaves the others at its anchor" {
  var bridge = rested_after_each([vee, [(8.0, 6.0), (16.0, 8.0), (24.0, 6.0)]])
  hang_from(edit bridge, 0, 0)
  before = copy bridge.design.rigging.ropes
  drop_end(edit bridge, 0, :start, (8.0, 12.0))
  expect rope_of(bridge, 0).start == :anchor(Anchor { side: :left, x: 800, y: 1200 })
  expect [1, 2].all(id => rope_of(bridge, id) == before[id])
  expect bridge.rest.courses()[2].point_at(0.0) == Point { x: 8.0, y: 12.0 }
}

test "an end that's dropped on its own rope is left loose" {
  var bridge = rested_after_each([vee])
  drop_end(edit bridge, 0, :finish, (16.0, 11.3))
  expect rope_of(bridge, 0).finish == :loose
}

test "an end can go on the cable that its rope is woven to, but not on one of their cords" {
  var bridge = cables_at([6.0, 8.0])
  bridge.weave(:ties, line([(12.0, 7.0), (14.4, 7.0)]))
  expect drop_end(edit bridge, 1, :finish, (14.4, 7.3)) fails Refusal.tied_back
  drop_end(edit bridge, 1, :finish, (20.0, 6.3))
  expect rope_of(bridge, 1).finish.is_on(0) and row_sizes(bridge) == [3]
}

test "a rope falls with the last cords that held it up" {
  var bridge = short_row()
  for tip in [Tip.start, :finish] { drop_end(edit bridge, 0, tip, (16.0, 1.0)) }
  expect row_sizes(bridge) == [3]
  bridge.pay_out(1, -100)
  expect bridge.design.rigging.ropes.keys() == [1]
}

test "moving an end is refused if it would raise the pull past 5 tonnes" {
  set_time_limit(1m)
  var bridge = laden()
  bridge.pay_out(8, 7000)
  expect drop_end(edit bridge, 8, :start, (12.0, 6.1)) fails Refusal.overstrained
}
