fn at(x: F64, y: F64) -> Point { Point { x, y } }
fn traced(points: [Point]) -> Cliff { Cliff.traced(Course.through(points)) }

const ledge = traced([at(2.0, 6.0), at(8.0, 6.0), at(6.0, 19.0)])

test "the rock is under the line and behind it, whichever way the line was drawn" {
  for cliff in [ledge, traced([at(6.0, 19.0), at(8.0, 6.0), at(2.0, 6.0)])] {
    expect cliff.side == :left and cliff.lip().distance_to(at(8.0, 6.0)) < 0.1
    expect cliff.contains(at(0.5, 6.5)) and cliff.contains(at(7.5, 7.0))
    expect not cliff.contains(at(4.0, 5.5)) and not cliff.contains(at(7.5, 15.0))
  }
}

test "a line on the right makes a cliff that faces left" {
  cliff = traced([at(24.0, 7.0), at(24.0, 19.0)])
  expect cliff.side == :right and cliff.ground_at(31.0) == 7.0 and cliff.ground_at(23.0) is none
  expect gap_between(ledge, cliff).is_near(16.0, 0.2)
}

test "an end is anchored in the rock, on a post, or at the nearest rock within reach" {
  expect ledge.anchor_for(at(5.0, 9.0), 0.5) == Anchor { side: :left, x: 500, y: 900 }
  expect ledge.anchor_for(at(5.0, 4.1), 0.5) == Anchor { side: :left, x: 500, y: 410 }
  expect ledge.anchor_for(at(5.0, 3.9), 0.5) is none
  expect ledge.anchor_for(at(8.3, 5.9), 0.5)?.point().distance_to(ledge.lip()).is_near(0.0, 0.01)
    == true
  expect ledge.anchor_for(at(8.6, 6.0), 0.5) is none
}

test "any scrawl makes a cliff that holds the anchors it gives" (
  first: (u8, u8),
  rest: List<(u8, u8)>,
  end: (u8, u8),
) {
  spot = ([first, end] + rest).map(((x, y)) => at(F64(x) / 8.0, F64(y) / 14.0))
  cliff = traced([spot[0]] + spot[2..min(spot.size, 8)])
  expect cliff.outline().all(point => 0.0 <= point.y <= scene_height)
  expect cliff.ground_at(cliff.ground[0].x) is not none
  if cliff.anchor_for(spot[1], 1.0) is some(anchor) { expect cliff.holds(anchor) }
}

test "a post at the very lip is one that the cliff holds" {
  cliff = traced([at(1.125, 0.0)])
  expect cliff.holds(cliff.anchor_for(at(1.125, 0.0), 3.0) else panic("no anchor"))
}

type Inset = Int where 0 <= it <= 49
type Eighths = Int where 0 <= it <= 8

// Every cliff is solid from its ground to the bottom, for half a meter in from the picture's edge.
test "an end that's on any cliff is anchored just there, right up to the picture's edges" (
  corners: [(u8, u8); 4],
  inset: Inset,
  down: Eighths,
) {
  side = each(Side.left, Side.right)
  scrawl = corners.map(((x, y)) => at(F64(x) / 17.0, F64(y) / 14.0))
  cliff = traced(scrawl.map(it => if side == :left { it } else { at(32.0 - it.x, it.y) }))

  x = if side == :left { inset } else { 3200 - inset }
  top = centimeters(cliff.ground_at(F64(x) / 100.0) else panic("no ground"))
  y = top + (1900 - top) * down / 8
  anchor = Anchor { side, x: i16(x), y: i16(y) }
  expect cliff.anchor_for(anchor.point(), 0.5) == anchor and cliff.holds(anchor)
}
