import ./helpers { cables_at, draw, gorge, line, points }

fn asked_by(bridge: Bridge, corners: [(F64, F64)], reach: F64 = 0.5) -> Adjustment? {
  Adjustment.find(bridge, points(corners), reach)
}

fn end_taken(bridge: Bridge, x: F64, y: F64) -> (RopeId, Tip)? {
  some(:move_end(rope, tip, _)) = asked_by(bridge, [(x, y)]) else return none
  (rope, tip)
}

test "each 25 cm of height is 10 cm of rope, to the nearest, however far the drag goes sideways" {
  (height, amount) = each((0.12, 0), (0.13, 10), (0.37, 10), (0.38, 20), (-0.13, -10), (-3.0, -120))
  drag = [(16.0, 6.3), (16.0, 12.0), (21.0, 6.3 + height)]
  expect asked_by(cables_at([6.0]), drag) == Adjustment.pay_out(0, amount)
}

test "a press takes the nearest drawn rope that it touches, and never a cord" {
  var bridge = cables_at([6.0, 6.6, 9.0])
  bridge.weave(:ties, line([(16.0, 8.0), (18.4, 8.0)]))
  for (y, rope) in [(5.9, 0), (6.6, 0), (6.7, 1), (7.4, 1)] {
    expect asked_by(bridge, [(16.0, y)]) == Adjustment.pay_out(rope, 0)
  }

  for y in [5.8, 8.0] { expect asked_by(bridge, [(16.0, y), (16.0, 9.3)]) is none }
  expect handles(bridge.design.rigging, bridge.courses()).map(it => it.rope) == [0, 0, 1, 1, 2, 2]
}

test "a press takes the nearest end that it touches, even when it's right on another rope" {
  var bridge = cables_at([6.0, 6.6])
  draw(edit bridge, [(16.0, 9.0), (16.0, 6.95)])
  expect end_taken(bridge, 8.0, 6.25) == (0, :start)
    and end_taken(bridge, 24.0, 6.35) == (1, :finish)
  expect end_taken(bridge, 16.45, 6.95) == (2, :finish) and end_taken(bridge, 16.55, 6.95) is none
}

test "of ends that are together, a press takes the one whose rope is nearest, and then the newest" {
  var bridge = gorge()
  for y in [6.0, 14.0, 10.0] { draw(edit bridge, [(8.0, 6.0), (16.0, y), (24.0, 6.0)]) }
  for (x, y, rope) in [
    (8.4, 6.0, 0), (8.3, 6.3, 1), (8.4, 6.2, 2), (8.0, 6.0, 2), (7.8, 5.9, 2), (8.005, 6.0, 2),
  ] {
    expect end_taken(bridge, x, y) == (rope, :start)
  }
}

test "a tap changes nothing, even off center or from a trembling finger" {
  bridge = cables_at([6.0])
  (x, y) = each((16.0, 6.5), (8.0, 6.4))
  for (tremble, reach, is_change) in [(0.1, 0.5, false), (0.25, 1.2, false), (0.25, 0.5, true)] {
    asked = asked_by(bridge, [(x, y), (x, y + tremble)], reach: reach)
    expect asked?.changes(bridge.design.rigging) == is_change
  }
}
