import ../shapes { arc, vee }
import ./bridge { Bridge }
import ./helpers { cables_at, draw, gorge, line, settle }

// Cables 0, 1 and 2 are at heights of 6.35, 8.35 and 9.35 in the middle of the gorge.
fn three_cables() -> Bridge { cables_at([6.0, 8.0, 9.0]) }

fn swept_by(bridge: Bridge, corners: [(F64, F64)]) -> List<RopeId> {
  swept(bridge.design, bridge.courses(), line(corners), 0.5)
}

test "a swipe takes the ropes that it crosses and no others, and a tap takes the nearest" {
  bridge = three_cables()
  expect swept_by(bridge, [(16.0, 5.0), (16.0, 9.0)]) == [0, 1]
  expect swept_by(bridge, [(14.0, 7.9), (18.0, 7.9)]).is_empty()
  expect swept_by(bridge, [(16.0, 8.9)]) == [2]
  expect swept_by(bridge, [(16.0, 7.4)]).is_empty()
}

// This rope rests at 11.31 in the middle, and curves up and away from the swipes.
test "a swipe takes a rope that it brushes within 20 cm, and not one that it's further from" {
  var bridge = gorge()
  draw(edit bridge, vee)
  settle(edit bridge)
  for y in [11.45, 11.49] { expect swept_by(bridge, [(15.4, y), (16.6, y)]) == [0] }
  expect swept_by(bridge, [(15.4, 11.53), (16.6, 11.53)]).is_empty()
}

// Ropes from lip to lip, which run close together near their ends.
fn bundle(sags: [F64]) -> Bridge {
  var bridge = gorge()
  for sag in sags { draw(edit bridge, arc((8.0, 6.0), (24.0, 6.0), sag)) }
  bridge
}

test "a swipe takes the ropes in the middle of a bundle too" {
  expect swept_by(bundle([2.0, 2.2, 2.4, 2.6]), [(9.0, 4.0), (9.0, 12.0)]).sorted() == [0, 1, 2, 3]
}

test "a downward swipe takes every rope that it crosses, and none that it's well clear of" (
  sags: [u8; 5],
  across: u8,
  down: u8,
) {
  set_time_limit(2m)
  bridge = bundle(sags.map(sag => F64(sag) / 100.0))
  (x, bottom) = (8.5 + F64(across) / 17.0, 5.5 + F64(down) / 50.0)
  taken = swept_by(bridge, [(x, 4.0), (x, bottom)])
  for id, course in bridge.courses() {
    height = course.point_at(course.across_from(Point { x, y: 6.0 }, :vertical)).y
    if height < bottom - 0.01 { expect taken.has(id) }
    if height > bottom + 0.3 { expect not taken.has(id) }
  }
}

test "an end is tied to a cable that's nearly as close as a cord, and otherwise to the cord" {
  var bridge = three_cables()
  bridge.weave(:ties, line([(16.0, 7.5), (20.0, 7.5)]))
  for (y, rope) in [(6.45, 0), (6.7, 3)] {
    expect grip_at(bridge.design, bridge.courses(), Point { x: 16.0, y }, 0.5).end.is_on(rope)
  }
}
