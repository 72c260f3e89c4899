import ../bridge/helpers { line }
import ../rules/rope { Side }

// Strokes are given for a left cliff, and mirrored for a right one.
fn cliff_of(side: Side, corners: [(F64, F64)]) -> Cliff {
  Cliff.traced(line(corners.map(((x, y)) => (seen_from(side, x), y))))
}

fn seen_from(side: Side, x: F64) -> F64 {
  if side == :left { x } else { 32.0 - x }
}

// Where someone's foot is when the party has finished, if it's this far behind the leader.
fn foot(top: Clifftop, behind: F64) -> Point {
  Course.through(top.points).point_at(top.finish + behind)
}

test "the party stops at the usual place if that's in the picture, and else as near as it can" (
  side: Side,
) {
  (lip, anchor, leader, walked) = each(
    (8.0, (8.0, 6.0), 4.3, 3.7),
    (8.0, (8.0, 10.0), 2.5, 3.7),
    (4.0, (4.0, 6.0), 1.0, 3.0),
    // With a ladder, or a rope that's tied far inland, they double back as far as x = 3.5.
    (4.0, (4.0, 12.0), 1.0, 4.0),
    (8.0, (0.5, 6.0), 1.0, 5.5),
    // This cliff has no room, and the llama still gets off the ropes.
    (2.0, (2.0, 6.0), -0.5, 2.5),
  )
  cliff = cliff_of(side, [(0.0, 6.0), (lip, 6.0), (lip, 19.0)])
  top = Clifftop.leading_to(Point { x: seen_from(side, anchor.0), y: anchor.1 }, cliff, :herder)
  expect seen_from(side, foot(top, 0.0).x).is_near(leader, 0.05)
  expect seen_from(side, foot(top, 2.0).x).is_near(leader + 2.0, 0.05)
  expect (Course.through(top.points).length() - top.finish).is_near(walked, 0.1)
}

test "nobody stops where the ground is too high for their head, unless all of it is" (side: Side) {
  hill = cliff_of(side, [(0.0, 2.0), (5.0, 2.0), (6.0, 3.0), (10.0, 3.0), (10.0, 19.0)])
  top = Clifftop.leading_to(Point { x: seen_from(side, 8.0), y: 3.0 }, hill, :porter)
  expect 2.29 < foot(top, 0.0).y < 2.35

  plateau = cliff_of(side, [(0.0, 2.0), (8.0, 2.0), (8.0, 19.0)])
  usual = Clifftop.leading_to(plateau.lip(), plateau, :porter)
  expect seen_from(side, foot(usual, 0.0).x).is_near(4.3, 0.05)
}

type Decimeters = Int where 0 <= it <= 100

fn height_of(drop: Decimeters) -> F64 { 4.0 + F64(drop) / 40.0 }

test "wherever the rope is tied, everyone finishes on the ground, and in view if there's room" (
  side: Side,
  party: Party,
  width: Decimeters,
  heights: (Decimeters, Decimeters, Decimeters),
  anchor: (Decimeters, Decimeters),
) {
  lip = 1.0 + F64(width) / 10.0
  (a, b, c) = (height_of(heights.0), height_of(heights.1), height_of(heights.2))
  cliff = cliff_of(side, [(0.0, a), (lip / 2.0, b), (lip, c), (lip, 19.0)])
  tied = Point { x: seen_from(side, lip * F64(anchor.0) / 100.0), y: 3.0 + F64(anchor.1) / 10.0 }
  top = Clifftop.leading_to(tied, cliff, party)

  // A person's feet are 0.1 m from their middle, and the llama's reach 0.48 m from its own.
  (hindmost, room) = if party == :herder { (2.48, 3.25) } else { (0.1, 1.0) }
  expect top.finish + hindmost <= Course.through(top.points).length()
  if seen_from(side, cliff.lip().x) < room { return }
  for behind in [-0.1, 0.0, hindmost] {
    expect Course.through(cliff.ground).distance_to(foot(top, behind)) < 1e-6
  }

  // Nobody is drawn wider than the porter, whose pack reaches 0.72 m.
  expect seen_from(side, foot(top, 0.0).x) > 0.72
}
