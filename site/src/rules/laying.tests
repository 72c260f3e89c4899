import ./rope { Knot }

fn on(rope: RopeId) -> End { :knot(Knot { rope, place: 50 }) }

fn ropes_with(ends: [(End, End)]) -> Map<RopeId, Rope> {
  var ropes = Map<RopeId, Rope>()
  for id, (start, finish) in ends { ropes[id] = Rope { length: 100, start, finish } }
  ropes
}

test "ropes are laid oldest first, but one that's tied to a newer rope waits for it" {
  expect laying_order(ropes_with([(:loose, :loose), (on(0), :loose), (on(1), on(0))])) == [0, 1, 2]
  expect laying_order(ropes_with([(on(1), :loose), (:loose, on(2)), (:loose, :loose)])) == [2, 1, 0]
}

test "a ring is a rope that's tied to itself, and not two that are tied to the same one" {
  expect not has_no_ring(ropes_with([(on(0), :loose)]))
  expect not has_no_ring(ropes_with([(on(2), :loose), (:loose, on(0)), (on(1), :loose)]))
  expect has_no_ring(ropes_with([
    (on(1), on(2)), (on(3), :loose), (on(3), :loose), (:loose, :loose),
  ]))
}
