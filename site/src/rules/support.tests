import ./rope { Anchor, End, Knot, Rope }

const peg = End.anchor(Anchor { side: :left, x: 0, y: 0 })

fn on(rope: RopeId) -> End { :knot(Knot { rope, place: 50 }) }

fn held_among(ends: [(End, End)]) -> List<RopeId> {
  var ropes = Map<RopeId, Rope>()
  for id, (start, finish) in ends { ropes[id] = Rope { length: 100, start, finish } }
  held_ropes(ropes).sorted()
}

test "a chain hangs from one anchor, and a rope beside it doesn't" {
  expect held_among([(peg, :loose), (on(0), :loose), (:loose, on(1)), (:loose, :loose)])
    == [0, 1, 2]
}

test "a rope is held up by a later one that's tied to it" {
  expect held_among([(:loose, :loose), (on(0), :loose), (on(1), peg)]) == [0, 1, 2]
}

test "ropes that are only tied to each other aren't held" {
  expect held_among([(on(1), :loose), (on(0), on(0)), (peg, peg)]) == [2]
}
