import ./rope { Knot }

const left_peg = Anchor { side: :left, x: 500, y: 400 }
const right_peg = Anchor { side: :right, x: 2500, y: 400 }

fn on(rope: RopeId, place: Int) -> End { :knot(Knot { rope, place }) }

// Rope 0 spans the gap, 1 hangs from it, 2 hangs from 1, and 3 runs from 1 to the right cliff.
fn sample() -> Rigging {
  var rigging = Rigging()
  _ = rigging.add(Rope { length: 2200, start: :anchor(left_peg), finish: :anchor(right_peg) })
  _ = rigging.add(Rope { length: 300, start: on(0, 1100), finish: :loose })
  _ = rigging.add(Rope { length: 100, start: :loose, finish: on(1, 300) })
  _ = rigging.add(Rope { length: 1500, start: on(1, 120), finish: :anchor(right_peg) })
  rigging
}

test "a rope is refused if it's tied to nothing, or to a place that isn't there" {
  var rigging = sample()
  for start in [End.loose, on(9, 0), on(1, 301)] {
    expect rigging.add(Rope { length: 100, start, finish: :loose }) is none
  }

  expect rigging == sample()
}

test "ropes stay up by another path when the one that they were tied to goes" {
  var rigging = sample()
  rigging.release([0], [])
  expect rigging.ropes.keys() == [1, 2, 3]
  expect rigging.ropes.get(1) == Rope { length: 300, start: :loose, finish: :loose }
  expect rigging.ropes.get(3)?.start == on(1, 120)
}

test "ropes fall together when their last path goes" {
  var rigging = sample()
  rigging.release([1], [])
  expect rigging.ropes.keys() == [0, 3]
  rigging.release([], [right_peg])
  expect rigging.ropes.keys() == [0]
  rigging.release([], [left_peg])
  expect rigging.ropes.is_empty()
}

test "an end can go on a newer rope, and its rope keeps its turn" {
  var rigging = sample()
  _ = rigging.add(Rope { length: 900, start: :anchor(left_peg), finish: :loose })
  expect rigging.move_end(0, :finish, on(4, 450))
  expect rigging.ropes.keys() == [0, 1, 2, 3, 4] and rigging.ropes[0].finish == on(4, 450)
}

test "an end can't go on its own rope, or on one that's tied to it, even through others" {
  var rigging = sample()
  for host in 0..=3 { expect not rigging.move_end(0, :finish, on(host, 50)) }
  expect rigging == sample()
}

test "moving an end drops just the ropes that it leaves with no path" {
  var rigging = sample()
  expect rigging.move_end(1, :start, :loose) and rigging.ropes.size == 4
  expect rigging.move_end(3, :finish, :loose) and rigging.ropes.keys() == [0]
}
