fn at(x: F64, y: F64) -> Point { Point { x, y } }

const corner = Course.through([at(0.0, 0.0), at(4.0, 0.0), at(4.0, 0.0), at(4.0, 2.0)])

expect corner.length() == 6.0

expect [-1.0, 1.0, 4.0, 5.0, 9.0].map(along => corner.point_at(along))
  == [at(0.0, 0.0), at(1.0, 0.0), at(4.0, 0.0), at(4.0, 1.0), at(4.0, 2.0)]

expect corner.sampled(3.5) == [at(0.0, 0.0), at(3.0, 0.0), at(4.0, 2.0)]
expect corner.between(1.0, 5.0) == [at(1.0, 0.0), at(4.0, 0.0), at(4.0, 0.0), at(4.0, 1.0)]
expect corner.between(1.0, 1.0) == [at(1.0, 0.0)]
expect corner.nearest(at(5.0, 1.5)) == Mark { along: 5.5, point: at(4.0, 1.5) }
expect corner.axis_across(2.0, 6.0) == :vertical and corner.axis_across(3.0, 6.0) == :horizontal
expect corner.across_from(at(3.0, 1.5), :vertical) == 3.0
expect corner.across_from(at(3.0, 1.5), :horizontal) == 5.5
expect Course.through([at(1.0, 1.0)]).sampled(1.0) == [at(1.0, 1.0), at(1.0, 1.0)]

test "a line crosses a course even right at a mark, but not if it stops short or passes its end" {
  expect corner.is_crossed_by(at(1.0, -1.0), at(1.0, 1.0))
  expect corner.is_crossed_by(at(3.0, 1.0), at(5.0, -1.0))
  expect not corner.is_crossed_by(at(1.0, -1.0), at(1.0, -0.1))
  expect not corner.is_crossed_by(at(3.0, 3.0), at(5.0, 3.0))
  expect not corner.is_crossed_by(at(5.0, 0.0), at(6.0, 0.0))
}

test "a slack piece bends downward, whichever way it runs" (x: i8) {
  ends = [Mark { along: 0.0, point: at(0.0, 0.0) }, Mark { along: 130.0, point: at(F64(x), 0.0) }]
  shown = Course { marks: ends }.with_slack_shown().marks.map(mark => mark.point)
  expect Course.through(shown).length().is_near(130.0, 1e-9)
  expect shown[1].y > 0.0
}
