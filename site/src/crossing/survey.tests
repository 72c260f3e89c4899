// Draws at random, as a careless hand might, and checks the brief's rules on whatever comes of it.
import random
import ../bridge/bridge { Bridge }
import ../bridge/helpers { course_of, gorge, make_a_stroke, rested }
import ../rules/course { Course }
import ../rules/point { Point, meters }
import ../rules/rope { Rope }
import ./trial { Trial }

fn expect_true_to_its_drawing(bridge: Bridge, id: RopeId, rope: Rope) {
  course = course_of(bridge, id)
  shown = Course.through(course.with_slack_shown().marks.map(mark => mark.point))
  expect shown.length().is_near(meters(rope.length), meters(rope.length) / 200.0)
  for (end, point) in [(rope.start, shown.point_at(0.0)), (rope.finish, shown.point_at(999.0))] {
    match end {
      :knot(knot) => expect point == course_of(bridge, knot.rope).point_at(meters(knot.place))
      :anchor(anchor) =>
        expect point == anchor.point() and bridge.design.cliff(anchor.side)?.holds(anchor) == true
      :loose => {}
    }
  }
}

// Statics, with none of the solver's code: the pulls on each free node cancel, and only a piece
// that's taut pulls. Nothing is off by as much as half a kilogram.
fn expect_balance(net: Net, burdens: [Burden]) {
  var kilograms = net.mesh.kilograms.map(mass => Point { y: mass })
  for burden in burdens { kilograms[burden.node].y += burden.kilograms }
  for i, link in net.mesh.links {
    span = net.pose.points[link.to] - net.pose.points[link.from]
    pull = net.pose.tensions[i] / 9.81
    expect pull >= 0.0 and (pull < 0.5 or span.length() > link.length * 0.999)

    // A pull is measured along the piece as it was cut, before its slight give.
    kilograms[link.from] += span / link.length * pull
    kilograms[link.to] -= span / link.length * pull
  }

  for node, left_over in kilograms {
    if net.mesh.anchors[node] is none { expect left_over.length() < 0.5 }
  }
}

// A plain survey, which tries the herder and then the llama on each node, going each way. Each
// solve starts from the empty bridge.
fn hardest_pulls(rest: Net, route: Route?) -> Map<RopeId, F64> {
  var loadings: List<List<Burden>> = [[]]
  if route is some(way) {
    for along in way.distances_to_nodes() {
      for gap in [2.0, -2.0] {
        loadings.push(way.burdens_at(along, 60.0) + way.burdens_at(along - gap, 130.0))
        loadings.push(way.burdens_at(along + gap, 60.0) + way.burdens_at(along, 130.0))
      }
    }
  }

  var hardest = Map<RopeId, F64>()
  for burdens in loadings {
    net = rest.settled_under(burdens) else panic("a load couldn't be borne")
    expect_balance(net, burdens)
    for i, link in net.mesh.links {
      hardest[link.rope] = max(hardest.get(link.rope) else 0.0, net.pose.tensions[i] / 9.81)
    }
  }

  hardest
}

fn expect_the_right_rating_for_each_rope(bridge: Bridge) {
  rest = rested(bridge.design).net
  route = Route.find(bridge.design, rest, :herder)
  var survey = Survey(rest, route, :herder)
  while not survey.is_done() { survey.step() }
  ratings = survey.ratings()
  expect ratings.keys() == bridge.design.rigging.ropes.keys()
  for id, pull in hardest_pulls(rest, route) { expect -0.1 < F64(ratings[id].load) - pull < 1.1 }
}

fn scrawl(seed: Int) {
  var bridge = gorge(), rng = random.new(seed)
  for _ in 0..16 {
    make_a_stroke(edit bridge, edit rng)
    for _ in 0..1 + rng.below(30) { bridge.advance(1.0 / 30.0, [], none) }
    for id, rope in bridge.design.rigging.ropes { expect_true_to_its_drawing(bridge, id, rope) }

    // Undo or a reload can ask for any of these drawings again.
    expect Bridge.at_rest(bridge.design) is not none
    expect Trial(bridge, :villager).stage != :unsolved
  }

  expect_the_right_rating_for_each_rope(bridge)
}

test "any drawing keeps its lengths and its knots, and can be rated" {
  set_time_limit(3m)
  scrawl(each(0..40))
}

// With 4, a weave was refused because its cables were still falling. With the next four, the solver
// gave up on a drawing that had hung well enough, so it couldn't be restored. 1536 has pulls of
// over two tonnes, where a rope's give shows in the balance.
test "drawings that once went wrong" {
  set_time_limit(1m)
  scrawl(each(4, 34, 303, 549, 997, 1536))
}
