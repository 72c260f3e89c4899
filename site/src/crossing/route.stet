// A whole crossing: over the left cliff top, along the ropes, and off over the right one.
import ../physics/mesh { Node }
import ../physics/net { Burden, Net }
import ../rules/cliff { Cliff }
import ../rules/course { Course, Mark }
import ../rules/design { Design }
import ../rules/point { Point }
import ./wayfinding { find_way }

// How many meters of ground are walked on each side.
const approach = 4.5

// A leader waits this far along the route, which leaves room for those behind. Someone who's this
// far from the edge of the scene is wholly in it.
const usual_wait = 2.9
const elbow_room = 1.0

// Where a ladder is needed, it leans by this much for each meter that it climbs.
const ladder_lean = 0.45

pub type Footing = ground | ladder | deck | rope

// `footing` is what's underfoot from the stop before to this one. A stop on the ropes has a node.
data Stop { footing: Footing, node: Node? }

// `resting` has a mark for each stop, as it lies with nobody on the bridge.
pub type Route { stops: List<Stop>, resting: Course }

pub fn Route.find(design: Design, net: Net) -> Route? {
  steps = try find_way(design, net)
  onto = path_to(try design.cliff(:left), net.pose.points[steps[0].node])
  off = path_to(try design.cliff(:right), net.pose.points[steps[steps.size - 1].node])

  var stops = onto.map(_ => Stop { footing: :ground, node: none })
  for step in steps {
    footing = match step.link {
      some(link) => if link.is_deck { Footing.deck } else { Footing.rope }
      none => footing_between(onto[onto.size - 1], net.pose.points[step.node])
    }

    stops.push(Stop { footing, node: step.node })
  }

  points = steps.map(step => net.pose.points[step.node])
  stops.push(Stop {
    footing: footing_between(points[points.size - 1], off[off.size - 1]),
    node: none,
  })

  stops.grow_by(off.size - 1, Stop { footing: :ground, node: none })
  Route { stops, resting: Course.through(onto + points + off.reversed()) }
}

// The points along a cliff top that lead to an anchor, up to where the ladder starts.
fn path_to(cliff: Cliff, anchor: Point) -> List<Point> {
  inland = if cliff.side == :left { -1.0 } else { 1.0 }
  above = if cliff.ground_at(anchor.x) is some(y) { Point { x: anchor.x, y } } else { cliff.lip() }
  ladder_top = above.x + inland * min(2.0, (anchor.y - above.y).abs() * ladder_lean)
  List.filled_by(10, i => {
    x = ladder_top + inland * approach * F64(9 - i) / 9.0
    Point { x, y: cliff.ground_at(x) else cliff.ground[0].y }
  })
}

fn footing_between(a: Point, b: Point) -> Footing {
  if a.distance_to(b) > 0.7 { :ladder } else { :ground }
}

pub fn Route.length(self) -> F64 { @resting.length() }

// Where the leader waits, if the last of the party keeps this far behind. They move up to bring
// that one into the picture, as far as there's ground to stand on.
pub fn Route.starting_line(self, behind: F64) -> F64 {
  out_of_view = elbow_room - @resting.point_at(usual_wait - behind).x
  min(usual_wait + max(out_of_view, 0.0), approach)
}

pub fn Route.has_deck(self) -> Bool { @stops.any(stop => stop.footing == :deck) }

pub fn Route.footing_at(self, along: F64) -> Footing {
  @stops.get(@resting.locate(along).0 + 1)?.footing else :ground
}

// The top and bottom of each ladder.
pub fn Route.ladders(self) -> List<(Point, Point)> {
  var ladders = List<(Point, Point)>()
  for i in 1..@stops.size {
    if @stops[i].footing == :ladder {
      ladders.push((@resting.marks[i - 1].point, @resting.marks[i].point))
    }
  }

  ladders
}

// How far along the route each of its nodes is.
pub fn Route.distances_to_nodes(self) -> List<F64> {
  var distances = List<F64>()
  for i, stop in @stops {
    if stop.node is not none { distances.push(@resting.marks[i].along) }
  }

  distances
}

// The route as it lies now.
pub fn Route.course_on(self, net: Net) -> Course {
  var marks = copy @resting.marks
  for i, stop in @stops {
    if stop.node is some(node) { marks[i].point = net.pose.points[node] }
  }

  Course { marks }
}

// Someone's weight is shared by the stops before and after them, and the nearer takes more.
pub fn Route.burdens_at(self, along: F64, kilograms: F64) -> List<Burden> {
  (before, share) = @resting.locate(along)
  [(before, 1.0 - share), (before + 1, share)].filter_map(((index, part)) => {
    Burden { node: try @stops.get(index)?.node, kilograms: kilograms * part }
  })
}
