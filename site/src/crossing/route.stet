// A whole crossing: over the left cliff top, along the ropes, and off over the right one.
import ../physics/mesh { Node }
import ../physics/net { Burden, Net }
import ../rules/course { Course, Mark }
import ../rules/design { Design }
import ../rules/point { Point }
import ../rules/rope { Side }
import ./clifftop { Clifftop }
import ./party { Party }
import ./wayfinding { find_way }

pub type Footing = ground | ladder | deck | rope

// `footing` is what's underfoot from the stop before to this one. A stop on the ropes has a node.
data Stop { footing: Footing, node: Node? }

// `resting` has a mark for each stop, as it lies with nobody on the bridge. A leader first waits at
// `starting_line`, and finishes this far short of its left or its right end.
pub type Route {
  stops: List<Stop>,
  resting: Course,
  pub readonly starting_line: F64,
  left_finish: F64,
  right_finish: F64,
}

pub fn Route.find(design: Design, net: Net, party: Party) -> Route? {
  steps = try find_way(design, net)
  points = steps.map(step => net.pose.points[step.node])
  left = Clifftop.leading_to(points[0], try design.cliff(:left), party)
  right = Clifftop.leading_to(points[points.size - 1], try design.cliff(:right), party)
  (onto, off) = (left.points, right.points)

  var stops = onto.map(_ => Stop { footing: :ground, node: none })
  for step in steps {
    footing = match step.link {
      some(link) => if link.is_deck { Footing.deck } else { Footing.rope }
      none => footing_between(onto[onto.size - 1], net.pose.points[step.node])
    }

    stops.push(Stop { footing, node: step.node })
  }

  stops.push(Stop {
    footing: footing_between(points[points.size - 1], off[off.size - 1]),
    node: none,
  })

  stops.grow_by(off.size - 1, Stop { footing: :ground, node: none })
  Route {
    stops,
    resting: Course.through(onto + points + off.reversed()),
    starting_line: left.start(party),
    left_finish: left.finish,
    right_finish: right.finish,
  }
}

fn footing_between(a: Point, b: Point) -> Footing {
  if a.distance_to(b) > 0.7 { :ladder } else { :ground }
}

// A route is measured from the left, so this is what a meter toward a cliff adds to a distance.
pub fn forward(goal: Side) -> F64 {
  if goal == :right { 1.0 } else { -1.0 }
}

pub fn Route.length(self) -> F64 { @resting.length() }

// Where the leader stops on this cliff.
pub fn Route.finish_line(self, side: Side) -> F64 {
  if side == :left { @left_finish } else { @length() - @right_finish }
}

pub fn Route.has_deck(self) -> Bool { @stops.any(stop => stop.footing == :deck) }

pub fn Route.footing_at(self, along: F64) -> Footing {
  @stops.get(@resting.locate(along).0 + 1)?.footing else :ground
}

// The top and bottom of each ladder.
pub fn Route.ladders(self) -> List<(Point, Point)> {
  var ladders = List<(Point, Point)>()
  for i in 1..@stops.size {
    if @stops[i].footing == :ladder {
      ladders.push((@resting.marks[i - 1].point, @resting.marks[i].point))
    }
  }

  ladders
}

// How far along the route each of its nodes is.
pub fn Route.distances_to_nodes(self) -> List<F64> {
  var distances = List<F64>()
  for i, stop in @stops {
    if stop.node is not none { distances.push(@resting.marks[i].along) }
  }

  distances
}

// The route as it lies now.
pub fn Route.course_on(self, net: Net) -> Course {
  var marks = copy @resting.marks
  for i, stop in @stops {
    if stop.node is some(node) { marks[i].point = net.pose.points[node] }
  }

  Course { marks }
}

// Someone's weight is shared by the stops before and after them, and the nearer takes more.
pub fn Route.burdens_at(self, along: F64, kilograms: F64) -> List<Burden> {
  (before, share) = @resting.locate(along)
  [(before, 1.0 - share), (before + 1, share)].filter_map(((index, part)) => {
    Burden { node: try @stops.get(index)?.node, kilograms: kilograms * part }
  })
}
