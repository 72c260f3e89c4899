// Finds where the nodes balance, given that a link can go slack but can hardly stretch.
//
// That's a convex problem, so it has one answer, and a primal-dual interior point method finds it
// in a few rounds. Each link has a tension and a slack, and at least one of them should be zero.
// The method holds their product at a small `softness` instead, which smooths the moment when a
// link snaps tight, and each round is one step of Newton's method.
import ../rules/point { Point }
import ./mesh { Link, Mesh }
import ./sparse { Matrix }

// A tonne stretches a link by a fiftieth of a percent. With no give at all, a rope that's drawn
// straight would need an infinite tension.
const stretch_per_newton = 2e-8

// Softness leaves a false tension in a rope that has no slack at all. This much is about a
// kilogram.
const final_softness = 1e-6

const most_rounds = 200

// There's a point for each node, and a tension in newtons for each link.
pub data Pose { points: List<Point>, tensions: List<F64> }

// What acts on a node apart from its links. At a point p, it comes to `force - p * stiffness`,
// which can express a weight, a spring, or inertia over one step of time.
pub data Pull { force: Point, stiffness: F64 = 0.0 }

// A link's part in one round. Its tension changes by `stiffness` times the sum of `excess` and how
// far its ends move apart along `heading`.
data Strain { heading: Point, excess: F64, stiffness: F64 }

// Moves a pose that's nearly in balance the rest of the way. Returns false if it couldn't.
pub fn rebalance(mesh: Mesh, pulls: [Pull], edit pose: Pose) -> Bool {
  balance_from(final_softness, mesh, pulls, edit pose)
}

// The same for a pose that may be far off. Links that start out soft let it move in large steps.
pub fn balance(mesh: Mesh, pulls: [Pull], edit pose: Pose) -> Bool {
  for edit tension in pose.tensions { tension = max(tension, 10.0) }
  balance_from(1.0, mesh, pulls, edit pose)
}

fn balance_from(first_softness: F64, mesh: Mesh, pulls: [Pull], edit pose: Pose) -> Bool {
  var softness = first_softness
  var slacks = pose.tensions.map(tension => first_softness / tension)
  for _ in 0..most_rounds {
    strains = List.filled_by(
      slacks.size,
      i => strain_of(mesh.links[i], pose.points, pose.tensions[i], slacks[i], softness),
    )
    moves = newton_moves(mesh, pulls, pose, strains)
    was_whole = adjust_links(mesh, strains, moves, softness, edit pose.tensions, edit slacks)
    for node, move in moves { pose.points[node] += move }

    farthest = moves.map(move => move.dot(move)).max()?.sqrt() else 0.0
    if was_whole and softness == final_softness and farthest < 1e-3 and is_tight(mesh, pose) {
      return true
    }

    // Hardening the links while nodes are still far from home can send them flying.
    if farthest < 0.2 { softness = max(final_softness, softness / 5.0) }
  }

  false
}

// A link's length is compared by its square, which stays smooth even where its two ends meet.
fn overstretch(heading: Point, tension: F64) -> F64 {
  (heading.dot(heading) - 1.0) / 2.0 - tension * stretch_per_newton
}

fn heading_of(link: Link, points: [Point]) -> Point {
  (points[link.to] - points[link.from]) / link.length
}

fn is_tight(mesh: Mesh, pose: Pose) -> Bool {
  for i, link in mesh.links {
    if overstretch(heading_of(link, pose.points), pose.tensions[i]) > 5e-4 { return false }
  }

  true
}

fn strain_of(link: Link, points: [Point], tension: F64, slack: F64, softness: F64) -> Strain {
  heading = heading_of(link, points)
  Strain {
    heading,
    excess: overstretch(heading, tension) * link.length + softness / tension,
    stiffness: 1.0 / (stretch_per_newton * link.length + slack / tension),
  }
}

// How far each node has to move to balance, if every force changed in proportion.
fn newton_moves(mesh: Mesh, pulls: [Pull], pose: Pose, strains: [Strain]) -> List<Point> {
  var matrix = mesh.plan.zero_matrix(), forces = List.filled(2 * mesh.size(), 0.0)
  for node, pull in pulls {
    add_force(edit forces, node, pull.force - pose.points[node] * pull.stiffness)
    stiffness = if mesh.anchors[node] is none { pull.stiffness } else { 1e30 }
    matrix.diagonal[2 * node] = stiffness
    matrix.diagonal[2 * node + 1] = stiffness
  }

  for i, link in mesh.links {
    strain = strains[i]
    force = strain.heading * (pose.tensions[i] + strain.stiffness * strain.excess)
    add_force(edit forces, link.from, force)
    add_force(edit forces, link.to, -force)
    add_stiffness(edit matrix, mesh, i, strain, pose.tensions[i])
  }

  mesh.plan.solve(edit matrix, edit forces)
  List.filled_by(mesh.size(), node => if mesh.anchors[node] is none {
    Point { x: forces[2 * node], y: forces[2 * node + 1] }
  } else {
    Point {}
  })
}

fn add_force(edit forces: List<F64>, node: Int, force: Point) {
  forces[2 * node] += force.x
  forces[2 * node + 1] += force.y
}

// A link resists being stretched, and its tension makes it resist being turned too.
fn add_stiffness(edit matrix: Matrix, mesh: Mesh, index: Size, strain: Strain, tension: F64) {
  link = mesh.links[index]
  (x, y) = (strain.heading.x, strain.heading.y)
  xx = strain.stiffness * x * x + tension / link.length
  yy = strain.stiffness * y * y + tension / link.length
  xy = strain.stiffness * x * y
  for node in [link.from, link.to] {
    matrix.diagonal[2 * node] += xx
    matrix.diagonal[2 * node + 1] += yy
    matrix.off_diagonal[mesh.plan.entries[node]] += xy
  }

  first = mesh.size() + 4 * index
  for i, amount in [xx, xy, xy, yy] { matrix.off_diagonal[mesh.plan.entries[first + i]] -= amount }
}

// Tensions and slacks have to stay above zero, so none may fall by more than nine tenths in a
// round. Returns whether every link could take its whole step.
fn adjust_links(
  mesh: Mesh,
  strains: [Strain],
  moves: [Point],
  softness: F64,
  edit tensions: List<F64>,
  edit slacks: List<F64>,
) -> Bool {
  var was_whole = true
  for i, link in mesh.links {
    (strain, tension, slack) = (strains[i], tensions[i], slacks[i])
    change =
      strain.stiffness * (strain.excess + strain.heading.dot(moves[link.to] - moves[link.from]))
    (next_tension, next_slack) = (tension + change, (softness - slack * change) / tension)
    if next_tension < tension / 10.0 or next_slack < slack / 10.0 { was_whole = false }
    tensions[i] = max(next_tension, tension / 10.0)
    slacks[i] = max(next_slack, slack / 10.0)
  }

  was_whole
}
