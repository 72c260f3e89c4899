// The ropes as they hang and swing.
import ../rules/course { Course, Mark }
import ../rules/point { Point, meters }
import ../rules/rope { Knot, RopeId }
import ./mesh { Mesh, Node, Station }
import ./solver { Pose, Pull }

pub const gravity = 9.81
const drag_per_second = 1.5

// A hand pulls like a spring, up to the strength of an arm.
const newtons_per_meter_tugged = 400.0
const farthest_tug = 2.0

pub data Burden { node: Node, kilograms: F64 }
pub data Tug { grip: Knot, goal: Point }

// The solver only proposes poses. One is kept if it passes this rule, and otherwise thrown away.
pub type Net { pub readonly mesh: Frozen<Mesh>, pub readonly pose: Pose, velocities: List<Point> }
  claim is_faithful(@mesh, @pose.points)

// No link is more than half a percent over its length, and every anchor is where it was put.
fn is_faithful(mesh: Mesh, points: [Point]) -> Bool {
  points.size == mesh.size()
    and mesh.links.all(
      link => points[link.from].distance_to(points[link.to]) <= link.length * 1.005
    )
    and every node in 0..points.size {
      mesh.anchors[node] is not some(anchor) or points[node].distance_to(anchor.point()) <= 1e-9
    }
}

fn Net.posed(take mesh: Frozen<Mesh>, take pose: Pose) -> Net? {
  if not is_faithful(mesh, pose.points) { return none }
  Net { velocities: List.filled(mesh.size(), Point {}), mesh, pose }
}

// The ropes once they've stopped moving. It's none if they're too short to reach their knots.
pub fn Net.at_rest(take mesh: Frozen<Mesh>) -> Net? {
  var pose = first_guess(mesh, Map())
  if not solver.balance(mesh, weights(mesh, []), edit pose) { return none }
  Net.posed(mesh, pose)
}

// The ropes held still, as near to these courses as their lengths allow.
pub fn Net.laid_along(take mesh: Frozen<Mesh>, courses: Map<RopeId, Course>) -> Net? {
  var pose = first_guess(mesh, courses)
  pulls =
    List.filled_by(mesh.size(), node => spring_to(pose.points[node], mesh.kilograms[node] * 100.0))
  if solver.balance(mesh, pulls, edit pose) and Net.posed(mesh, pose) is some(net) { return net }
  Net.at_rest(mesh)
}

// A rope that has no course starts out straight. The ropes that it's tied to come before it in the
// mesh, so they're laid first.
fn first_guess(mesh: Mesh, courses: Map<RopeId, Course>) -> Pose {
  var points = mesh.anchors.map(anchor => anchor?.point())
  for id, stations in mesh.stations {
    (first, last) = (stations[0], stations[stations.size - 1])
    start = points[first.node] else points[last.node] else Point {}
    finish = points[last.node] else start
    for station in stations {
      if points[station.node] is not none { continue }
      points[station.node] = courses.get(id)?.point_at(meters(station.place))
        else start.toward(finish, F64(station.place) / F64(last.place))
    }
  }

  Pose { points: points.filter_map(point => point), tensions: List.filled(mesh.links.size, 1.0) }
}

fn spring_to(goal: Point, stiffness: F64) -> Pull { Pull { force: goal * stiffness, stiffness } }

fn masses(mesh: Mesh, burdens: [Burden]) -> List<F64> {
  var kilograms = copy mesh.kilograms
  for burden in burdens { kilograms[burden.node] += burden.kilograms }
  kilograms
}

fn weights(mesh: Mesh, burdens: [Burden]) -> List<Pull> {
  masses(mesh, burdens).map(mass => Pull { force: Point { y: mass * gravity } })
}

// How these ropes would end up hanging under some burdens that stayed put.
pub fn Net.settled_under(self, burdens: [Burden]) -> Net? {
  var pose = copy @pose
  if not solver.balance(@mesh, weights(@mesh, burdens), edit pose) { return none }
  Net.posed(@mesh, pose)
}

// Moves time on by one implicit step, which stays stable however stiff the ropes are. Returns false
// if the ropes had to stay where they were.
pub fn Net.advance(edit self, seconds: F64, burdens: [Burden], tug: Tug?) -> ignorable Bool {
  require seconds > 0.0
  claim identical(@mesh, old @mesh)

  pulls = @pulls_over(seconds, burdens, tug)
  var pose = copy @pose
  if not solver.rebalance(@mesh, pulls, edit pose) or not is_faithful(@mesh, pose.points) {
    // A violent step may be beyond the solver. From a standstill, the next one is gentle.
    @velocities.fill(Point {})
    return false
  }

  for node, edit velocity in @velocities {
    velocity = (pose.points[node] - @pose.points[node]) / seconds
  }

  @pose = pose
  true
}

fn Net.pulls_over(self, seconds: F64, burdens: [Burden], tug: Tug?) -> List<Pull> {
  coasting = seconds / (1.0 + drag_per_second * seconds)
  fall = Point { y: gravity * seconds * seconds }
  var pulls = List<Pull>()
  for node, mass in masses(@mesh, burdens) {
    unhindered = @pose.points[node] + @velocities[node] * coasting + fall
    pulls.push(spring_to(unhindered, mass / (seconds * seconds)))
  }

  if tug is some(Tug { grip, goal }) and @mesh.node_near(grip) is some(node) {
    (held, reach) = (@pose.points[node], goal - @pose.points[node])
    hand = held + reach.direction() * min(reach.length(), farthest_tug)
    pulls[node].force += hand * newtons_per_meter_tugged
    pulls[node].stiffness += newtons_per_meter_tugged
  }

  pulls
}

// The speed of the fastest node, in meters a second.
pub fn Net.top_speed(self) -> F64 {
  @velocities.map(velocity => velocity.length()).max() else 0.0
}

// Where each rope is now. Its marks are places on the rope, in meters.
pub fn Net.courses(self) -> Map<RopeId, Course> {
  claim @lies_along(result)

  var courses = Map<RopeId, Course>()
  for id, stations in @mesh.stations {
    courses[id] = Course {
      marks: stations.map(it => Mark { along: meters(it.place), point: @pose.points[it.node] }),
    }
  }

  courses
}

pub spec fn Net.lies_along(self, courses: Map<RopeId, Course>) -> Bool {
  every id, stations in @mesh.stations {
    courses.get(id) is some(course)
      and course.marks.size == stations.size
      and every i, station in stations { @is_marked_by(station, course.marks[i]) }
  }
}

pub spec fn Net.is_marked_by(self, station: Station, mark: Mark) -> Bool {
  0 <= station.node < @pose.points.size
    and identical(mark, Mark { along: meters(station.place), point: @pose.points[station.node] })
}

// The hardest pull anywhere along each rope, in kilograms.
pub fn Net.pulls_by_rope(self) -> Map<RopeId, F64> {
  claim every i, link in @mesh.links {
    result.get(link.rope) is some(most) and not (most < @pose.tensions[i] / gravity)
  }

  var hardest = Map<RopeId, F64>()
  for i, link in @mesh.links {
    edit kilograms = hardest.get_or_insert(link.rope, 0.0)
    kilograms = max(kilograms, @pose.tensions[i] / gravity)
  }

  hardest
}

// The hardest pull on any rope, in kilograms.
pub fn Net.hardest_pull(self) -> F64 { @pulls_by_rope().values().max() else 0.0 }
