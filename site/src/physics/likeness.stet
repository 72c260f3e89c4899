// What it means for the ropes on the page to be true to their drawing, and why they always are.
import ../rules/course { Course, Mark }
import ../rules/point { Point, meters }
import ../rules/rope { End, Length, Place, Rope, RopeId }
import ./mesh { Node, Station, joins }
import ./net { Net }

pub spec fn shows(courses: Map<RopeId, Course>, id: RopeId, rope: Rope) -> Bool {
  courses.get(id) is some(course)
    and has_length(course, rope.length)
    and is_at(course.marks[0].point, rope.start, courses)
    and is_at(course.marks[course.marks.size - 1].point, rope.finish, courses)
}

// The marks run from end to end, and no piece between two of them is more than 0.5% too long.
spec fn has_length(course: Course, length: Length) -> Bool {
  marks = course.marks
  marks[0].along == 0.0
    and marks[marks.size - 1].along == meters(length)
    and every i in 1..marks.size { fits(marks[i - 1], marks[i]) }
}

spec fn fits(from: Mark, to: Mark) -> Bool {
  from.point.distance_to(to.point) <= (to.along - from.along) * 1.005 + 1e-9
}

// A knotted end is right on the other rope, at the knot's place, and an anchored end is at its
// anchor.
spec fn is_at(point: Point, end: End, courses: Map<RopeId, Course>) -> Bool {
  match end {
    :knot(knot) => courses.get(knot.rope) is some(host) and any mark in host.marks {
      mark.along == meters(knot.place) and identical(mark.point, point)
    }
    :anchor(anchor) => point.distance_to(anchor.point()) <= 1e-9
    :loose => true
  }
}

pub proof fn courses_show_rope(
  net: Net,
  courses: Map<RopeId, Course>,
  ropes: Map<RopeId, Rope>,
  id: RopeId,
) {
  require net.mesh.is_true_to(ropes), net.lies_along(courses), ropes.has(id)
  claim shows(courses, id, ropes[id])

  (rope, stations, course) = (ropes[id], net.mesh.stations[id], courses[id])
  tied_node_is_at(net, courses, stations[0].node, rope.start)
  tied_node_is_at(net, courses, stations[stations.size - 1].node, rope.finish)
  prove every i in 1..stations.size { fits(course.marks[i - 1], course.marks[i]) } by {
    link_fits(net, id, stations[i - 1], stations[i], course.marks[i - 1], course.marks[i])
  }
}

proof fn tied_node_is_at(net: Net, courses: Map<RopeId, Course>, node: Node, end: End) {
  require net.lies_along(courses), net.mesh.is_tied(node, end), 0 <= node < net.pose.points.size
  claim is_at(net.pose.points[node], end, courses)
}

proof fn link_fits(net: Net, id: RopeId, first: Station, second: Station, from: Mark, to: Mark) {
  require any link in net.mesh.links { joins(link, id, first, second) }
  require net.is_marked_by(first, from), net.is_marked_by(second, to)
  claim fits(from, to)

  prove from.point.distance_to(to.point) <= meters(second.place - first.place) * 1.005

  rounding_is_slight(first.place, second.place)
}

proof fn rounding_is_slight(from: Place, to: Place) {
  claim meters(to - from) * 1.005 <= (meters(to) - meters(from)) * 1.005 + 1e-9
}
