// The ropes that hang, with their anchors and knots, and those that are falling.
import ../rules/point { Point, meters, river_level }
import ../rules/rope { Anchor, End, Rope, RopeId }
import ../state/pen
import ../state/workshop
import ./cord { Cord, width_of }
import ./paths { dots, spot, through }
import ./walkway { Floor, Matting }

pub view Ropes() {
  live walkways = workshop.weaves.filter(weave => weave.style == :walkway)
  live cables = workshop.design.rigging.cables()

  <Anchors/>
  for weave in @walkways { <Matting weave={weave}/> }
  for id in workshop.weaves.flat_map(weave => copy weave.cords) { <Hanging id={id}/> }
  for id, _ in @cables key id { <Hanging id={id}/> }
  for weave in workshop.weaves { <Hitches cords={weave.cords}/> }
  for id, rope in @cables key id { <Ends id={id} rope={rope}/> }
  for weave in @walkways { <Floor span={weave.span}/> }
}

view Hanging(id: RopeId) {
  course = workshop.courses.get(id) else return

  is_worked = workshop.stage == :crossing or pen.tug is not none
  effort = if is_worked { workshop.trial.effort(id, workshop.pulls.get(id) else 0.0) } else { 0.0 }

  <Cord
    course={course}
    strands={workshop.trial.strands_shown(id)}
    effort={effort}
    class="hanging"
    data-rope={id}
  />
}

// A band of color over a rope, to pick it out.
pub view Halo(id: RopeId, ...path) {
  course = workshop.courses.get(id) else return
  <path
    class="halo"
    d={through(course.marks.map(mark => mark.point))}
    stroke-width={width_of(workshop.trial.strands_shown(id)) + 0.22}
    ...
  />
}

view Anchors() {
  for anchor in workshop.design.anchors() key anchor {
    top = anchor.point()
    ground = workshop.design.cliff(anchor.side)?.ground_at(top.x) else top.y
    if ground > top.y + 0.1 {
      <rect
        class="post"
        x={top.x - 0.17}
        y={top.y - 0.3}
        width="0.34"
        height={ground - top.y + 0.5}
        rx="0.1"
      />
    } else {
      <circle class="peg" cx={top.x} cy={top.y} r="0.27"/>
    }
  }
}

// The small knots at both ends of a weave's cords, drawn as one row of dots.
view Hitches(cords: List<RopeId>) {
  ends = cords.filter_map(id => workshop.courses.get(id)
    .map(it => [it.point_at(0.0), it.point_at(it.length())]))
  path = ends.map(pair => dots(pair)).join("")

  <path class="hitch-edge" d={path}/>
  <path class="hitch" d={path}/>
}

// A tied end has a knot, and a loose one frays.
view Ends(id: RopeId, rope: Rope) {
  course = workshop.courses.get(id) else return
  length = meters(rope.length)

  for i, (end, along, inward) in [(rope.start, 0.0, 0.1), (rope.finish, length, length - 0.1)]
      key i {
    point = course.point_at(along)
    if end == :loose {
      <path class="fray" d={fray(point, (point - course.point_at(inward)).direction())}/>
    } else {
      <circle
        class="knot"
        data-rope={id}
        cx={point.x}
        cy={point.y}
        r={0.07 + width_of(workshop.trial.strands_shown(id)) * 0.55}
      />
    }
  }
}

fn fray(end: Point, outward: Point) -> Text {
  [-0.13, -0.05, 0.04, 0.12]
    .map(spread => "M{spot(end)}l{spot(outward * 0.3 + outward.turned() * spread)}")
    .join("")
}

pub view Falls() {
  for i, fall in workshop.falls key i {
    <Cord
      course={fall.course}
      strands={fall.strands}
      class="falling"
      transform="translate(0 {fall.drop()})"
    />
  }
}

pub view Splashes() {
  for i, fall in workshop.falls key i {
    x = fall.splash_x() else continue
    <g transform="translate({x} {river_level})">
      <path
        class="splash"
        d="M-.3 0q-.2 -.6 -.8 -.7M-.1 0q0 -.7 -.3 -1.1M.1 0q0 -.7 .3 -1.1M.3 0q.2 -.6 .8 -.7"
      />
    </g>
  }
}
