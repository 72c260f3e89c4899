// What a stroke would do if it ended now. The preview and the change both come from this.
import ../bridge/bridge { Bridge }
import ../bridge/drag { Adjustment }
import ../bridge/scribble { Scribble }
import ../bridge/tying { Draft }
import ../bridge/weaving
import ../rules/course { Course }
import ../rules/point { Point, meters }
import ../rules/rope { End, RopeId, Style }
import ../rules/weave { with_their_weaves }
import ./tool { Tool }

// A weave has the two ends of each cord, and has no cords if it would be refused.
pub type Intent =
  | cliff
  | rope(Draft)
  | weave(Style, List<List<Point>>)
  | tug
  | untie(List<RopeId>)
  | adjust(Adjustment?)

pub fn intent_of(bridge: Bridge, tool: Tool, points: [Point], reach: F64) -> Intent {
  stroke = Course.through(points)
  match tool {
    :cliff => :cliff
    :tug => :tug
    :adjust => :adjust(Adjustment.find(bridge, points, reach))
    :ties => :weave(:ties, cords_for(bridge, :ties, stroke) else [])
    :walkway => :weave(:walkway, cords_for(bridge, :walkway, stroke) else [])
    :untie => {
      swept = tying.swept(bridge.design, bridge.net.courses(), stroke, reach)
      :untie(with_their_weaves(bridge.design.rigging, swept))
    }
    :rope => {
      // Nobody should have to change tools to scribble.
      if scribble.is_zigzag(stroke) and cords_for(bridge, :ties, stroke) is some(cords) {
        :weave(:ties, cords)
      } else {
        :rope(bridge.draft_rope(points, reach))
      }
    }
  }
}

// This is none if the stroke isn't between two cables.
fn cords_for(bridge: Bridge, style: Style, stroke: Course) -> List<List<Point>>? {
  (rigging, courses) = (bridge.design.rigging, bridge.net.courses())
  plan = weaving.plan(rigging, try Scribble.find(rigging, courses, stroke), style) catch _ {
    return some([])
  }

  plan.cords(courses)
    .map(cord => [cord.start, cord.finish].filter_map(end => knot_point(courses, end)))
}

fn knot_point(courses: Map<RopeId, Course>, end: End) -> Point? {
  :knot(knot) = end else return none
  courses.get(knot.rope)?.point_at(meters(knot.place))
}
