import random
import ../bridge/bridge { Bridge }
import ../bridge/helpers { gorge, make_a_stroke, rested }

// The effort of climbing to or from a node, if it's an anchor on this side.
fn climb(bridge: Bridge, node: Int, side: Side) -> F64? {
  anchor = try bridge.net.mesh.anchors[node]
  cliff = try bridge.design.cliff(side)
  if anchor.side != side { return none }
  3.0 * (anchor.point().y - (cliff.ground_at(anchor.point().x) else cliff.lip().y)).abs()
}

// A plain search, which goes over every link until no node can be reached more easily.
fn least_effort(bridge: Bridge) -> F64? {
  nodes = bridge.net.mesh.size()
  var efforts = List.filled_by(nodes, node => climb(bridge, node, :left))
  var was_eased = true
  while was_eased {
    was_eased = false
    for link in bridge.net.mesh.links {
      for (from, to) in [(link.from, link.to), (link.to, link.from)] {
        (some(so_far), some(effort)) = (efforts[from], effort_of(link, bridge.net)) else continue
        if efforts[to] is some(known) and known <= so_far + effort { continue }
        efforts[to] = so_far + effort
        was_eased = true
      }
    }
  }

  List
    .filled_by(nodes, node => node)
    .filter_map(node => (try efforts[node]) + (try climb(bridge, node, :right)))
    .min()
}

// Follows a way step by step, and adds up its effort.
fn effort_along(bridge: Bridge, way: [Step]) -> F64 {
  var total = climb(bridge, way[0].node, :left) else panic("it doesn't start at the left cliff")
  for i in 1..way.size {
    link = way[i].link else panic("a step is through the air")
    expect [link.from, link.to].sorted() == [way[i - 1].node, way[i].node].sorted()
    expect bridge.net.pose.points[way[i].node].y <= river_level
    total += effort_of(link, bridge.net) else panic("a step can't be taken")
  }

  total + (climb(bridge, way[way.size - 1].node, :right) else panic("it stops short"))
}

test "a way is found just when there is one, and it's unbroken, dry and the easiest" {
  set_time_limit(2m)
  var bridge = gorge(), rng = random.new(each(0..30))
  for _ in 0..12 {
    make_a_stroke(edit bridge, edit rng)
    bridge = rested(bridge.design)
    if find_way(bridge.design, bridge.net) is some(way) {
      expect least_effort(bridge)?.is_near(effort_along(bridge, way), 1e-6) == true
    } else {
      expect least_effort(bridge) is none
    }
  }
}
