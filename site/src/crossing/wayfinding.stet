// Finds the easiest way along the ropes from the left cliff to the right.
import ../physics/mesh { Link, Node }
import ../physics/net { Net }
import ../rules/design { Design }
import ../rules/point { river_level }
import ../rules/rope { Anchor, Side }

// The effort of a meter of each kind of going. A walkway is worth a fair climb or detour.
const effort_on_deck = 1.0
const effort_on_rope = 5.0
const effort_on_ladder = 3.0

// A node on the way, and the link that it's reached by. The first has no link.
pub data Step { node: Node, link: Link? }

data Trail { effort: F64, step: Step }

// This is Dijkstra's search, from all of the left cliff's anchors at once.
pub fn find_way(design: Design, net: Net) -> List<Step>? {
  links_at = links_by_node(net)
  var frontier = Heap<Trail>(), reached = Map<Node, Trail>()
  for trail in climbs(design, net, :left) { frontier.push(trail, is_easier) }
  while frontier.pop(is_easier) is some(trail) {
    node = trail.step.node
    if reached.has(node) { continue }
    reached[node] = trail
    for link in links_at[node] {
      effort = effort_of(link, net) else continue
      frontier.push(
        Trail { effort: trail.effort + effort, step: Step { node: other_end(link, node), link } },
        is_easier,
      )
    }
  }

  arrivals = climbs(design, net, :right).filter_map(climb => {
    Trail { ..climb, effort: climb.effort + (try reached.get(climb.step.node)).effort }
  })

  traced_back(reached, (try arrivals.min_by(trail => trail.effort)).step.node)
}

fn is_easier(a: Trail, b: Trail) -> Bool { a.effort < b.effort }

fn other_end(link: Link, node: Node) -> Node {
  if link.from == node { link.to } else { link.from }
}

fn links_by_node(net: Net) -> List<List<Link>> {
  var links_at = List.filled(net.mesh.size(), List<Link>())
  for link in net.mesh.links {
    links_at[link.from].push(link)
    links_at[link.to].push(link)
  }

  links_at
}

// Each anchor on one side, with the effort of climbing between it and the cliff top.
fn climbs(design: Design, net: Net, side: Side) -> List<Trail> {
  cliff = design.cliff(side) else return []
  var trails = List<Trail>()
  for node, found in net.mesh.anchors {
    anchor = found else continue
    if anchor.side != side { continue }
    ground = cliff.ground_at(anchor.point().x) else cliff.lip().y
    effort = (anchor.point().y - ground).abs() * effort_on_ladder
    trails.push(Trail { effort, step: Step { node: Node(node), link: none } })
  }

  trails
}

// Steep going is harder, and nobody goes through the river.
fn effort_of(link: Link, net: Net) -> F64? {
  (from, to) = (net.pose.points[link.from], net.pose.points[link.to])
  if max(from.y, to.y) > river_level { return none }
  steepness = (to.y - from.y) / link.length
  link.length * (1.0 + 2.0 * steepness * steepness)
    * if link.is_deck { effort_on_deck } else { effort_on_rope }
}

fn traced_back(reached: Map<Node, Trail>, last: Node) -> List<Step> {
  var steps = List<Step>(), node = last
  loop {
    step = reached.get(node)?.step else panic("a trail leads to a node that wasn't reached")
    steps.push(step)
    node = other_end(step.link else return steps.reversed(), node)
  }
}
