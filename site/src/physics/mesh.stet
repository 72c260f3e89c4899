// The rigging as the physics sees it: nodes, joined by short links.
//
// A knot is one node that both of its ropes share, so it has no way to slide or come apart.
import ../rules/laying { laying_order }
import ../rules/point { meters }
import ../rules/rigging { Rigging }
import ../rules/rope { Anchor, End, Knot, Length, Place, Rope, RopeId }
import ../rules/weave { Weave, weaves_of }
import ./sparse

const longest_link = 50
const cable_kilograms_per_meter = 1.0
const cord_kilograms_per_meter = 0.2
const deck_kilograms_per_meter = 5.0

pub type Node = i32

// A place on a rope that has a node.
pub data Station { place: Place, node: Node }

// The piece of a rope between two stations. It's deck if a walkway's floor lies on it.
pub data Link { from: Node, to: Node, length: F64, rope: RopeId, is_deck: Bool }

pub type Mesh {
  pub readonly stations: Map<RopeId, List<Station>> = Map(),
  pub readonly links: List<Link> = [],
  // These two have an item for each node.
  pub readonly anchors: List<Anchor?> = [],
  pub readonly kilograms: List<F64> = [],
  // Node n has the unknowns 2n and 2n + 1, for its x and its y.
  pub readonly plan: sparse.Plan = sparse.Plan(0, []),
}

// Whether each of these ropes is in the mesh at its whole length, and tied as it was drawn.
pub spec fn Mesh.is_true_to(self, ropes: Map<RopeId, Rope>) -> Bool {
  every id, rope in ropes { @has_stations_of(id, rope) and @has_links_of(id) }
}

spec fn Mesh.has_stations_of(self, id: RopeId, rope: Rope) -> Bool {
  @stations.get(id) is some(stations)
    and stations.size > 0
    and stations[0].place == 0
    and stations[stations.size - 1].place == rope.length
    and (every i in 1..stations.size { stations[i - 1].place < stations[i].place })
    and @is_tied(stations[0].node, rope.start)
    and @is_tied(stations[stations.size - 1].node, rope.finish)
}

// A knotted end is the very node that the other rope has at the knot's place.
pub spec fn Mesh.is_tied(self, node: Node, end: End) -> Bool {
  match end {
    :knot(knot) =>
      @stations.get(knot.rope) is some(host) and host.has(Station { place: knot.place, node })
    :anchor(anchor) => 0 <= node < @anchors.size and @anchors[node] == anchor
    :loose => true
  }
}

spec fn Mesh.has_links_of(self, id: RopeId) -> Bool {
  @stations.get(id) is some(stations) and every i in 1..stations.size {
    any link in @links { joins(link, id, stations[i - 1], stations[i]) }
  }
}

pub spec fn joins(link: Link, id: RopeId, first: Station, second: Station) -> Bool {
  (link.rope, link.from, link.to) == (id, first.node, second.node)
    and identical(link.length, meters(second.place - first.place))
}

pub fn Mesh.new(rigging: Rigging) -> Mesh {
  claim result.is_true_to(rigging.ropes)

  var mesh = Mesh {}
  weaves = weaves_of(rigging)
  ids = laying_order(rigging.ropes)
  for at, id in ids {
    invariant every other, _ in mesh.stations { ids[..at].has(other) }
    invariant every other in ids[..at] {
      rigging.ropes.get(other) is some(laid) and mesh.has_stations_of(other, laid)
    }

    invariant every other in ids[..at] { mesh.has_links_of(other) }

    rope = rigging.ropes.get(id) else continue
    prove not ids[..at].has(id)
    mesh.add_stations(id, rope, station_places(rope.length, knots_on(rigging, id)))
    mesh.add_links(id, rope, weaves)
  }

  mesh.plan = sparse.Plan(2 * mesh.size(), mesh.couplings())
  mesh
}

pub fn Mesh.size(self) -> Size { @anchors.size }

fn knots_on(rigging: Rigging, host: RopeId) -> List<Place> {
  var places = List<Place>()
  for _, rope in rigging.ropes {
    for end in [rope.start, rope.finish] {
      if end is :knot(knot) and knot.rope == host { places.push(knot.place) }
    }
  }

  places
}

// Where a rope gets its nodes. Even the shortest has one in the middle, so that it can bend.
fn station_places(length: Length, knots: [Place]) -> List<Place> {
  // The links run from end to end with no gap or overlap, so they add up to the rope's length.
  claim result.first() == 0 and result.last() == length
  claim every i in 1..result.size { 0 < result[i] - result[i - 1] <= longest_link }

  // A knot gets a node at exactly its place.
  claim every knot in knots {
    if knot <= length { result.has(knot) }
  }

  spacing = min(longest_link, length / 2)
  var places: List<Place> = [0]
  var last = 0
  while last < length {
    var next = min((last / spacing + 1) * spacing, length)
    for knot in knots {
      if last < knot < next { next = knot }
    }

    places.push(next)
    last = next
  }

  places
}

fn Mesh.add_stations(edit self, id: RopeId, rope: Rope, places: [Place]) {
  proved require not @stations.has(id)
  proved require places.first() == 0 and places.last() == rope.length
  proved require every i in 1..places.size { places[i - 1] < places[i] }
  claim @has_stations_of(id, rope)
  claim every other: RopeId {
    other == id or @stations.get(other) == (old @stations).get(other)
  }

  claim @anchors.starts_with(old @anchors) and identical(@links, old @links)

  var stations = List<Station>()
  for at, place in places {
    invariant stations.size == at and every i in 0..at { stations[i].place == places[i] }
    invariant if at > 0 { @is_tied(stations[0].node, rope.start) }
    invariant if at == places.size { @is_tied(stations[at - 1].node, rope.finish) }

    end = if place == 0 {
      rope.start
    } else if place == rope.length {
      rope.finish
    } else {
      End.loose
    }

    stations.push(Station { place, node: @node_for(end) })
  }

  @stations[id] = stations
}

fn Mesh.node_for(edit self, end: End) -> Node {
  claim @is_tied(result, end)

  if end is :knot(knot) { return @node_at(knot) }
  @anchors.push(if end is :anchor(anchor) { some(anchor) } else { none })
  @kilograms.push(0.0)
  Node(@size() - 1)
}

pub fn Mesh.node_at(self, knot: Knot) -> Node {
  stations = @stations.get(knot.rope) else panic("a knot is on a rope that isn't in the mesh")
  station = stations.first_where(it => it.place == knot.place) else panic("a knot has no node")
  station.node
}

pub fn Mesh.node_near(self, knot: Knot) -> Node? {
  @stations.get(knot.rope)?.min_by(it => (it.place - knot.place).abs())?.node
}

// A link's weight is shared between its two nodes.
fn Mesh.add_links(edit self, id: RopeId, rope: Rope, weaves: [Weave]) {
  claim @has_links_of(id)
  claim identical(@stations, old @stations) and identical(@anchors, old @anchors)
  claim @links.size >= old @links.size
    and every i, link in old @links { identical(@links[i], link) }

  stations = @stations.get(id) else panic("a rope has no stations")
  own_weight = if rope.is_cord() { cord_kilograms_per_meter } else { cable_kilograms_per_meter }
  for i in 1..stations.size {
    (first, second) = (stations[i - 1], stations[i])
    length = meters(second.place - first.place)
    is_deck = weaves.any(weave => weave.has_floor(id, first.place, second.place))
    @links.push(Link { from: first.node, to: second.node, length, rope: id, is_deck })
    weight = length * (own_weight + if is_deck { deck_kilograms_per_meter } else { 0.0 })
    for node in [first.node, second.node] { @kilograms[node] += weight / 2.0 }
  }
}

// Each node couples its x to its y. After those, each link couples xx, xy, yx and yy.
fn Mesh.couplings(self) -> List<(Int, Int)> {
  var couplings = List.filled_by(@size(), node => (2 * node, 2 * node + 1))
  for link in @links {
    (a, b) = (2 * Int(link.from), 2 * Int(link.to))
    couplings.extend([(a, b), (a, b + 1), (a + 1, b), (a + 1, b + 1)])
  }

  couplings
}
