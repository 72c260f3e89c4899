import ../bridge/bridge { Bridge }
import ../bridge/helpers { cables_at, draw, gorge, line, settle }
import ../shapes { zigzag }

fn route_over(bridge: Bridge) -> Route? { Route.find(bridge.design, bridge.net, :villager) }

fn middle_of(route: Route) -> Point { route.resting.point_at(route.length() / 2.0) }

test "there's no route unless ropes join the two cliffs above the river" {
  var bridge = gorge()
  expect route_over(bridge) is none
  draw(edit bridge, [(8.0, 6.0), (20.0, 6.0)])
  draw(edit bridge, [(8.0, 12.0), (16.0, 25.0), (24.0, 12.0)])
  settle(edit bridge)
  expect route_over(bridge) is none
}

test "a route can pass from one rope to another at a knot" {
  var bridge = gorge()
  draw(edit bridge, [(24.0, 6.0), (14.0, 8.0)])
  draw(edit bridge, [(8.0, 6.0), (16.0, 7.6)])
  settle(edit bridge)
  route = route_over(bridge) else panic("no route")
  expect route.resting.point_at(0.0).distance_to(Point { x: 3.5, y: 6.0 }) < 0.01
  expect route.resting.point_at(99.0).distance_to(Point { x: 28.5, y: 6.0 }) < 0.01
  expect route.footing_at(2.0) == :ground and route.footing_at(12.0) == :rope
  expect route.ladders().is_empty() and not route.has_deck()
}

test "a walkway is worth a climb down a ladder" {
  var bridge = cables_at([6.0, 10.0, 11.0])
  expect route_over(bridge).map(route => middle_of(route).y < 7.0) == true

  bridge.weave(:walkway, line(zigzag(9.0, 23.0, 10.3, 11.0)))
  route = route_over(bridge) else panic("no route")
  expect middle_of(route).y > 11.0 and route.footing_at(route.length() / 2.0) == :deck
  expect route.ladders().map(((a, b)) => (a.y.round(), b.y.round())) == [(6.0, 11.0), (11.0, 6.0)]
}

test "all of someone's weight is on the ropes between the anchors, and none of it beyond" (
  step: u8,
) {
  route = route_over(cables_at([6.0])) else panic("no route")
  along = F64(step) / 10.0
  carried = route.burdens_at(along, 60.0).sum(burden => burden.kilograms)
  if 4.6 < along < 20.4 { expect carried.is_near(60.0, 1e-9) }
  if along < 3.9 or along > 21.1 { expect carried == 0.0 }
}

test "the nearer of two nodes takes more of someone's weight" {
  route = route_over(cables_at([6.0])) else panic("no route")
  distances = route.distances_to_nodes()
  burdens = route.burdens_at(distances[4] * 0.75 + distances[5] * 0.25, 60.0)
  expect burdens.map(burden => (Int(burden.node), burden.kilograms.round()))
    == [(4, 45.0), (5, 15.0)]
}
