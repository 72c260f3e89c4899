import ../crossing/route { Route }

test "every example can be built and crossed" {
  bridge = each(Example.hanging_road, Example.grass_bridge, Example.cats_cradle).bridge()
  expect Route.find(bridge.design, bridge.net) is not none
}
