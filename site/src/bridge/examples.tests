import ../crossing/route { Route }
import ./helpers { draw, gorge }

test "every example can be built and crossed" {
  bridge = each(Example.hanging_road, Example.grass_bridge, Example.cats_cradle).bridge()
  expect Route.find(bridge.design, bridge.net, :villager) is not none
}

test "a drawing is the user's own once it has a rope" {
  var bridge = gorge()
  expect not is_own(Design {}) and not is_own(bridge.design)
  draw(edit bridge, [(8.0, 6.0), (12.0, 6.0)])
  expect is_own(bridge.design)
}

test "an example is the user's own for as long as its ropes or its cliffs are changed" {
  var bridge = each(Example.hanging_road, Example.grass_bridge, Example.cats_cradle).bridge()
  expect not is_own(bridge.design)
  added = bridge.design.rigging.next_id
  draw(edit bridge, [(1.0, 12.0), (1.0, 14.0)])
  expect is_own(bridge.design)
  bridge.untie([added])
  expect not is_own(bridge.design)
  expect is_own(Design { ..bridge.design, left: gorge().design.left })
}
