const rock = Strength { compressive: 30.0, tensile: 3.0, friction: 30.0, poisson: 0.25 }
const deep = CoreTest { top: 500, bottom: 900, strength: rock }
const shallow = CoreTest { top: 100, bottom: 300, strength: rock }
const thin = CoreTest { top: 200, bottom: 201, strength: rock }

fn layer(top: Int, bottom: Int, take tests: List<CoreTest>) -> Layer {
  Layer { band: Band { top, bottom }, tests }
}

test "a layer ends wherever a test begins or ends, whatever order they're in" {
  layers = layers_in(underground, [deep, shallow, thin])
  expect layer_at(layers, 99) == layer(0, 100, [])
  expect layer_at(layers, 100) == layer(100, 200, [shallow])
  expect layer_at(layers, 200) == layer(200, 201, [shallow, thin])
  expect layer_at(layers, 299) == layer(201, 300, [shallow])
  expect layer_at(layers, 300) == layer(300, 500, [])
  expect layer_at(layers, 900) == layer(900, underground.bottom, [])
}

test "with no tests, all the rock is one untested layer" {
  expect layer_at(layers_in(underground, []), 7) == Layer { band: underground, tests: [] }
}
