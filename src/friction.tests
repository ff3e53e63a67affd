import ./samples { are_near, hazen_williams, network_of, square_law, unit_bore }

fn one_pipe(formula: Str, size: Str) -> Friction {
  Friction.of(network_of(formula, "tank A level=0\njunction B height=0\npipe P A B {size}"))
}

test "the Hazen-Williams formula, in both directions and at rest" {
  friction = one_pipe(hazen_williams, "length=1000 diameter=100 roughness=140")
  expect are_near(friction.losses([10.0]), [16.5781], 1e-4)
  expect are_near(friction.losses([-10.0]), [-16.5781], 1e-4)
  expect friction.losses([0.0]) == [0.0]
}

test "Manning's formula, where a rougher pipe has a larger number" {
  manning = "friction factor=10.29 flow=2 diameter=5.33 roughness=-2"
  friction = one_pipe(manning, "length=1000 diameter=100 roughness=0.01")
  expect are_near(friction.losses([10.0]), [21.9996], 1e-4)
}

test "a slope is the loss's derivative, and stays above zero in still water" {
  friction = one_pipe(square_law, "length=3 {unit_bore}")
  expect are_near(friction.slopes([2.0], [12.0], 0.03), [12.0], 1e-9)
  expect are_near(friction.slopes([-2.0], [-12.0], 0.03), [12.0], 1e-9)
  expect are_near(friction.slopes([0.0], [0.0], 0.03), [0.6], 1e-9)
}

test "a resistance that a float can't hold is refused" {
  size = each("length=1 diameter=1e-90", "length=1e-300 diameter=1e50")
  expect one_pipe(square_law, "{size} roughness=1") fails ExtremePipe { name: "P" }
}
