import ./glibc { Glibc }
import ./samples { are_near, hazen_williams, network_of, square_law, unit_bore }

fn one_pipe(formula: Str, size: Str) -> Friction {
  Friction.of(network_of(formula, "tank A level=0\njunction B height=0\npipe P A B {size}"))
}

test "the Hazen-Williams formula, in both directions and at rest" {
  friction = one_pipe(hazen_williams, "length=1000 diameter=100 roughness=140")
  expect are_near(friction.losses([10.0]), [16.5781], 1e-4)
  expect are_near(friction.losses([-10.0]), [-16.5781], 1e-4)
  expect friction.losses([0.0]) == [0.0]
}

test "Manning's formula, where a rougher pipe has a larger number" {
  manning = "friction factor=10.29 flow=2 diameter=5.33 roughness=-2"
  friction = one_pipe(manning, "length=1000 diameter=100 roughness=0.01")
  expect are_near(friction.losses([10.0]), [21.9996], 1e-4)
}

test "a slope is the loss's derivative, and stays above zero in still water" {
  friction = one_pipe(square_law, "length=3 {unit_bore}")
  expect are_near(friction.slopes([2.0], [12.0], 0.03), [12.0], 1e-9)
  expect are_near(friction.slopes([-2.0], [-12.0], 0.03), [12.0], 1e-9)
  expect are_near(friction.slopes([0.0], [0.0], 0.03), [0.6], 1e-9)
}

test "a resistance that a float can't hold is refused" {
  size = each("length=1 diameter=1e-90", "length=1e-300 diameter=1e50")
  expect one_pipe(square_law, "{size} roughness=1") fails ExtremePipe { name: "P" }
}

test "a resistance is refused if a part of it is too small to keep its digits" {
  // In the first, 0.001^107.6 is held 6% too small, and a loss of 63.10 m came out as 67.47 m.
  (coefficients, size) = each(
    ("factor=1 diameter=107.6 roughness=1", "length=1e-18 diameter=1 roughness=1e300"),
    ("factor=1 diameter=1 roughness=107.6", "length=1e-18 diameter=1e300 roughness=0.001"),
    ("factor=1 diameter=1 roughness=1", "length=1e-300 diameter=1e-160 roughness=1e-160"),
    ("factor=1e-160 diameter=1 roughness=1", "length=1e-163 diameter=1 roughness=1e-300"),
  )
  expect one_pipe("friction flow=1 {coefficients}", size) fails ExtremePipe { name: "P" }
}

test "a tiny power that's wrong can't make a loss vanish" {
  // At 1 L/s, the resistance of 1e308 meets a power of 1e-308, and the pipe loses 1 m.
  friction = one_pipe(
    "friction factor=1e308 flow={308.0 / 3.0} diameter=1 roughness=0",
    "length=1 {unit_bore}",
  )
  expect are_near(friction.losses([1.0]), [1.0], 1e-9)
  Glibc.pow.answer_next([0.0])
  expect friction.losses([1.0]) fails :implausible(_, _, _)
}
