import ./samples { network_of, square_law, unit_bore }

// A loop of three pipes, a path to a second tank, a closed pipe, and a loop that's cut off.
fn sample() -> Network {
  network_of(square_law, """
    tank A level=100
    junction B height=0
    tap C height=0 demand=5
    tank D level=90
    junction E height=0
    junction F height=0
    pipe AB A B length=1 {unit_bore}
    pipe CB C B length=1 {unit_bore}
    pipe AC A C length=1 {unit_bore}
    pipe CD C D length=1 {unit_bore}
    pipe CE C E length=1 {unit_bore}
    pipe EF E F length=1 {unit_bore}
    pipe FE F E length=1 {unit_bore}
    close CE
    """)
}

const resistances = [1.0, 2.0, 9.0, 8.0, 1.0, 1.0, 1.0]

test "the trees take the easiest open pipes, and the rest are links" {
  forest = Forest.grow(sample(), resistances)
  expect forest.depths == [0, 1, 2, 0, none, none]
  expect forest.links == [2, 3]
}

test "the trees carry whatever the links leave of the demand" {
  forest = Forest.grow(sample(), resistances)
  demands = [0.0, 0.0, 5.0, 0.0, 0.0, 0.0]
  expect forest.flows(sample(), demands, [0.0, 0.0]) == [5.0, -5.0, 0.0, 0.0, 0.0, 0.0, 0.0]
  expect forest.flows(sample(), demands, [3.0, 2.0]) == [4.0, -4.0, 3.0, 2.0, 0.0, 0.0, 0.0]
}

test "a loop's losses should cancel, and a path's should match its tanks' levels" {
  forest = Forest.grow(sample(), resistances)
  levels = [100.0, 0.0, 0.0, 90.0, 0.0, 0.0]
  losses = [1.0, -2.0, 4.0, 5.0, 0.0, 0.0, 0.0]
  expect forest.heads(levels, losses) == [100.0, 99.0, 97.0, 90.0, 0.0, 0.0]
  expect forest.imbalances(sample(), levels, losses) == [-1.0, 2.0]
}
