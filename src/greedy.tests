import ./samples { scope_of, unit_bore }

// The pipes lose 10 m each, and the tap needs 15 m more. Wide saves 9.69 m of a pipe's loss.
const valley = """
  tank A level=100
  junction B height=0
  tap C height=88 demand=1
  pipe First A B length=10 {unit_bore}
  pipe Second B C length=10 {unit_bore}
  product Wide diameter=2000 roughness=1 price=2
  product Vast diameter=4000 roughness=1 price=9

  """

const both_wide: plan.Choices = Map.of_pairs([("First", 0), ("Second", 0)])

test "it goes on through a plan that cures nothing, taking the best value first" {
  expect build(scope_of(valley), each<Money?>(none, 40)).choices == both_wide
}

test "it returns the empty plan if the budget runs out before a place is cured" {
  expect build(scope_of(valley), 39.99).choices.is_empty()
}

test "what it goes on to buy for a tap that can't be cured is left out" {
  more = "tap Top height=99 demand=0\npipe Up C Top length=1 {unit_bore}"
  expect build(scope_of(valley + more), none).choices == both_wide
}

test "a plan is cut back where that saves the most for each place that it gives up" {
  // Each tap needs its own pipe. They cost 20, 24 and 22.
  scope = scope_of("""
    tank A level=100
    tap B height=90 demand=1
    tap C height=90 demand=1
    tap D height=90 demand=1
    pipe ToB A B length=10 {unit_bore}
    pipe ToC A C length=12 {unit_bore}
    pipe ToD A D length=11 {unit_bore}
    product Wide diameter=2000 roughness=1 price=2
    """)
  (budget, expected) = each((66, "ToB ToC ToD"), (65, "ToB ToD"), (41, "ToB"), (0, ""))
  cut = cut_back(scope, Money.units(100 * budget), build(scope, none)) else panic("none does harm")
  expect cut.choices.keys().sorted().join(" ") == expected
}
