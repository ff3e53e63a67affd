import ./samples { scope_of, unit_bore }

const trunk = """
  tank A level=100
  tap B height=0 demand=1
  pipe Spare A B length=5 {unit_bore}
  pipe Main A B length=10 {unit_bore}
  close Spare
  product Cheap {unit_bore} price=1.15
  product Dear {unit_bore} price=2

  """

fn summary(scope: Scope) -> List<Text> { scope.sites.map((name, site) => "{name} {site.costs}") }

test "a pipe that's closed in every scenario can't be chosen" {
  expect summary(scope_of("{trunk}scenario same from=base")) == ["Main [11.50, 20.00]"]
}

test "a pipe keeps the place where it first appears, though it's only opened later" {
  expect summary(scope_of("{trunk}scenario both from=base\nopen Spare"))
    == ["Spare [5.75, 10.00]", "Main [11.50, 20.00]"]
}

test "pipes of the same name are one, at the longest length, even if that one is closed" {
  (east, west) = each((1.0, 2.5), (2.5, 1.0), (2.5, 2.5))
  more = """
    scenario east from=base
      pipe New A B length={east} {unit_bore}
      pipe Last A B length=1 {unit_bore}
    scenario west from=base
      pipe New A B length={west} {unit_bore}
      {each("", "close New")}
    """
  expect summary(scope_of(trunk + more))
    == ["Main [11.50, 20.00]", "New [2.88, 5.00]", "Last [1.15, 2.00]"]
}

test "a cost that can't be counted is refused" {
  expect scope_of("{trunk}product Gold {unit_bore} price=1e300") fails ExtremeCost {
    pipe: "Main",
    product: "Gold",
  }
}
