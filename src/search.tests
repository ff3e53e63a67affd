import ./samples { scope_of, unit_bore }

// Wide loses 1/32 as much as an old pipe, and Vast 1/1024.
const price_list = """
  product Vast diameter=4000 roughness=1 price=9
  product Wide diameter=2000 roughness=1 price=2
  """

// The three pipes lose 9 m, 10 m and 11 m on the way to the tap.
fn chain(height: Int) -> Scope {
  scope_of("""
    tank A level=100
    junction B height=0
    junction C height=0
    tap D height={height} demand=1
    pipe First A B length=9 {unit_bore}
    pipe Second B C length=10 {unit_bore}
    pipe Third C D length=11 {unit_bore}
    {price_list}
    """)
}

fn bought(scope: Scope, budget: Money? = none) -> List<Text> {
  find(scope, budget).choices
    .map((pipe, product) => "{pipe} {scope.products[product].name}")
    .sorted()
}

test "the cheapest replacement that cures is bought" { expect bought(chain(72)) == ["Second Wide"] }

test "pipes that only cure together are all bought, and no wider than they need be" {
  expect bought(chain(90)) == ["First Wide", "Second Wide", "Third Wide"]
}

test "nothing is bought if it cures no place, however much it gains" {
  expect bought(chain(94)).is_empty() and bought(chain(72), 19.99).is_empty()
}

test "a free replacement that isn't needed is dropped" {
  lines = """
    tank A level=100
    tap B height=90 demand=1
    tap C height=0 demand=0
    pipe Main A B length=9 {unit_bore}
    pipe Stub B C length=9 {unit_bore}
    product Gift diameter=2000 roughness=1 price=0
    """
  expect bought(scope_of(lines)) == ["Main Gift"]
}

test "the widest product is the first of several, and goes in the pipes that are ever narrower" {
  lines = """
    tank A level=100
    tap B height=0 demand=1
    pipe Narrow A B length=1 {unit_bore}
    pipe Level A B length=1 diameter=4000 roughness=1
    pipe Narrowed A B length=1 diameter=5000 roughness=1
    pipe Shut A B length=1 {unit_bore}
    close Shut
    {price_list}
    product Twin diameter=4000 roughness=1 price=1
    scenario later from=base
      replace Narrow Vast
      replace Narrowed Wide
    """
  expect widest(scope_of(lines)) == Map.of_pairs([("Narrow", 0), ("Narrowed", 0)])
}
