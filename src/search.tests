import ./contingency { Percent }
import ./rivals { unbeaten_score }
import ./samples { covering, random_village, scope_of, unit_bore }
import ./village { Village }

// Wide loses 1/32 as much as an old pipe, and Vast 1/1024.
const price_list = """
  product Vast diameter=4000 roughness=1 price=9
  product Wide diameter=2000 roughness=1 price=2
  """

// The three pipes lose 9 m, 10 m and 11 m on the way to the tap.
fn chain(height: Int) -> Scope {
  scope_of("""
    tank A level=100
    junction B height=0
    junction C height=0
    tap D height={height} demand=1
    pipe First A B length=9 {unit_bore}
    pipe Second B C length=10 {unit_bore}
    pipe Third C D length=11 {unit_bore}
    {price_list}
    """)
}

fn bought(scope: Scope, budget: Money? = none) -> List<Text> {
  find(scope, budget).choices
    .map((pipe, product) => "{pipe} {scope.products[product].name}")
    .sorted()
}

test "the cheapest replacement that cures is bought" { expect bought(chain(72)) == ["Second Wide"] }

test "pipes that only cure together are all bought, and no wider than they need be" {
  expect bought(chain(90)) == ["First Wide", "Second Wide", "Third Wide"]
}

test "they're found too if the widest product is over the budget" {
  expect bought(chain(90), 60) == ["First Wide", "Second Wide", "Third Wide"]
}

test "nothing is bought if it cures no place, however much it gains" {
  expect bought(chain(94)).is_empty() and bought(chain(72), 19.99).is_empty()
}

test "a free replacement that isn't needed is dropped" {
  lines = """
    tank A level=100
    tap B height=90 demand=1
    tap C height=0 demand=0
    pipe Main A B length=9 {unit_bore}
    pipe Stub B C length=9 {unit_bore}
    product Gift diameter=2000 roughness=1 price=0
    """
  expect bought(scope_of(lines)) == ["Main Gift"]
}

test "the widest product is the first of several, and goes in the pipes that are ever narrower" {
  lines = """
    tank A level=100
    tap B height=0 demand=1
    pipe Narrow A B length=1 {unit_bore}
    pipe Level A B length=1 diameter=4000 roughness=1
    pipe Narrowed A B length=1 diameter=5000 roughness=1
    pipe Shut A B length=1 {unit_bore}
    close Shut
    {price_list}
    product Twin diameter=4000 roughness=1 price=1
    scenario later from=base
      replace Narrow Vast
      replace Narrowed Wide
    """
  expect widest(scope_of(lines)) == Map.of_pairs([("Narrow", 0), ("Narrowed", 0)])
}

test "one pipe is exchanged for another, where neither change is better alone" {
  // The tap needs 12 m more. First and Second together give 18.4 m, as Second and Third give 20.3
  // m.
  scope = chain(75)
  start = Plan.of(scope, Map.of_pairs([("Second", 1), ("Third", 1)]), none) else panic("it cures")
  expect improve(scope, none, start).choices == Map.of_pairs([("First", 1), ("Second", 1)])
}

test "the plan for all of the scenarios loses the pipes that the covered ones can't choose" {
  lines = """
    tank A level=100
    tap B height=90 demand=1
    pipe Main A B length=9 {unit_bore}
    pipe Spare A B length=9 {unit_bore}
    close Spare
    {price_list}
    """
  later = """
    scenario later from=base
      close Main
      open Spare
      tap C height=90 demand=1
      pipe New A C length=9 {unit_bore}
    """
  all = scope_of("{lines}\n{later}")
  expect bought(all) == ["Main Wide", "New Wide", "Spare Wide"]
  expect find_for_all(all.scenarios, scope_of(lines)) == Map.of_pairs([("Main", 1)])
}

fn expect_unbeaten(
  whole: Village,
  shown: Plan,
  more: [Choices],
  budget: Money?,
  percent: Percent = 0,
) {
  total = shown.merit.cents + contingency.cents_on(shown.merit.cents, percent)
  expect unbeaten_score(whole, shown.choices, more, budget, percent)
    == (shown.merit.not_ok, Int(total), shown.merit.pipes)
}

test "in any village, the plan is allowed, and none of the promised rivals is better" (
  seed: u32,
  share: u8,
) {
  set_time_limit(120s)
  whole = random_village(seed, 6)
  scope = covering(whole)
  unlimited = find(scope, none)
  expect_unbeaten(whole, unlimited, [], none)

  budget = Money.units(Int(unlimited.merit.cents) * (3 + Int(share) % 8) / 10)
  expect_unbeaten(whole, find(scope, budget), [unlimited.choices], budget)
}

test "that holds too when the budget has to cover a contingency" (
  seed: u32,
  share: u8,
  percent: Percent,
) {
  set_time_limit(120s)
  whole = random_village(seed, 6)
  scope = covering(whole)
  unlimited = find(scope, none)

  // It's half of what that plan needs, enough for its pipes alone, a cent short, or just enough.
  pipes = Int(unlimited.merit.cents)
  total = pipes + Int(contingency.cents_on(pipes, percent))
  budget = Money.units([total / 2, pipes, max(total - 1, 0), total][share % 4])
  shown = find(scope, contingency.left_for_pipes(budget, percent))
  expect_unbeaten(whole, shown, [unlimited.choices], budget, percent)
}
