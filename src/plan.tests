import ./glibc { Glibc }
import ./samples { near_and_far, scope_of, square_law_by_roughness, unit_bore, weak_tap }
import ./solution { Unsolved }

const price_list = """
  product Fair diameter=1000 roughness=2 price=1.5
  product Best diameter=1000 roughness=10 price=9
  """

fn weak_tap_with(more: Str = "") -> Scope {
  scope_of("{weak_tap}\n{price_list}\n{more}", square_law_by_roughness)
}

fn giving(product: Size, pipes: [Str]) -> Choices { Map.of(pipes, pipe => ("{pipe}", product)) }

fn shortfalls(plan: Plan?) -> Text {
  if plan is some(found) { "{found.after.map(survey => survey.shortfall())}" } else { "refused" }
}

test "fewer places not ok come first, then the lower total, and then fewer pipes" {
  ranked = [
    Merit { not_ok: 0, cents: 900, pipes: 9 },
    Merit { not_ok: 1, cents: 100, pipes: 9 },
    Merit { not_ok: 1, cents: 101, pipes: 1 },
    Merit { not_ok: 1, cents: 101, pipes: 2 },
  ]
  (i, j) = (each(0..4), each(0..4))
  expect ranked[i].beats(ranked[j]) == (i < j)
}

test "only a plan that's cheaper, or as cheap with fewer pipes, can win without curing more" {
  (cents, pipes, expected) = each((99, 9, 3), (100, 1, 3), (100, 2, 2), (101, 1, 2))
  expect Merit { not_ok: 3, cents: 100, pipes: 2 }.most_not_ok_to_beat(cents, pipes) == expected
}

test "every scenario is solved with all of the replacements together" {
  scope = weak_tap_with("scenario full from=base\nlevel A to=101")
  plan = Plan.of(scope, giving(0, ["Long", "Short"]), none)
  expect shortfalls(plan) == "[1.00, 0.00]"
  expect plan?.merit == Merit { not_ok: 1, cents: 1500, pipes: 2 }
}

test "a budget is for the total, and can be spent to the last cent" {
  scope = weak_tap_with()
  expect Plan.of(scope, giving(0, ["Long", "Short"]), 15) is not none
  expect Plan.of(scope, giving(0, ["Long", "Short"]), 14.99) is none
}

test "the empty plan is allowed, though it gains nothing" {
  expect shortfalls(Plan.of(weak_tap_with(), Map(), 0)) == "[6.00]"
}

test "a pipe stays closed where it's closed" {
  more = "pipe Spare A C length=1 {unit_bore}\nscenario shut from=base\nclose Spare"
  expect shortfalls(Plan.of(weak_tap_with(more), giving(1, ["Spare"]), none)) == "refused"
  expect shortfalls(Plan.of(weak_tap_with(more), giving(0, ["Spare", "Long"]), none))
    == "[0.00, 2.00]"
}

test "a plan overrides a scenario's replace, and that may not harm the scenario" {
  (level, expected) = each((102, "[2.00, 0.00]"), (101.99, "refused"))
  more = "scenario mended from=base\nreplace Long Best\nlevel A to={level}"
  expect shortfalls(Plan.of(weak_tap_with(more), giving(0, ["Long"]), none)) == expected
}

test "one scenario may lose, if the shortfall of them all falls" {
  // Base gains 4 m. Each mended scenario loses 3.2 m, and is dry either way.
  mended = "scenario mended from=base\nreplace Long Best\nlevel A to=90\n"
  (again, expected) = each(("", "[2.00, 12.00]"), ("scenario again from=mended", "refused"))
  expect shortfalls(Plan.of(weak_tap_with(mended + again), giving(0, ["Long"]), none)) == expected
}

test "the scenarios together have to gain half a centimetre, and that's enough" {
  // The tap has 6.9940 m, and in each scenario the new pipe adds 0.0024 m or 0.0026 m.
  (loss, is_enough) = each((0.9976, false), (0.9974, true))
  lines = """
    tank A level=100
    tap B height=92.006 demand=1
    pipe P A B length=1 {unit_bore}
    product New diameter=1000 roughness={1.0 / loss} price=1
    scenario same from=base
    """
  expect (Plan.of(scope_of(lines, square_law_by_roughness), giving(0, ["P"]), none) is not none)
    == is_enough
}

test "a plan is refused for any harm in any scenario" {
  // A better Across lifts Far by 23 m, and takes Near's head from 99 m to 96.43 m.
  (near, is_harmed) = each(
    ("tap Near height=89.43 demand=0", false),
    ("tap Near height=89.44 demand=0", true),
    ("tap Near height=96.42 demand=0", false),
    ("tap Near height=96.43 demand=0", true),
    ("junction Near height=96.43", false),
    ("junction Near height=96.44", true),
  )
  lines = """
    {near_and_far(near)}
    product Best diameter=1000 roughness=10 price=9
    close Across
    scenario joined from=base
      open Across
    """
  expect (Plan.of(scope_of(lines, square_law_by_roughness), giving(0, ["Across"]), none) is none)
    == is_harmed
}

test "a plan that can't be solved isn't allowed" {
  scope = weak_tap_with("product Blocked diameter=1000 roughness=1e-30 price=1")
  expect Plan.of(scope, giving(2, ["Short"]), none) is none
}

test "a wrong power from C is a failure, and not just a refusal" {
  scope = weak_tap_with()
  Glibc.pow.answer_next([1.0, 2.0])
  expect Plan.of(scope, giving(0, ["Long"]), none) fails Unsolved.bad_power(_)
}
