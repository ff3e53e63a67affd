// The `plan` command, through main.
import random
import ./glibc { Glibc }
import ./main { StetPowers, output_of, run_on, run_on_file }
import ./models { model_replaced }
import ./printed { choices_in }
import ./report
import ./rivals { unbeaten_score }
import ./samples { hazen_williams, random_file, square_law, unit_bore }
import ./villages {
  burst_saddle, dry_clinic, hillside, long_valley, mill_farm, mill_lane, mill_seasons, price_list,
  random_heirs, random_hillside, repair, saddle, school_spur, two_extensions, vast_valley,
}

with main

const more_may_exist =
  "A plan that cures more may exist. For help that cures no place, try suggest."

// Plans for just these scenarios, with no budget, and then with this share of what that costs.
fn expect_no_worse_than_for_all(text: Str, names: [Text], percent_of_cost: Int) {
  whole = Village.read(text)
  var covered = copy whole
  covered.scenarios.retain((name, _) => names.has(name))
  pipes = covered.scenarios.values().flat_map(network => network.pipes)
  var for_all = choices_in(output_of("plan v", text), whole)
  for_all.retain((name, _) => pipes.any(pipe => pipe.name == name and pipe.is_open))

  command = "plan v -s {names.join(" -s ")}"
  unlimited = choices_in(output_of(command, text), whole)
  (_, cents, _) = unbeaten_score(covered, unlimited, [for_all], none)

  budget = Money.units(cents * percent_of_cost / 100)
  limited = choices_in(output_of("{command} --budget {budget}", text), whole)
  _ = unbeaten_score(covered, limited, [for_all, unlimited], budget)
}

// Which plan is shown.

test "plan finds the pair that cures every scenario" {
  expect run_on_file("plan v", hillside) == 0
  expect Stdout.out == """
    Pipe       Product     Cost
    Clinic-Rd  PE50     1260.00
    Steps      PE40      406.00
    Total               1666.00

    Scenario   Not ok  After  Shortfall m  After  Still short
    base            2      0         6.00   0.00  none
    growth          3      0        33.49   0.00  none
    repair          3      0        22.31   0.00  none
    extension       3      0        17.27   0.00  none

    """
}

test "plan finds three pipes that only cure a tap together" {
  expect run_on_file("plan v", long_valley) == 0
  expect Stdout.out == """
    Pipe    Product     Cost
    First   PE32      420.00
    Second  PE32      462.00
    Third   PE32      504.00
    Total            1386.00

    Scenario  Not ok  After  Shortfall m  After  Still short
    base           2      1        28.63   5.25  Lookout

    {more_may_exist}

    """
}

test "plan cures as many places as the budget allows" {
  expect run_on_file("plan v -s extension -s growth --budget 1500", hillside) == 0
  expect Stdout.out == """
    Pipe       Product     Cost
    Mill-Lane  PE32      378.00
    Chapel-Rd  PE50      672.00
    Steps      PE40      406.00
    Total               1456.00

    Scenario   Not ok  After  Shortfall m  After  Still short
    growth          3      1        33.49   2.86  School
    extension       3      0        17.27   0.00  none

    {more_may_exist}

    """
}

test "plan shows who loses, and warns of a pressure below zero" {
  expect run_on_file("plan v --budget 1000", dry_clinic) == 0
  expect Stdout.out == """
    Pipe    Product    Cost
    Street  PE32     105.00
    Total            105.00

    Scenario    Not ok  After  Shortfall m  After  Still short
    base             2      2        18.14  17.72  Clinic, Farm
    dry-season       4      3        24.91  24.43  Clinic, Lower (down 0.24 m), Farm

    {report.below_zero_warning}
    {more_may_exist}

    """
}

test "plan pays once for pipes of the same name, at the longest length" {
  expect run_on_file("plan v --budget 1492.58", two_extensions) == 0
  expect Stdout.out == """
    Pipe    Product     Cost
    Main    PE32      841.05
    New-Rd  PE32      651.53
    Total            1492.58

    Scenario  Not ok  After  Shortfall m  After  Still short
    base           0      0         0.00   0.00  none
    repair         1      0         3.19   0.00  none
    east           1      0        23.18   0.00  none
    west           0      0         0.00   0.00  none

    """
}

// Plans that leave a place not ok.

test "plan says so if it finds nothing" {
  expect run_on_file("plan v --budget 1449.99", saddle) == 0
  expect Stdout.out == """
    No plan was found.

    Scenario  Not ok  After  Shortfall m  After  Still short
    base           3      3         3.35   3.35  Saddle
    night          0      0         0.00   0.00  none

    {report.below_zero_warning}
    {more_may_exist}

    """
}

test "plan points to suggest if there's only help that cures no place" {
  text = """
    {hazen_williams}
    pressure minimum=7
    tank Spring level=130
    tap School height=123.5 demand=0.5
    pipe Main Spring School length=500 diameter=20 roughness=140
    product PE63 diameter=55 roughness=140 price=6.30
    """
  expect run_on_file("plan v", text) == 0
  expect Stdout.out == """
    No plan was found.

    Scenario  Not ok  After  Shortfall m  After  Still short
    base           1      1        82.34  82.34  School

    {report.below_zero_warning}
    {more_may_exist}

    """
}

test "in any village, plan says that more may be cured just when a place is left not ok" (
  seed: u32,
  budget: u16,
) with Glibc = StetPowers {} {
  set_time_limit(120s)
  text = random_file(seed, 6)
  output = output_of("plan v --budget {budget}", text)
  whole = Village.read(text)
  (not_ok, _, _) =
    unbeaten_score(whole, choices_in(output, whole), [], Money.units(100 * Int(budget)))
  expect output.contains("\n\n{more_may_exist}\n") == (not_ok > 0)
}

// Covering only some of the scenarios.

test "plan covers only the named scenarios, and each of them once" {
  expect run_on_file("plan v -s night -s night", burst_saddle) == 0
  expect Stdout.out == """
    Nothing needs replacing.

    Scenario  Not ok  After  Shortfall m  After  Still short
    night          0      0         0.00   0.00  none

    """
}

test "covering one scenario finds the pair that cures them all" {
  (options, more) = each(("", ""), ("--budget 1700", "scenario burst from=base\nclose Spur"))
  expect run_on_file("plan v -s growth {options}", "{hillside}\n{more}") == 0
  expect Stdout.out == """
    Pipe       Product     Cost
    Clinic-Rd  PE50     1260.00
    Steps      PE40      406.00
    Total               1666.00

    Scenario  Not ok  After  Shortfall m  After  Still short
    growth         3      0        33.49   0.00  none

    """
}

test "in any village, naming fewer scenarios gives no worse a plan than the one for all" (seed: u32)
    with Glibc = StetPowers {} {
  set_time_limit(120s)
  var rng = random.new(seed)
  text = each(random_hillside(edit rng), random_file(seed, 6))
  all = Village.read(text).scenarios.keys()
  names = [all[rng.below(all.size)], all[rng.below(all.size)]]
  expect_no_worse_than_for_all(text, names, 60 + rng.below(50))
}

test "plan says whom it would harm in a scenario that it doesn't cover" {
  expect run_on_file("plan v -s repair", mill_lane + repair) == 0
  expect Stdout.out == """
    Pipe   Product     Cost
    Lane   PE40     1160.00
    Total           1160.00

    Scenario  Not ok  After  Shortfall m  After  Still short
    repair         1      0        15.29   0.00  none

    This plan would harm base: School

    """
}

test "plan is still shown if it would leave another scenario unsolved" {
  text = """
    {square_law}
    pressure minimum=7
    tank High level=93.5
    tap Well height=86 demand=1
    pipe In High Well length=1 {unit_bore}
    product Wide diameter=2000 roughness=1 price=30
    product Vast diameter=4000 roughness=1 price=90
    scenario flood from=base
      replace In Vast
      demand Well to=500000
    """
  expect run_on_file("plan v -s base", text) == 0
  expect Stdout.out == """
    Pipe   Product   Cost
    In     Wide     30.00
    Total           30.00

    Scenario  Not ok  After  Shortfall m  After  Still short
    base           1      0         0.50   0.00  none

    This plan would leave flood unsolved

    """
}

// Pipes that are taken as already replaced.

test "plan names a pipe that its total takes as already replaced" {
  mended = "scenario mended from=growth\nreplace Clinic-Rd PE50"
  expect run_on_file("plan v -s mended", "{hillside}\n{mended}") == 0
  expect Stdout.out == """
    Pipe   Product    Cost
    Steps  PE40     406.00
    Total           406.00

    Scenario  Not ok  After  Shortfall m  After  Still short
    mended         2      0        14.03   0.00  none

    Taken as already replaced, at no cost: Clinic-Rd

    """
}

test "the empty plan names them too, even if they're closed or were replaced in base" {
  expect run_on("plan v", "{price_list}\nreplace Out Wide\nclose Out") == 0
  expect Stdout.out == """
    Nothing needs replacing.

    Scenario  Not ok  After  Shortfall m  After  Still short
    base           0      0         0.00   0.00  none

    Taken as already replaced, at no cost: Out

    """
}

test "a replace that leaves a pipe as its own line gave it isn't named" {
  more = "{each("", "replace In Wide")}\nscenario same from=base\nreplace In Same"
  expect run_on("plan v -s same", "{price_list}\nclose Out\n{more}") == 0
  expect Stdout.out.ends_with("0.00  none\n")
}

test "a pipe that a later scenario puts back as it was isn't named as replaced" {
  text = """
    {hazen_williams}
    pressure minimum=7
    tank Spring level=130
    tap School height=115 demand=0.3
    pipe Main Spring School length=400 diameter=22 roughness=140
    product PE25 diameter=22 roughness=140 price=1.50
    product PE32 diameter=28 roughness=140 price=2.10
    scenario trial from=base
      replace Main PE32
    scenario undone from=trial
      replace Main PE25
      demand School to=0.1
    """
  expect run_on_file("plan v -s undone", text) == 0
  expect Stdout.out == """
    Nothing needs replacing.

    Scenario  Not ok  After  Shortfall m  After  Still short
    undone         0      0         0.00   0.00  none

    """
}

test "a plan's closing lines go together, and inherited replacements are in the pipes' order" {
  text = """
    {mill_farm}
    tap Lookout height=126 demand=0.01
    pipe Rise Spring Lookout length=80 diameter=25 roughness=140
    {mill_seasons}
    scenario trial from=repair
      replace Track PE40
      replace Main PE40
    scenario later from=trial
      demand Farm to=0.01
    """
  expect run_on_file("plan v -s later --budget 1300 --contingency 10", text) == 0
  expect Stdout.out == """
    Pipe         Product     Cost
    Lane         PE40     1160.00
    Contingency            116.00
    Total                 1276.00

    Scenario  Not ok  After  Shortfall m  After  Still short
    later          2      1        16.65   3.00  Lookout

    This plan would harm base: School, Farm
    This plan would harm drought: School, Farm
    {more_may_exist}
    Taken as already replaced, at no cost: Main, Track

    """
}

test "in any village, plan names just the replaced pipes that it relies on and doesn't buy" (
  seed: u32,
) with Glibc = StetPowers {} {
  set_time_limit(120s)
  var rng = random.new(seed)
  text = random_heirs(seed, edit rng)
  whole = Village.read(text)
  names = whole.scenarios.keys().filter(name => name == "H2" or rng.chance(0.4))
  output = output_of("plan v -s {names.reversed().join(" -s ")}", text)

  replaced = model_replaced(text, names)
  bought = choices_in(output, whole)
  var expected = List<Text>()
  for pipe in names.flat_map(name => whole.scenarios[name].pipes) {
    if replaced.has(pipe.name) and not bought.has(pipe.name) { expected.push_unique(pipe.name) }
  }

  if expected.is_empty() {
    expect not output.contains("Taken as")
  } else {
    expect output.ends_with("\nTaken as already replaced, at no cost: {expected.join(", ")}\n")
  }
}

// Contingencies.

test "a contingency has a row of its own, and is in the total" {
  expect run_on_file("plan v --contingency 10", hillside) == 0
  expect Stdout.out == """
    Pipe         Product     Cost
    Clinic-Rd    PE50     1260.00
    Steps        PE40      406.00
    Contingency            166.60
    Total                 1832.60

    Scenario   Not ok  After  Shortfall m  After  Still short
    base            2      0         6.00   0.00  none
    growth          3      0        33.49   0.00  none
    repair          3      0        22.31   0.00  none
    extension       3      0        17.27   0.00  none

    """
}

test "a contingency is rounded once, on the sum of the pipes" {
  expect run_on_file("plan v --contingency 10", school_spur) == 0
  expect Stdout.out == """
    Pipe         Product    Cost
    Main         PE32     420.42
    Spur         PE32     305.13
    Contingency            72.56
    Total                 798.11

    Scenario  Not ok  After  Shortfall m  After  Still short
    base           1      0        32.95   0.00  none

    """
}

test "a contingency's percentage may have two decimals" {
  expect run_on_file("plan v -s base --contingency 12.25", saddle) == 0
  expect Stdout.out == """
    Pipe         Product     Cost
    Climb        PE40     1450.00
    Contingency            177.63
    Total                 1627.63

    Scenario  Not ok  After  Shortfall m  After  Still short
    base           3      0         3.35   0.00  none

    """
}

test "a contingency of nothing still has its row" {
  expect run_on_file("plan v --contingency 0", saddle) == 0
  expect Stdout.out == """
    Pipe         Product     Cost
    Climb        PE40     1450.00
    Contingency              0.00
    Total                 1450.00

    Scenario  Not ok  After  Shortfall m  After  Still short
    base           3      0         3.35   0.00  none
    night          0      0         0.00   0.00  none

    """
}

test "a contingency may be as much as the pipes" {
  expect run_on_file("plan v --contingency 100", school_spur) == 0
  expect Stdout.out == """
    Pipe         Product     Cost
    Main         PE32      420.42
    Spur         PE32      305.13
    Contingency            725.55
    Total                 1451.10

    Scenario  Not ok  After  Shortfall m  After  Still short
    base           1      0        32.95   0.00  none

    """
}

test "the empty plan has no contingency" {
  expect run_on_file("plan v -s night --contingency 15", saddle) == 0
  expect Stdout.out == """
    Nothing needs replacing.

    Scenario  Not ok  After  Shortfall m  After  Still short
    night          0      0         0.00   0.00  none

    """
}

test "a contingency has to be a number from 0 to 100, with two decimals at most" {
  percent = each("100.01", "7.125", "-0.01", "10%", "ten", "1,5", "nan", "1e30", "")
  expect run_on_file("plan v --contingency {percent}", school_spur) == 2 and Stdout.out == ""
  expect Log.lines[0].contains("--contingency")
}

test "a contingency is read by its value, as a budget is" {
  expect run_on_file("plan v --contingency {each("10.000", "+10", "1e1")}", school_spur) == 0
  expect Stdout.out.contains("Contingency            72.56\n")
}

test "the budget has to cover the contingency, and can be spent to the last cent" {
  (budget, expected) =
    each(("798.11", "Total                 798.11\n"), ("798.10", "No plan was found.\n\nScenario"))
  expect run_on_file("plan v --contingency 10 --budget {budget}", school_spur) == 0
  expect Stdout.out.contains(expected)
}

test "a contingency that's rounded down fits the budget as it's shown" {
  // Before it's rounded, the total is 740.061.
  expect run_on_file("plan v --contingency 2 --budget 740.06", school_spur) == 0
  expect Stdout.out.contains("Total                 740.06\n")
}

test "a cheaper plan is found if the contingency takes the best one over the budget" {
  expect run_on_file("plan v --contingency 10 --budget 1700", hillside) == 0
  expect Stdout.out == """
    Pipe         Product     Cost
    Clinic-Rd    PE40      870.00
    Steps        PE50      588.00
    Contingency            145.80
    Total                 1603.80

    Scenario   Not ok  After  Shortfall m  After  Still short
    base            2      0         6.00   0.00  none
    growth          3      1        33.49   4.10  School
    repair          3      0        22.31   0.00  none
    extension       3      1        17.27   1.11  Orchard

    {more_may_exist}

    """
}

// Costs that are too large to count.

test "plan counts no costs if every place is ok" {
  expect run_on("plan v", "close Out\nproduct Gold {unit_bore} price=1e300") == 0
  expect Stdout.out.starts_with("Nothing needs replacing.\n")
}

test "a cost that's too large to count doesn't matter in a scenario that isn't covered" {
  more = "scenario far from=base\npipe Long Spring School length=1e12 diameter=20 roughness=100"
  expect run_on_file("plan v", "{school_spur}\n{more}") == 2
  expect run_on_file("plan v -s base", "{school_spur}\n{more}") == 0
  expect Stdout.out.contains("Total           725.55\n")
}

test "plan refuses a total that's too large to count" {
  expect run_on_file("plan v", vast_valley) == 2 and Stdout.out == ""
  expect Log.lines == ["balancer: the plan's total is too large to count"]
}

test "such a total doesn't matter if it's over the budget, or another plan is better" {
  expect run_on_file("plan v --budget 1000", vast_valley) == 0
  expect Stdout.out.starts_with("No plan was found.\n")
  expect run_on_file("plan v", "{vast_valley}\nproduct PE diameter=90 roughness=140 price=1") == 0
  expect Stdout.out.contains("Total            20000000.00\n")
}

test "a total is refused if it's the contingency that makes it too large to count" {
  // The pipes come to 8e16, and a little over 9.223e16 can be counted.
  valley = vast_valley.replace("price=5e9", "price=4e9")
  expect run_on_file("plan v --contingency 15.3", valley) == 2 and Stdout.out == ""
  expect Log.lines == ["balancer: the plan's total is too large to count"]
  expect run_on_file("plan v --contingency 15.29", valley) == 0
  expect Stdout.out.contains("Total                 92232000000000000.00\n")
}

// Refusals.

test "plan needs a price list, known scenarios, sensible options and costs that it can count" {
  expect run_on("plan v") == 2
  expect run_on("plan v -s base -s other", price_list) == 2
  expect run_on("plan v --budget 0", "product Gold {unit_bore} price=1e300") == 2
  expect Log.lines == [
    "balancer: the file has no product lines to choose from",
    "balancer: no scenario is named other, only: base",
    "balancer: the cost of Gold for pipe In is too large to count",
  ]
  expect run_on("plan v --budget=-1", price_list) == 2 and Stdout.out == ""
}

test "plan prints no report if a covered scenario isn't solved, and names each that isn't" {
  expect run_on_file("plan v", "{burst_saddle}\nscenario worse from=burst\nclose Descent") == 1
  reason = "is not solved: these taps are cut off from every tank:"
  expect Stdout.out == ""
  expect Log.lines == ["balancer: burst {reason} Lower. worse {reason} Upper, Lower"]
}

test "plan prints nothing if C goes wrong partway through" {
  // The first four answers are right, and solve the network as it stands.
  for answer in [[1.0, 1.0], [1.0, 1.0], [1e-6, 0.0], [1e-6, 0.0], [F64.nan(), 1.0]] {
    Glibc.pow.answer_next(copy answer)
  }

  expect run_on("plan v", "{price_list}\nclose Out\nlevel High to=90") == 1 and Stdout.out == ""
  expect Log.lines[0].starts_with("balancer: not solved: pow(1, 5) isn't finite")
}
