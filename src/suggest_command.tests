// The `suggest` command, through main.
import ./glibc { Glibc }
import ./main { run_on, run_on_file }
import ./samples { hazen_williams, unit_bore }
import ./villages {
  hillside, mill_farm, mill_lane, mill_seasons, price_list, repair, scenarios, stub, weak_clinic,
}

with main

// The ranking.

test "suggest ranks the replacements" {
  // A wide In loses 1/32 as much, which leaves Well with plenty. A wide Out only drains it.
  expect run_on("suggest v", price_list) == 0
  expect Stdout.out == """
    Weak taps, under 7.00 m: Well
    The shortfall, which adds up all the pressure that's missing, is 2.00 m.

    Pipe  Product   Cost  Gain m  Cost per m gained  Still short
    In    Wide     30.00    2.00              15.00  none

    Each replacement was tried alone, by solving the whole network again:
      1 would help
      3 would gain nothing

    """
}

test "suggest leaves a good network alone" {
  expect run_on("suggest v -s shut", "{price_list}\n{scenarios}") == 0
  expect Stdout.out == "Every tap has at least 7.00 m of pressure.\nNothing needs replacing.\n"
}

test "suggest acts on a junction under suction, though every tap is ok" {
  expect run_on(
    "suggest v",
    "{price_list}\nclose Out\njunction Crest height=99.01\npipe Up Well Crest length=1 {unit_bore}",
  ) == 0
  expect Stdout.out.starts_with("Junctions under suction: Crest\n")
  expect Stdout.out.contains("In    Wide     30.00    0.01            3000.00  none\n")
}

test "suggest lists the best ten, unless it's told how many" {
  (option, expected) = each(("", 10), ("--top 1", 1), ("--top 20", 12))
  products = List.filled_by(12, i => "product P{i} diameter=2000 roughness=1 price={20 - i}")
  expect run_on("suggest v {option}", products.join("\n")) == 0
  listed = Stdout.out.lines().filter(line => line.starts_with("In "))
  expect listed.size == expected and listed[0].contains(" P11 ")
  expect Stdout.out.contains("  12 would help\n")
}

test "suggest counts each way that a replacement can end" {
  more = """
    {price_list}
    product Blocked diameter=1e-90 roughness=1 price=1
    product Dear diameter=2000 roughness=1 price=100
    """
  expect run_on("suggest v --budget 150", more) == 0
  expect Stdout.out.ends_with("""
      2 would help
      3 would gain nothing
      2 could not be solved
      1 would cost more than the budget, and went untried

    """)
}

test "suggest counts a replacement that's left out for suction" {
  // A wide Across lifts Far by more than Crest loses, but takes Crest's head from 99 m to 95.56 m.
  more = """
    product Wide diameter=2000 roughness=1 price=30
    close Out
    level Low to=50
    junction Crest height=98
    tap Far height=79 demand=0
    pipe Feed High Crest length=1 {unit_bore}
    pipe Across Crest Far length=40 {unit_bore}
    pipe Drain Far Low length=9 {unit_bore}
    """
  expect run_on("suggest v", more) == 0 and not Stdout.out.contains("Across")
  expect Stdout.out.contains("  1 would help, but leave another place weak, dry or under suction\n")
}

// Budgets.

test "suggest keeps to the budget" {
  expect run_on("suggest v --budget 29.99", price_list) == 0
  expect Stdout.out.contains("No single replacement can be recommended.")
  expect Stdout.out.contains("2 would cost more than the budget")
}

test "suggest takes a budget of nothing" {
  expect run_on("suggest v --budget 0", "product Gift diameter=2000 roughness=1 price=0") == 0
  expect Stdout.out.contains("In    Gift     0.00    2.00")
}

test "a half cent goes up, in the report and against the budget" {
  more = """
    product Wide diameter=2000 roughness=1 price=3.85
    tap Far height=0 demand=1
    pipe Long Low Far length=268.9 {unit_bore}
    """
  expect run_on("suggest v --budget 1035.26", more) == 0 and not Stdout.out.contains("Long")
  expect run_on("suggest v --budget 1035.27", more) == 0
  expect Stdout.out.contains("Long  Wide     1035.27  192.90")
}

test "suggest takes a scenario, a budget and a number to list, all at once" {
  expect run_on_file("suggest v -s growth --budget 1008 --top 5", hillside) == 0
  expect Stdout.out == """
    Weak taps, under 7.00 m: Chapel
    Dry taps, with no pressure: Terraces, School
    {report.below_zero_warning}The shortfall, which adds up all the pressure that's missing, is 33.49 m.

    Pipe       Product    Cost  Gain m  Cost per m gained  Still short
    Steps      PE63     882.00   22.25              39.64  Chapel, Terraces, School
    Steps      PE50     588.00   21.74              27.05  Chapel, Terraces, School
    Steps      PE40     406.00   20.17              20.13  Chapel, Terraces, School
    Steps      PE32     294.00   15.56              18.89  Chapel, Terraces, School
    Mill-Lane  PE50     756.00    9.10              83.08  Terraces, School

    Each replacement was tried alone, by solving the whole network again:
      22 would help
      4 would gain nothing
      14 would cost more than the budget, and went untried

    """
}

// Places that are still short.

test "suggest says who would still be short" {
  (count, expected) = each((1, "T0"), (3, "T0, T1, T2"), (4, "4 places"))
  taps = List.filled_by(count, i => stub(if i == 0 { "junction" } else { "tap" }, "T{i}", 100))
  expect run_on("suggest v", "{price_list}\n{taps.join("")}") == 0
  expect Stdout.out.contains("  {expected}\n\nEach replacement")
}

test "suggest counts a tap that would still be weak as short" {
  expect run_on("suggest v", "{price_list}\n{stub("tap", "Farm", 95)}") == 0
  expect Stdout.out.contains("  Farm\n\nEach replacement")
}

test "suggest names the doubtful taps, and doesn't count them as short" {
  text = """
    {hazen_williams}
    pressure minimum=7
    tank Source level=160
    junction Saddle height=152
    tap Upper height=115 demand=0.3
    tap Lower height=90 demand=0.3
    pipe Climb Source Saddle length=500 diameter=28 roughness=140
    pipe Descent Saddle Upper length=300 diameter=35 roughness=140
    pipe Street Upper Lower length=220 diameter=25 roughness=140
    product PE36 diameter=31 roughness=140 price=2.50
    product PE40 diameter=35 roughness=140 price=2.90
    """
  expect run_on_file("suggest v", text) == 0
  expect Stdout.out == """
    Junctions under suction: Saddle
    Doubtful taps, beyond a dry tap or suction: Upper, Lower
    Gravity can't deliver these demands. The figures assume that every tap draws in full, so a
    pressure below zero is head that's missing, and the taps beyond it may not run either.
    The shortfall, which adds up all the pressure that's missing, is 14.28 m.

    Pipe   Product     Cost  Gain m  Cost per m gained  Still short
    Climb  PE40     1450.00   14.28             101.54  none
    Climb  PE36     1250.00    8.71             143.51  Saddle

    Each replacement was tried alone, by solving the whole network again:
      2 would help
      4 would gain nothing

    """
}

test "suggest says how much pressure a short place would lose" {
  expect run_on_file("suggest v", weak_clinic) == 0
  expect Stdout.out == """
    Weak taps, under 7.00 m: Clinic
    Dry taps, with no pressure: Upper, Lower
    {report.below_zero_warning}The shortfall, which adds up all the pressure that's missing, is 27.33 m.

    Pipe     Product     Cost  Gain m  Cost per m gained  Still short
    Pond-Rd  PE50     2520.00   14.20             177.46  Upper, Lower
    Link     PE32      840.00   10.49              80.08  Clinic (down 3.81 m), Upper, Lower
    Pond-Rd  PE32     1260.00    5.44             231.62  Clinic, Upper, Lower
    Main     PE50     3780.00    1.55            2438.71  Upper, Lower
    Street   PE50      420.00    0.24            1750.00  Clinic, Upper, Lower

    Each replacement was tried alone, by solving the whole network again:
      5 would help
      2 would gain nothing
      1 would help, but leave another place weak, dry or under suction

    """
}

test "suggest counts four short places, and names only one that would lose pressure" {
  text = """
    {hazen_williams}
    pressure minimum=7
    tank Spring level=140
    tank Pond level=121
    tap Clinic height=129 demand=0.2
    tap Upper height=120 demand=0.3
    tap Lower height=119.5 demand=0.2
    tap Yard height=119 demand=0.02
    pipe Main Spring Clinic length=900 diameter=40 roughness=140
    pipe Link Clinic Upper length=400 diameter=20 roughness=140
    pipe Pond-Rd Pond Upper length=600 diameter=25 roughness=140
    pipe Street Upper Lower length=100 diameter=32 roughness=140
    pipe Alley Lower Yard length=40 diameter=25 roughness=140
    product PE32 diameter=28 roughness=140 price=2.10
    """
  expect run_on_file("suggest v", text) == 0
  expect Stdout.out == """
    Weak taps, under 7.00 m: Clinic
    Dry taps, with no pressure: Upper, Lower, Yard
    {report.below_zero_warning}The shortfall, which adds up all the pressure that's missing, is 43.08 m.

    Pipe     Product     Cost  Gain m  Cost per m gained  Still short
    Link     PE32      840.00   19.60              42.86  4 places, including Clinic (down 3.80 m)
    Pond-Rd  PE32     1260.00    8.93             141.10  4 places

    Each replacement was tried alone, by solving the whole network again:
      2 would help
      3 would gain nothing

    """
}

test "suggest shows every fall, even when there are too many short places to name" {
  more = """
    junction Crest height=140
    tap Top height=140 demand=0
    pipe Up Clinic Crest length=1 diameter=40 roughness=140
    pipe On Crest Top length=1 diameter=40 roughness=140
    tap Steps height=119 demand=0
    tap Yard height=119 demand=0
    pipe ToSteps Upper Steps length=1 diameter=40 roughness=140
    pipe ToYard Upper Yard length=1 diameter=40 roughness=140
    """
  expect run_on_file("suggest v", "{weak_clinic}\n{more}") == 0
  expect Stdout.out.contains(
    "  7 places, including Clinic (down 3.81 m), Crest (down 3.81 m), Top (down 3.81 m)\n"
  )
}

// Harm in other scenarios.

test "suggest says whom a replacement would harm in another scenario" {
  expect run_on_file("suggest v -s repair", mill_lane + repair) == 0
  expect Stdout.out == """
    Dry taps, with no pressure: Mill
    {report.below_zero_warning}The shortfall, which adds up all the pressure that's missing, is 15.29 m.

    Pipe  Product     Cost  Gain m  Cost per m gained  Still short
    Lane  PE40     1160.00   15.29              75.87  none
    Main  PE40      870.00    1.76             494.32  Mill

    Each replacement was tried alone, by solving the whole network again:
      2 would help

    Lane in PE40 would harm base: School

    """
}

test "each harmed scenario has a line, which names a tap that would be doubtful too" {
  trial = "scenario trial from=repair\nreplace Main PE40\ndemand Mill to=0.6"
  expect run_on_file("suggest v -s repair", mill_farm + mill_seasons + trial) == 0
  expect Stdout.out == """
    Weak taps, under 7.00 m: School
    Dry taps, with no pressure: Mill
    {report.below_zero_warning}The shortfall, which adds up all the pressure that's missing, is 16.01 m.

    Pipe  Product     Cost  Gain m  Cost per m gained  Still short
    Lane  PE40     1160.00   15.66              74.07  School
    Main  PE40      870.00    2.24             388.39  Mill

    Each replacement was tried alone, by solving the whole network again:
      2 would help
      1 would gain nothing

    Lane in PE40 would harm base: School, Farm
    Lane in PE40 would harm drought: School, Farm

    """
}

// Refusals.

test "suggest needs a price list, a solved network and sensible options" {
  expect run_on("suggest v") == 2
  expect run_on("suggest v", "{price_list}\nclose In\nclose Out") == 1
  expect run_on("suggest v", "product Gold {unit_bore} price=1e300") == 2
  expect run_on("suggest v --top 0", price_list) == 2
  expect run_on("suggest v --budget=-1", price_list) == 2
  expect Stdout.out == ""
}

test "suggest prints nothing if C goes wrong partway through" {
  // The first four answers are right, and solve the network as it stands.
  for answer in [[1.0, 1.0], [1.0, 1.0], [1e-6, 0.0], [1e-6, 0.0], [F64.nan(), 1.0]] {
    Glibc.pow.answer_next(copy answer)
  }

  expect run_on("suggest v", "{price_list}\nclose Out\nlevel High to=90") == 1 and Stdout.out == ""
  expect Log.lines[0].starts_with("balancer: not solved: pow(2, 5) isn't finite")
}
