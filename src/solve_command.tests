// The `solve` command, through main.
import ./glibc { Glibc }
import ./main { run_on, run_on_file }
import ./report
import ./samples { hazen_williams, unit_bore }
import ./villages { dry_hilltop, spring_and_store, stub }

with main

// The report.

test "solve shows the flows, the pressures and the weak taps" {
  expect run_on(
    "solve v",
    "junction Stub height=0\npipe Spare Well Stub length=1 {unit_bore}\nclose Spare",
  ) == 0
  expect Stdout.out.lines()[0].starts_with("Solved after")
  expect Stdout.out.lines()[2..].join("\n") == """
    Tank  Level m  Outflow L/s
    High   100.00        3.000
    Low     83.00       -2.000  filling

    Place  Height m  Demand L/s  Head m  Pressure m
    Well      86.00       1.000   91.00        5.00  WEAK
    Stub       0.00           -       -           -  isolated

    Pipe   From  To    Bore mm  Flow L/s  Speed m/s  Loss m
    In     High  Well     1000     3.000       0.00    9.00
    Out    Well  Low      1000     2.000       0.00    8.00
    Spare  Well  Stub     1000    closed

    Weak taps, under 7.00 m: Well
    """
}

test "solve states the tolerances" {
  expect run_on("solve v", "close Out") == 0
  expect Stdout.out.lines()[0]
    == "Solved after 0 corrections. Flows balance within 0.000001 L/s, and heads within 0.000001 m."
}

test "solve takes a scenario" {
  expect run_on("solve v --scenario shut", "scenario shut from=base\nclose Out") == 0
  expect Stdout.out.contains("Well      86.00       1.000   99.00       13.00  ok\n")
  expect run_on("solve v -s open", "scenario shut from=base") == 2
  expect Log.lines == ["balancer: no scenario is named open, only: base, shut"]
}

test "solve shows a scenario in which a tank fills, though another scenario isn't solved" {
  expect run_on_file("solve v --scenario night", spring_and_store) == 0
  expect Stdout.out == """
    Solved after 4 corrections. Flows balance within 0.000001 L/s, and heads within 0.000001 m.

    Tank    Level m  Outflow L/s
    Spring   130.00        0.395
    Store    118.00       -0.365  filling

    Place   Height m  Demand L/s  Head m  Pressure m
    Market    105.00       0.030  125.71       20.71  ok
    Stub      100.00           -       -           -  isolated

    Pipe   From    To      Bore mm  Flow L/s  Speed m/s  Loss m
    Main   Spring  Market       32     0.395       0.49    4.29
    Feed   Market  Store        25     0.365       0.74    7.71
    Spare  Market  Stub         20    closed

    Every tap has at least 7.00 m of pressure.

    """
}

test "a tank supplies its taps though its feed is closed, and its outflow shows that" {
  text = """
    {hazen_williams}
    pressure minimum=7
    tank Spring level=200
    tank Break level=140
    tap School height=110 demand=0.5
    pipe Feed Spring Break length=900 diameter=15 roughness=140
    pipe Main Break School length=300 diameter=32 roughness=140
    """
  (more, outflow) = each(("", "0.356"), ("close Feed", "0.500"))
  expect run_on_file("solve v", "{text}\n{more}") == 0
  expect Stdout.out.contains("Break    140.00        {outflow}\n")
  expect Stdout.out.ends_with("\nEvery tap has at least 7.00 m of pressure.\n")
}

// How places are judged.

test "a village with enough pressure is told so" {
  expect run_on("solve v", "close Out") == 0
  expect Stdout.out.ends_with("\nEvery tap has at least 7.00 m of pressure.\n")
}

test "a dry tap is named" {
  expect run_on("solve v", "tap Top height=95 demand=0\npipe Up Well Top length=1 {unit_bore}") == 0
  expect Stdout.out.ends_with("Dry taps, with no pressure: Top\n{report.below_zero_warning}")
}

test "a pressure below zero comes with a warning" {
  expect run_on("solve v", "junction Crest height=95\npipe Up Well Crest length=1 {unit_bore}") == 0
  expect Stdout.out.contains("Junctions under suction: Crest\nGravity can't deliver these demands.")
}

test "a tap behind a ridge that no water can climb is doubtful" {
  text = """
    {hazen_williams}
    pressure minimum=7
    tank Spring level=130
    junction Ridge height=145
    tap Clinic height=100 demand=0.2
    pipe Climb Spring Ridge length=300 diameter=40 roughness=140
    pipe Descent Ridge Clinic length=400 diameter=40 roughness=140
    """
  expect run_on_file("solve v", text) == 0
  expect Stdout.out == """
    Solved after 0 corrections. Flows balance within 0.000001 L/s, and heads within 0.000001 m.

    Tank    Level m  Outflow L/s
    Spring   130.00        0.200

    Place   Height m  Demand L/s  Head m  Pressure m
    Ridge     145.00           -  129.69      -15.31  SUCTION
    Clinic    100.00       0.200  129.28       29.28  DOUBTFUL

    Pipe     From    To      Bore mm  Flow L/s  Speed m/s  Loss m
    Climb    Spring  Ridge        40     0.200       0.16    0.31
    Descent  Ridge   Clinic       40     0.200       0.16    0.41

    Junctions under suction: Ridge
    Doubtful taps, beyond a dry tap or suction: Clinic
    {report.below_zero_warning}
    """
}

test "only a tap that has the minimum, and no clear route from any tank, is doubtful" {
  expect run_on_file("solve v", dry_hilltop) == 0
  expect Stdout.out == """
    Solved after 5 corrections. Flows balance within 0.000001 L/s, and heads within 0.000001 m.

    Tank    Level m  Outflow L/s
    Spring   130.00        0.448
    Well     118.00        0.152

    Place    Height m  Demand L/s  Head m  Pressure m
    Hilltop    129.00       0.100  127.72       -1.28  DRY
    School     122.00       0.100  127.63        5.63  WEAK
    Bend       105.00           -  127.55       22.55  ok
    Mill       100.00       0.100  127.13       27.13  DOUBTFUL
    Market      98.00       0.200  117.45       19.45  ok
    Farm        95.00       0.100  116.89       21.89  ok

    Pipe       From     To       Bore mm  Flow L/s  Speed m/s  Loss m
    Climb      Spring   Hilltop       40     0.448       0.36    2.28
    School-Rd  Hilltop  School        32     0.100       0.12    0.08
    Descent    Hilltop  Bend          32     0.100       0.12    0.17
    Mill-Rd    Bend     Mill          25     0.100       0.20    0.42
    Link       Hilltop  Market        20     0.148       0.47   10.27
    Well-Rd    Well     Market        32     0.152       0.19    0.55
    Farm-Rd    Market   Farm          25     0.100       0.20    0.56
    Bypass     Farm     Mill          25    closed

    Weak taps, under 7.00 m: School
    Dry taps, with no pressure: Hilltop
    Doubtful taps, beyond a dry tap or suction: Mill
    {report.below_zero_warning}
    """
}

test "a tap at 0.00 m blocks a route, and a junction at 0.00 m doesn't" {
  text = """
    {hazen_williams}
    pressure minimum=7
    tank Spring level=130
    junction Level height=130
    tap Brim height=130 demand=0
    tap East height=100 demand=0
    tap West height=123 demand=0
    pipe A Spring Level length=100 diameter=40 roughness=140
    pipe B Level East length=100 diameter=40 roughness=140
    pipe C Spring Brim length=100 diameter=40 roughness=140
    pipe D Brim West length=100 diameter=40 roughness=140
    """
  expect run_on_file("solve v", text) == 0
  expect Stdout.out == """
    Solved after 0 corrections. Flows balance within 0.000001 L/s, and heads within 0.000001 m.

    Tank    Level m  Outflow L/s
    Spring   130.00        0.000

    Place  Height m  Demand L/s  Head m  Pressure m
    Level    130.00           -  130.00        0.00  ok
    Brim     130.00       0.000  130.00        0.00  DRY
    East     100.00       0.000  130.00       30.00  ok
    West     123.00       0.000  130.00        7.00  DOUBTFUL

    Pipe  From    To     Bore mm  Flow L/s  Speed m/s  Loss m
    A     Spring  Level       40     0.000       0.00    0.00
    B     Level   East        40     0.000       0.00    0.00
    C     Spring  Brim        40     0.000       0.00    0.00
    D     Brim    West        40     0.000       0.00    0.00

    Dry taps, with no pressure: Brim
    Doubtful taps, beyond a dry tap or suction: West

    """
}

// Networks that aren't solved.

test "a network with a tap that's cut off prints no figures" {
  expect run_on("solve v", "close In\nclose Out") == 1 and Stdout.out == ""
  expect Log.lines == ["balancer: not solved: these taps are cut off from every tank: Well"]
}

test "a scenario isn't solved if it adds a tap that's cut off, even one that draws nothing" {
  expect run_on_file("solve v -s burst", spring_and_store) == 1 and Stdout.out == ""
  expect Log.lines == ["balancer: not solved: these taps are cut off from every tank: Farm"]
}

test "a wrong power from C prints no figures" {
  Glibc.pow.answer_next([1.0, 2.0])
  expect run_on("solve v") == 1 and Stdout.out == ""
  expect Log.lines
    == ["balancer: not solved: the C library says that pow(1, 5) is 2, which isn't plausible"]
}

test "each reason for not being solved has its message" {
  far = "tap Far height=0 demand=1\npipe Up Well Far length=1"
  (more, reason) = each(
    ("{far} diameter=1e-90 roughness=1", "the friction in pipe Up is beyond"),
    ("{far} diameter=10 roughness=1", "the head at Far is beyond"),
    (stub("tap", "Deep", -2_000_000_000), "the pressure at Deep is beyond"),
    ("demand Well to=1e200", "pow(1e+197, 2) isn't finite"),
    ("level High to=1e300", "the head along pipe"),
  )
  expect run_on("solve v", more) == 1 and Stdout.out == ""
  expect Log.lines[0].starts_with("balancer: not solved: {reason}")
}
