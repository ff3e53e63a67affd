// The `compare` command, through main.
import ./main { run_on, run_on_file }
import ./report
import ./villages { dry_hilltop, scenarios, stub }

with main

test "compare sets the scenarios side by side" {
  expect run_on("compare v", scenarios) == 0
  expect Stdout.out == """
    Pressure m      base         shut    longer
    Well            5.00  WEAK  13.00     10.00
    Top                -            -     -2.00  DRY

    Solved           yes          yes       yes
    Demand L/s     1.000        1.000     2.000
    Weak taps          1            0         0
    Dry taps           0            0         1
    Doubtful taps      0            0         0
    Under suction      0            0         0
    Shortfall m     2.00         0.00      9.00

    {report.below_zero_warning}
    """
}

test "compare counts the weak taps, the dry taps and the junctions under suction apart" {
  taps = stub("tap", "Farm", 88) + stub("tap", "Top", 92)
  junctions = stub("junction", "A", 92) + stub("junction", "B", 95) + stub("junction", "C", 100)
  expect run_on("compare v", "{taps}{junctions}scenario shut from=base\nclose Out") == 0
  expect Stdout.out == """
    Pressure m      base         shut
    Well            5.00  WEAK  13.00
    Farm            3.00  WEAK  11.00
    Top            -1.00  DRY    7.00

    Solved           yes          yes
    Demand L/s     1.000        1.000
    Weak taps          2            0
    Dry taps           1            0
    Doubtful taps      0            0
    Under suction      3            1
    Shortfall m    28.00         1.00

    {report.below_zero_warning}
    """
}

test "compare adds up the taps' demands" {
  expect run_on("compare v", "{stub("tap", "Farm", 0)}demand Farm to=0.125") == 0
  expect Stdout.out.contains("Demand L/s     1.125\n")
}

test "compare marks the doubtful taps, and counts them" {
  more = """
    scenario bypass from=base
      open Bypass
    scenario night from=base
      scale demand=0
      close Link
    scenario burst from=base
      close Farm-Rd
    """
  expect run_on_file("compare v", "{dry_hilltop}\n{more}") == 1
  expect Stdout.out == """
    Pressure m      base            bypass        night        burst
    Hilltop        -1.28  DRY        -3.07  DRY    1.00  WEAK      ?
    School          5.63  WEAK        3.84  WEAK   8.00            ?
    Mill           27.13  DOUBTFUL   21.87        30.00            ?
    Market         19.45             20.01        20.00            ?
    Farm           21.89             23.41        23.00            ?

    Solved           yes               yes          yes           NO
    Demand L/s     0.600             0.600        0.000            ?
    Weak taps          1                 1            1            ?
    Dry taps           1                 1            0            ?
    Doubtful taps      1                 0            0            ?
    Under suction      0                 0            0            ?
    Shortfall m     9.65             13.23         6.00            ?

    {report.below_zero_warning}
    """
  expect Log.lines
    == ["balancer: burst is not solved: these taps are cut off from every tank: Farm"]
}

test "compare has no figures for a scenario that isn't solved" {
  expect run_on("compare v", "scenario burst from=base\nclose In\nclose Out") == 1
  expect Stdout.out.starts_with("""
    Pressure m      base        burst
    Well            5.00  WEAK      ?

    Solved           yes           NO
    Demand L/s     1.000            ?
    """)
  expect Log.lines
    == ["balancer: burst is not solved: these taps are cut off from every tank: Well"]
}

test "compare names every scenario that isn't solved, and goes on to those after it" {
  more = """
    scenario burst from=base
      close In
      close Out
    scenario flood from=base
      demand Well to=1e200
    scenario mended from=burst
      open In
    """
  expect run_on("compare v", more) == 1
  expect Stdout.out == """
    Pressure m      base        burst    flood    mended
    Well            5.00  WEAK      ?        ?     13.00

    Solved           yes           NO       NO       yes
    Demand L/s     1.000            ?        ?     1.000
    Weak taps          1            ?        ?         0
    Dry taps           0            ?        ?         0
    Doubtful taps      0            ?        ?         0
    Under suction      0            ?        ?         0
    Shortfall m     2.00            ?        ?      0.00

    """
  expect Log.lines[0].contains("burst is not solved")
    and Log.lines[0].contains("flood is not solved")
}
