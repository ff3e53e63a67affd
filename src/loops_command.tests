// The `loops` command, through main.
import ./main { run_on, run_on_file }
import ./samples { square_law, unit_bore }
import ./villages { scenarios }

with main

test "loops shows the losses along each circuit" {
  expect run_on("loops v", "pipe Twin High Well length=1 {unit_bore}\nclose Out") == 0
  expect run_on("loops v") == 0
  expect run_on("loops v", "close Out") == 0
  expect Stdout.out == """
    Loop from High, where the losses add up to 0 m:
      Twin   0.250
      In    -0.250
    Path from Low to High, where the losses add up to -17.000 m:
      Out  -8.000
      In   -9.000
    There are no loops, and no paths between tanks.

    """
}

test "loops takes a scenario" {
  expect run_on("loops v -s shut", scenarios) == 0
  expect Stdout.out == "There are no loops, and no paths between tanks.\n"
}

test "loops lists a loop and a path together, in a scenario that opens a pipe" {
  text = """
    {square_law}
    pressure minimum=7
    tank High level=100
    tank Low level=76
    tap Well height=80 demand=1
    pipe In High Well length=1 {unit_bore}
    pipe Twin High Well length=4 {unit_bore}
    pipe Out Well Low length=5 {unit_bore}
    close Out
    scenario joined from=base
      open Out
    """
  expect run_on_file("loops v -s joined", text) == 0
  expect Stdout.out == """
    Loop from High, where the losses add up to 0 m:
      Twin   4.000
      In    -4.000
    Path from High to Low, where the losses add up to 24.000 m:
      In    4.000
      Out  20.000

    """
}
