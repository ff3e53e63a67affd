# Village Water Network Balancer

This program is for an engineer who looks after a village's gravity-fed water supply, and wants to
know whether the uphill taps will still run at the morning peak. You describe the tanks, pipes and
taps in a text file. It finds the flows and the pressures, even where the pipes form loops, shows
which taps run weak, and helps you choose which pipes to replace from your price list.

Build it with `stet build`, which needs a C compiler and writes tmp/main. Keep the folder
main.foreign beside the program, since it holds the C code that computes powers.

## From a village to a shopping list

### Describe the village

In samples/school.txt, a spring feeds a market and a school. The file also lists two sizes of pipe
that are on sale, and a **scenario** in which the demand grows by half.

```village
friction factor=10.67 flow=1.852 diameter=4.87 roughness=1.852   # Hazen-Williams
pressure minimum=7                      # a tap with less is weak

tank Spring level=130                   # the level of its water
junction Fork height=112
tap Market height=104 demand=0.25
tap School height=115 demand=0.3
pipe Main Spring Fork length=600 diameter=40 roughness=140
pipe Lane Fork Market length=200 diameter=25 roughness=140
pipe Spur Fork School length=400 diameter=25 roughness=140

product PE40 diameter=35 roughness=140 price=2.90    # the price of a metre
product PE63 diameter=55 roughness=140 price=6.30

scenario growth from=base               # the lines above are the scenario "base"
  scale demand=1.5
```

### Find its weak taps

`solve` shows the network as it stands. The school has 2.42 m of pressure, and needs 7 m.

```console
$ tmp/main solve samples/school.txt
Solved after 0 corrections. Flows balance within 0.000001 L/s, and heads within 0.000001 m.

Tank    Level m  Outflow L/s
Spring   130.00        0.550

Place   Height m  Demand L/s  Head m  Pressure m
Fork      112.00           -  125.99       13.99  ok
Market    104.00       0.250  122.93       18.93  ok
School    115.00       0.300  117.42        2.42  WEAK

Pipe  From    To      Bore mm  Flow L/s  Speed m/s  Loss m
Main  Spring  Fork         40     0.550       0.44    4.01
Lane  Fork    Market       25     0.250       0.51    3.06
Spur  Fork    School       25     0.300       0.61    8.58

Weak taps, under 7.00 m: School
```

### Choose pipes

`suggest` ranks single replacements for one scenario. A wider Spur is enough to cure the school.

```console
$ tmp/main suggest samples/school.txt
Weak taps, under 7.00 m: School
The shortfall, which adds up all the pressure that's missing, is 4.58 m.

Pipe  Product     Cost  Gain m  Cost per m gained  Still short
Spur  PE40     1160.00    4.58             253.28  none
Spur  PE63     2520.00    4.58             550.22  none
Main  PE63     3780.00    3.15            1200.00  School

Each replacement was tried alone, by solving the whole network again:
  3 would help
  3 would gain nothing
```

`plan` makes one shopping list for every scenario. Once the demand has grown, Main has to be
replaced as well.

```console
$ tmp/main plan samples/school.txt
Pipe   Product     Cost
Main   PE63     3780.00
Spur   PE40     1160.00
Total           4940.00

Scenario  Not ok  After  Shortfall m  After  Still short
base           1      0         4.58   0.00  none
growth         1      0        18.66   0.00  none
```

## The commands

Each command is followed by the name of a village file. samples/hillside.txt is a larger one to try,
with a loop, two tanks and four scenarios.

| Command | What it does | Options |
|-|-|-|
| `solve` | Shows the flows, the pressures and the weak taps | `-s NAME` |
| `loops` | Shows the losses around each loop and between tanks | `-s NAME` |
| `compare` | Shows every scenario's pressures side by side | |
| `suggest` | Ranks the single replacements that help | `-s NAME`, `--budget COST`, `--top N` |
| `plan` | Chooses replacements that help together | `-s NAME`, `--budget COST`, `--contingency PERCENT` |

`-s`, or `--scenario`, names the scenario to use in place of base. `plan` takes it as often as you
like, and covers every scenario if none is named. `suggest` lists the best ten unless `--top` gives
another number.

| Exit code | What it means |
|-|-|
| 0 | The network is solved, even if some taps are weak. |
| 1 | It isn't solved. For `compare` that means any scenario, and for `plan` any that it covers. |
| 2 | There's a mistake in the input, or the folder main.foreign is missing. |
| 3 | Some of the output was lost. |
| 101 | Its C process was killed. One that's killed between calls may just be started again. |

## The village file

The example above has each kind of line that declares something. A name is one word, and is declared
before it's used. A `#` starts a comment. Heights, levels, lengths and pressures are in metres,
diameters are the inside in millimetres, and demands are in litres a second. A pipe loses

    factor × length × Q^flow / (D^diameter × R^roughness)

metres of head, where R is its roughness, and **Q is in m³/s and D in metres,** as they are for
published coefficients. The example uses Hazen-Williams, and samples/saddle.txt has Manning's
formula.

A scenario starts as a copy of another. It can add tanks, junctions, taps and pipes, and it can make
these changes:

| Line | What it does |
|-|-|
| `scale demand=1.5` | Multiplies the demand of every tap so far |
| `demand School to=0.5` | Sets one tap's demand |
| `level Spring to=128` | Sets a tank's level |
| `close Spur`, `open Spur` | Closes or opens a pipe |
| `replace Spur PE40` | Gives a pipe a product's diameter and roughness, whether it's open or closed |

## Reading the results

A tap is **weak** if it has less than the minimum pressure, and **dry** if it has 0.00 m or less. A
junction below zero is under **suction**. Those places are **short**. The **shortfall** adds up the
pressure that they're missing, up to the minimum at taps and up to zero at junctions.

A tap is **doubtful** if it has the minimum, but every route of open pipes to it, from any tank,
passes a dry tap or a junction under suction. Water may never reach it, so it isn't ok, though it
isn't short and adds nothing to the shortfall. Only a tap can be doubtful.

Keep these limits in mind:
- Every tap is assumed to draw its full demand. So a pressure below zero means that gravity can't
  deliver those demands, and the report says so.
- **One clear route is enough for a tap to be ok, even if most of its water comes by another.** The
  direction of the flow and the size of the demand don't matter.
- **Every tank has its own endless supply, even if the pipe that feeds it is closed.** So check a
  break-pressure tank's `Outflow` in `solve`, which is what leaves it less what enters. If that's
  above zero, the tank would really empty, though its taps are shown as ok.
- There are no losses at fittings, and no pumps or pressure-reducing valves.

## How pipes are chosen

A wider pipe draws more water its way, which can hurt other places. So `suggest` and `plan` refuse
four **harms** in the scenarios that they're run for: a tap loses the minimum, a running tap goes
dry, an ok tap becomes doubtful, or a junction comes under suction. A replacement costs its price
times the pipe's length, to the nearest cent with a half going up.

### One replacement

`suggest` tries each product in place of each open pipe. It ranks them by the shortfall that they
remove, and then by cost. A place that's already short may lose more pressure, and `Still short` then
says how much, as in `Clinic (down 3.81 m), Upper, Lower`. If more than three places are short,
they're counted, and only those that lose are named: `5 places, including Clinic (down 3.81 m)`.

### A plan

`plan` gives some pipes one product each, which is the same in every covered scenario and overrides
a scenario's `replace`. It may choose any pipe that's open in one of them, and that pipe stays closed
where it's closed. Pipes of the same name are one pipe, paid for once, at the longest covered length.

The empty plan is always **allowed**. Any other has to be within the budget, solve without harm in
every covered scenario, and lower their shortfall in all. A plan is **better** if it leaves fewer
places not ok, counted in each scenario, then if it costs less, and then if it has fewer pipes. So a
plan that cures no place is never shown, however much shortfall it removes.

There are too many plans to try, so **a better one may exist,** even after `No plan was found.` But
none of these rivals is both allowed and better than the one that's shown:
- the empty plan, or any single replacement;
- the same plan with one pipe added, dropped or given another product;
- the same plan with one of its own pipes changed like that, along with any one other pipe;
- the widest product (the first, if several) in every pipe that's narrower;
- with a budget, the plan that's shown without one;
- the plan that's shown, with no budget, for all of the file's scenarios that are solved as they
  stand, less any pipe that the covered scenarios can't choose.

That last rival is found with no budget, so it may be over yours. **With a tight budget, plain
`plan` may find a better plan than `plan -s` does, so it's worth running both.**

If a place is left not ok, by the empty plan or any other, the report adds this line:

    A plan that cures more may exist. For help that cures no place, try suggest.

**A scenario's own `replace` is taken as laid, and isn't in the `Total`.** So the last line names the
pipes that it has changed in any covered scenario, inherited changes included, unless the plan buys
them:

    Taken as already replaced, at no cost: Clinic-Rd

`--contingency 10` adds a row to the list for 10% of the sum of the pipes' costs, rounded once, to
the nearest cent with a half going up. The percentage is from 0 to 100, with two decimals at most and
no percent sign. The empty plan has no list, and so no contingency. **The budget is for the
`Total`,** so a contingency leaves less of it for pipes, and may change which plan is shown.

### Harm in other scenarios

**Advice may still be given if it does harm in a scenario that you didn't name.** The report then has
a line for each scenario that it would harm, or that would no longer be solved:

    Lane in PE40 would harm base: School, Farm
    This plan would leave drought unsolved

Each listed replacement, or the whole plan, is applied there as a plan is: by the pipe's name,
overriding `replace`, and leaving a closed pipe closed. A scenario that isn't solved as it stands is
skipped.

## How long it takes

A grid of 40,000 taps solves in 4 to 8 seconds. `suggest` solves once for each pipe and product,
which takes about 4 seconds for 570 pipes and 5 products, and grows with the square of the size.

`plan` usually takes under 15 seconds for 60 pipes, 5 products and 4 scenarios. The slowest of about
250 such villages takes about a minute, with many loops, most pipes to replace and a tight budget.
With 120 pipes, of which half have to be replaced, it takes minutes. Naming only some of the
scenarios adds the time to plan for all of them.

## What is proved and what is only tested

**It's proved that a network that counts as solved does balance, and that any advice has been solved
again, keeps to the budget and does none of the four harms in the scenarios that it's for.** It's
only tested that a sound network gets an answer, that a plan is a good one, and that the file is read
and the reports are printed correctly.

These are checked on every solve, and it's proved that no answer gets past the checks:
- Water in equals water out or drawn at each junction and tap, within 0.000001 L/s, and open pipes
  join every tap to a tank. A closed pipe carries nothing. Along an open one that has water, the head
  falls by what the formula gives, within 0.000001 m.
- Each power from C, which runs in a sandbox, is finite and agrees to one part in ten billion with a
  logarithm that's computed without C. One below about 1e-308 only has to be right within about
  1e-318.

These are proved too:
- **Places.** Each is rightly called ok, doubtful, weak, dry or under suction, by its pressure to
  the nearest centimetre, and the shortfall is the exact sum.
- **All advice.** It's for the scenarios, the price list and the budget that were asked for, and its
  costs are rounded as described. Unless it's the empty plan, the shortfall falls, both as it's
  printed and by half a centimetre or more before any rounding.
- **`suggest`.** Every product is considered for every open pipe, and the list has the best of those
  that help, in order. No short place that loses pressure is left off the list for `Still short`.
- **`plan`.** The total is exactly the sum of the rows. Dropping any one replacement, or buying it
  cheaper, has been tried, and isn't allowed or leaves more places not ok. The empty plan isn't
  better. If there's a place to cure, nor is an allowed plan that was found for all of the scenarios,
  though it's only tested that this is the very plan that another run shows.
- **Warnings.** The advice is tried in every other scenario that's solved, and just the places that
  it harms there are found.

These are only tested:
- A sound network settles, and its flows are right to the last printed digit even where a pipe loses
  next to nothing. The tests use answers worked by hand, and a separate model on random networks.
- The search finds any plan at all, and none of the other rivals is better. A slow model solves them
  all on random villages, where the search skips most of them by a shortcut.
- The command line and the file are read correctly, and each report has the right rows, words and
  order. That includes the counts, the cost per metre gained, the loops and paths, the taps named as
  cut off, the lines that end a report, and that a list gets the contingency that was asked for.
- A wrong power from C is told apart from one that's just too large.

The proofs start from the village and the options that a command is handed, and end before its report
is written. They don't promise an answer, so refusing a sound network, or a cost that could be
counted, would break none of them. They work the heads and the formula in floats, as the program
does, with no bound against exact arithmetic. They trust Stet's logarithm, exponential and exact sum,
and its conversion of a price and a length to nine decimals. `stet prove --list-claims` prints every
claim.
