# Village Water Network Balancer

Finds the flows and pressures in a looped, gravity-fed pipe network, shows which taps run weak, and
suggests which pipes to replace.

Build it with `stet build`, which needs a C compiler and writes tmp/main. Keep the folder
main.foreign beside the program.

    tmp/main solve samples/hillside.txt                     # flows, pressures and weak taps
    tmp/main solve samples/saddle.txt --scenario night
    tmp/main loops samples/hillside.txt                     # the losses around each loop
    tmp/main compare samples/hillside.txt                   # every scenario, side by side
    tmp/main suggest samples/hillside.txt -s growth --budget 1000 --top 5
    tmp/main plan samples/hillside.txt                      # one shopping list for every scenario
    tmp/main plan samples/hillside.txt -s growth -s extension --budget 1500
    tmp/main plan samples/hillside.txt --contingency 10

It exits with 0 if the network is solved, even if taps are weak, with 1 if it isn't solved (for
`compare`, if any scenario isn't, and for `plan`, any that it covers), with 2 for a mistake in the
input, and with 3 if output was lost.

## A village file

    friction factor=10.67 flow=1.852 diameter=4.87 roughness=1.852   # Hazen-Williams
    pressure minimum=7                      # a tap with less is weak

    tank Spring level=130                   # the level of its water
    junction Fork height=112
    tap School height=115 demand=0.3
    pipe Main Spring Fork length=600 diameter=40 roughness=140
    pipe Spur Fork School length=400 diameter=25 roughness=140

    product PE40 diameter=35 roughness=140 price=2.90    # the price of a metre

    scenario growth from=base               # the lines above are the scenario "base"
      scale demand=1.5
    scenario mended from=growth
      replace Spur PE40

Heights, levels, lengths and pressures are in metres, diameters are the inside in millimetres, and
demands are in litres a second. A name is one word, and is declared before it's used. A pipe loses

    factor × length × Q^flow / (D^diameter × R^roughness)

metres of head, where R is its roughness, and **Q is in m³/s and D in metres,** as they are for
published coefficients. samples/saddle.txt has Manning's formula.

A scenario starts as a copy of another. It can add tanks, junctions, taps and pipes, and can say:

| Line | What it does |
|-|-|
| `scale demand=1.5` | Multiplies the demand of every tap so far |
| `demand School to=0.5` | Sets one tap's demand |
| `level Spring to=128` | Sets a tank's level |
| `close Spur`, `open Spur` | Closes or opens a pipe |
| `replace Spur PE40` | Gives a pipe a product's diameter and roughness |

## Reading the results

A tap is **weak** under the minimum, and **dry** with no pressure. A junction below zero is under
**suction**. Every tap is assumed to draw its full demand, so a pressure below zero means that
gravity can't deliver those demands, and the report says so.

A tap is **doubtful** if it has the minimum, but every route of open pipes to it, from any tank,
passes a dry tap or a junction under suction. Water may never reach it. The direction of the flow
and the size of the demand don't matter, so **one clear route is enough for a tap to be ok, even if
most of its water comes by another.**

**Every tank has its own endless supply, even if the pipe that feeds it is closed.** So check a
break-pressure tank's `Outflow` in `solve`, which is what leaves it less what enters. If that's above
zero, the tank would really empty, though its taps are shown as ok.

The **shortfall** adds up the pressure that's missing: up to the minimum at taps, and up to zero at
junctions. A doubtful tap adds nothing to it, and doesn't count as short. `suggest` tries each
product in place of each open pipe, and ranks them by the shortfall that they remove, and then by
cost. Under `Still short`, a place that would lose pressure is followed by how much, as in
`Clinic (down 3.81 m), Upper, Lower`. More than three places are counted, and then only those that
lose are named: `5 places, including Clinic (down 3.81 m)`.

## Planning several replacements

`plan` covers the scenarios that are named, or all of them. It gives some pipes one product each,
the same in every covered scenario, and overrides a scenario's `replace`. It may choose any pipe
that's open in one of them, which stays closed where it's closed. Pipes of the same name are one
pipe, paid for once, at the longest covered length.

The empty plan is always **allowed**. Any other has to be within the budget, solve in every covered
scenario with none of the harms that `suggest` refuses, and lower their shortfall in all. A plan is
**better** if it leaves fewer places not ok, counted in each scenario with the doubtful taps, then
if it costs less, and then if it has fewer pipes.

There are too many plans to try, so **a better one may exist,** even after `No plan was found.` But
none of these is both allowed and better than the one that's shown:
- the empty plan, or any single replacement;
- the same plan with one pipe added, dropped or given another product;
- the same plan with one of its own pipes changed like that, along with any one other pipe;
- the widest product (the first, if several) in every pipe that's narrower;
- with a budget, the plan that's shown without one;
- the plan that's shown, with no budget, for all of the file's scenarios that are solved as they
  stand, less any pipe that the covered scenarios can't choose.

The report lists what to buy. Then for each scenario it gives the places not ok and the shortfall,
before and after, and who is still short. If a place is left not ok, by the empty plan or any other,
it adds:

    A plan that cures more may exist. For help that cures no place, try suggest.

**A scenario's own `replace` is taken as laid, and isn't in the `Total`.** So the last line names the
pipes that it has changed in any covered scenario, inherited changes included, unless the plan buys
them:

    Taken as already replaced, at no cost: Clinic-Rd

`--contingency PERCENT` adds a **contingency** to the list. The percentage is from 0 to 100, with two
decimals at most and no percent sign. It's taken of the sum of the pipes' costs, and rounded once, to
the nearest cent with a half going up. The empty plan has no list, and so no contingency.

    Pipe         Product     Cost
    Clinic-Rd    PE50     1260.00
    Steps        PE40      406.00
    Contingency            166.60
    Total                 1832.60

**The budget is for the `Total`,** so a contingency leaves less of it for pipes, and may change which
plan is shown.

## Harm in other scenarios

`suggest` and `plan` refuse four harms in the scenarios that they're run for: a tap loses the
minimum, a running tap goes dry, an ok tap becomes doubtful, or a junction comes under suction.
**Advice that does such harm in another scenario of the file may still be given,** but the report
then has a line for each scenario that it would harm, or would stop being solved:

    Lane in PE40 would harm base: School, Farm
    This plan would leave drought unsolved

Each listed replacement, or the whole plan, is applied there as a plan is: by the pipe's name,
overriding `replace`, and leaving a closed pipe closed. A scenario that isn't solved as it stands is
skipped.

## How sure it is

**Checked on every solve,** and proved to hold of every network that counts as solved:
- At each junction and tap, water in equals water out or drawn, within 0.000001 L/s. The flows are
  added up exactly.
- A closed pipe carries nothing. Along an open pipe that has water, the head falls by its loss
  within 0.000001 m, starting from the tanks' levels.

Each power from C's `pow` is also checked on every call: it has to be finite, and agree to one part
in ten billion with a logarithm that's computed without C. A power below about 1e-308, where
floats lose digits, only has to be right within about 1e-318. It's proved that no power gets past
without that check. The C code runs in a sandbox.

**Proved of a solved network:**
- Each pipe's loss is what the formula gives for its flow, from powers that passed the check, and
  has the direction of that flow.
- Open pipes join every tap to a tank, and every junction that has a pressure too.
- A pressure is the head above the ground, to the nearest centimetre. By that figure, every tap is
  rightly found to have the minimum, to be weak or to be dry, and every junction that has water is
  rightly called ok or under suction.
- A tap that has the minimum is ok if open pipes join it to a tank without passing a dry tap or a
  junction under suction, and is doubtful if they don't.
- The shortfall is exactly the sum that's described above, and is 0 only if every place is ok.
- A scenario's name gets that scenario's network, judged by the file's minimum.

**Proved of a ranking:**
- It's for the scenario, the price list and the budget that were asked for.
- Each recommendation puts a product from the price list in place of an open pipe. It comes with a
  solution of the whole network, with only that pipe changed, which has less shortfall. Its gain is
  the difference.
- That gain isn't an accident of rounding: with no pressure rounded, the shortfall still falls by
  half a centimetre or more. Anything less counts as gaining nothing.
- With it, no tap that had the minimum loses it, no tap that ran goes dry, no junction comes
  under suction, and no ok tap becomes doubtful.
- A place that was already short may lose more pressure. If it does, it's among those to be named
  under `Still short`, with the exact difference between its two rounded pressures. Writing that
  list out is only tested.
- Its cost is the price times the length, to the nearest cent with a half going up, and is within
  the budget.
- Every product is considered for every open pipe. One is only turned down if it's over the budget,
  isn't solved, gains nothing or does one of those harms.
- The list is in order of gain, and then of cost. One that helps is only left off if the list is
  full of others that rank as high.

**Proved of a plan,** which is solved and checked again once the search has proposed it:
- It's for the scenarios, the price list and the budget that were asked for.
- It comes with a solution of each covered scenario, with all of its replacements and no other
  change. The report is handed that plan and those solutions.
- Each of its pipes is open in some covered scenario. Each cost is rounded as above, for the longest
  covered length.
- A contingency is its percentage of the pipes' sum, rounded as above. That the list is given the
  percentage that was asked for, and so has a contingency just when it should, is only tested.
- The list's total is exactly the sum of its pipes' costs and any contingency, and is within the
  budget. No more of the budget is held back than the contingency needs. That each pipe has just one
  row, in the right order, is only tested.
- In no covered scenario does a tap lose the minimum or go dry, a junction come under suction, or an
  ok tap become doubtful.
- Unless it's empty, the scenarios' shortfall in all falls, both as it's printed and by half a
  centimetre or more with no pressure rounded.
- No one replacement can be dropped or bought cheaper. Each such saving has been tried, and gave a
  plan that leaves more places not ok, isn't solved, gains nothing or does one of those harms. A
  different set of pipes may still do as well for much less.
- If some place isn't ok and a solved scenario isn't covered, the plan for all of the solved ones has
  been found, unless one of their costs can't be counted. Less the pipes that can't be chosen, it
  has been tried, and isn't allowed or isn't better. That this is the very plan that another run
  shows for them all is only tested.

**Proved of the warnings of harm:**
- Each listed replacement, or the whole plan, is tried in every other scenario of the file. One is
  only skipped if solving it as it stands has failed.
- Either the scenario has been solved with that change and suffers none of the four harms, or the
  report is handed a line for it. The places for that line are just those that are harmed, and it
  only counts as unsolved if a solve has failed.
- The lines' wording and order, and printing them, are only tested, on random villages against a
  slow model.

**It isn't proved that the search finds a good plan, or any.** That none of the other rivals listed
under "Planning several replacements" is better is only tested, on random villages, against a slow
model that solves them all. So is the shortcut by which the search skips most of them.

**Where the proofs stop:**
- They start from the village and the options that a command is handed, and end before the reports
  are written.
- They cover the answers that are given, and don't say that there will be one. Refusing a sound
  network, or a cost that could be counted, would break no proof.
- The heads and the formula are worked in floats, as the program works them, and their rounding
  isn't bounded against exact arithmetic.
- They trust Stet's logarithm, exponential and exact sum, and its conversion of a price and a length
  to nine decimals.

**Only tested:** that a sound network does settle, that a flow is right to its last printed digit
where a pipe loses too little for the tolerance on heads to pin it down, which taps are named as cut
off, the loops and paths that `loops` lists, telling a wrong power from one that's just too large,
that no replacement is listed twice, which pipes are named as already replaced, when `plan` says that
more may be cured, the cost per metre gained, the counts in `compare` and `suggest`, reading the
command line, the file and its scenarios, and printing the reports. The solver is tested against
answers worked by hand, and against a separate model of the laws on random networks. So are the
figures that `solve` prints.

A grid of 40,000 taps solves in 4 to 8 seconds. `suggest` solves once for each pipe and product,
which takes about 4 seconds for 570 pipes and 5 products, and grows with the square of the size. `plan`
usually takes under 15 seconds for 60 pipes, 5 products and 4 scenarios. The slowest of about 250
such villages takes about a minute, with many loops, most pipes to replace and a tight budget. With
120 pipes, of which half have to be replaced, it takes minutes. Naming only some of the scenarios
adds the time to plan for all of them.
