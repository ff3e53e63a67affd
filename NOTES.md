# Notes

## Rules that must always hold
1. No water appears or vanishes: what enters a junction is what leaves it or is drawn there, within
   0.000001 L/s.
2. A network that hasn't settled is never shown as solved: along every open pipe, the head falls by
   what the friction formula gives for that pipe's flow, within 0.000001 m.
3. A network with a tap that no open pipes join to a tank is never shown as solved.
4. No power from C is used until it has been found finite and plausible.
5. A tap is shown as ok if, and only if, it has the minimum pressure, to the nearest centimetre, and
   open pipes join it to a tank without passing a dry tap or a junction under suction. A junction
   below zero is never shown as ok.
6. Advice, whether it's one replacement or a plan, is only given after each scenario that it's for
   has been solved again with all of it in place, and the figures shown are from those solutions.
   - It does no harm in any of them: it never takes the minimum from an ok or doubtful tap, makes a
     running tap dry or an ok tap doubtful, or puts a junction under suction.
   - Unless it's the empty plan, their shortfall in all falls as it's printed, and by half a
     centimetre or more before any pressure is rounded.
   - It never costs more than the budget, with any contingency included.
7. No advice does one of those harms, in any other solved scenario of the file, without the report
   naming the place.
8. A listed replacement never takes pressure from a short place without showing how much.
9. No money is wasted: dropping any one replacement from a plan, or buying it cheaper, gives a plan
   that isn't allowed or leaves more places not ok.
10. A shopping list's `Total` is exactly the sum of the rows above it, to the cent.
11. Naming fewer scenarios never gives a worse plan than the one that's shown with no budget for all
    that are solved as they stand, where that one is allowed once it has lost any pipe that the
    covered scenarios can't choose.

## Other rules
### The file
- A line ends at LF, CR LF or CR alone.
- The flow's exponent has to be at least 1, which catches Hazen-Williams's 0.54 given by mistake.
- `close` and the other changes also work above the first scenario, where they apply to base.
  `friction` and `pressure` can only go there. A product is on sale in every scenario.

### Solving
- A tap that's cut off leaves the network unsolved even if its demand is 0. A junction that's cut
  off doesn't, and is shown as isolated, with no pressure.
- A tank never overflows. Water may run into one, and the report marks it as filling.
- The solver gives up after 200 corrections. A head or a pressure beyond a billion metres either way
  counts as not solved, since floats that large can't be checked to the tolerance.
- A network isn't solved if a pipe's resistance, or a part of it, is too large or too small for a
  float to hold in full.
- `solve` and `suggest` name the doubtful taps in the file's order, after the weak taps, the dry taps
  and the junctions under suction. `compare` always has a row that counts them, after `Dry taps`.

### Advice
- `suggest` suggests nothing if there's no shortfall. Of two replacements that gain as much for the
  same cost, the one that comes first in the file is listed first.
- A gain is the difference between two shortfalls as they're printed, so it can be out by up to a
  centimetre for each place that's short, and close gains are ranked as they round.
- A short place's fall is the difference between its two pressures as `solve` would print them, so
  0.01 m is shown too.
- A replacement that can't be solved is counted and left out, but a wrong power from C stops
  `suggest` or `plan` altogether, even in a scenario that wasn't named. An answer that isn't finite
  is wrong, unless the true power is too large for a float.
- Warnings of harm go in the list's order, and then in the file's. Places go in the file's order.
- The warnings, the line that more may be cured and the pipes taken as replaced end a report, in that
  order, together and after one blank line.

### Plans
- `plan` covers each scenario once, in the file's order, however they're named. It lists the pipes to
  buy, and those taken as already replaced, in the order that those scenarios first have them.
- If a covered scenario isn't solved as it stands, `plan` prints no report, and names each such
  scenario.
- A pipe is narrower than the widest product if it's narrower in any covered scenario.
- A scenario in which a pipe is closed still counts for that pipe's longest length, for its place in
  the list, and for whether it's narrower than the widest product.
- A pipe is only taken as already replaced if `replace` leaves it with another diameter or roughness
  than its own line gave it, even if it's closed.

### Money
- Prices and lengths count to nine decimals. If either is above about nine billion, `suggest` and
  `plan` refuse the cost as too large to count, even if it's over the budget. If every place is ok,
  they count no costs.
- Such a cost doesn't stop `plan` if only an uncovered scenario has it. No plan would be shown for
  all of the scenarios then, so rule 11 asks nothing.
- Only the `Total` that would be shown, with any contingency, is refused as too large to count. Other
  plans' totals are compared exactly.
- `--contingency` is read as `--budget` is, by its value, so `10.000`, `+10` and `1e1` all mean 10.
