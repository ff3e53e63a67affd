# Notes

## Open questions about the spec
- **With a budget, should `plan -s` also be held against the plan for all with that budget?** Rule 15
  is taken to mean the plan for all with no budget, which is the one rival that its ticket adds and
  allows time for. If that one is over the budget, naming fewer scenarios can still do worse. With
  hillside's growth at 1.35 and `--budget 1100`, plain `plan` cures a tap in growth for 1050.00, and
  `plan -s growth` finds no plan. Closing that gap would take one more search.

## Rules that must always hold
1. No water appears or vanishes: what enters a junction is what leaves it or is drawn there, within
   0.000001 L/s.
2. A network that hasn't settled is never shown as solved: along every open pipe, the head falls by
   what the friction formula gives for that pipe's flow, within 0.000001 m.
3. A network with a tap that no open pipes join to a tank is never shown as solved.
4. No power from C is used until it has been found finite and plausible.
5. A tap that has less than the minimum pressure, to the nearest centimetre, is never shown as ok, and
   nor is a junction below zero.
6. A replacement is only recommended after the whole network has been solved again with it, and
   found better: the shortfall falls as it's printed, and by half a centimetre or more before any
   pressure is rounded.
7. A recommended replacement never turns an ok or doubtful tap weak or a running tap dry, never makes
   an ok tap doubtful, never puts a junction under suction, and never costs more than the budget.
8. A tap is only shown as ok if it has the minimum, and open pipes join it to a tank without passing
   a dry tap or a junction under suction. Every such tap is shown as ok.
9. A listed replacement never takes pressure from a short place without showing how much.
10. A plan is only shown after every covered scenario has been solved again with all of its
    replacements together, and the figures shown are from those solutions.
11. A plan never costs more than the budget, with any contingency included. In no covered scenario
    does it take the minimum from a tap, make a running tap dry or an ok tap doubtful, or put a
    junction under suction. Unless it's empty, the shortfall of those scenarios together falls as in
    rule 6.
12. No money is wasted: dropping any one replacement from a plan, or buying it cheaper, gives a plan
    that isn't allowed or leaves more places not ok.
13. A shopping list's `Total` is exactly the sum of the rows above it, to the cent.
14. No listed replacement or plan harms a place, in any solved scenario of the file, without the
    report naming it. The harms are those of rule 7.
15. Naming fewer scenarios never gives a worse plan than the one for all of them, where that one is
    allowed. It's the plan shown with no budget for all that are solved as they stand, less any pipe
    that the covered scenarios can't choose.

## Other rules
- A tap that's cut off leaves the network unsolved even if its demand is 0. A junction that's cut
  off doesn't, and is shown as isolated, with no pressure.
- A tap at 0.00 m is dry, so it blocks a route. A junction at 0.00 m doesn't, and nor does a weak
  tap. A junction is never doubtful.
- `solve` and `suggest` name the doubtful taps in the file's order, after the weak taps, the dry taps
  and the junctions under suction. `compare` always has a row that counts them, after `Dry taps`.
- A tank never overflows. Water may run into one, and the report marks it as filling.
- There are no losses at fittings, and no pumps or pressure-reducing valves.
- The flow's exponent has to be at least 1, which catches Hazen-Williams's 0.54 given by mistake.
- The solver gives up after 200 corrections. A head or a pressure beyond a billion metres either way
  counts as not solved, since floats that large can't be checked to the tolerance.
- A network isn't solved if a pipe's resistance, or a part of it, is too large or too small for a
  float to hold in full.
- A line of the file ends at LF, CR LF or CR alone.
- A closed pipe stays closed when a scenario replaces it.
- `close` and the other changes also work above the first scenario, where they apply to base.
  `friction` and `pressure` can only go there. A product is on sale in every scenario.
- `suggest` ranks one replacement at a time, by the chosen scenario alone, and suggests nothing if
  there's no shortfall. Of two that gain as much for the same cost, the one that comes first in the
  file is listed first.
- Warnings of harm go in the list's order, and then in the file's. Places go in the file's order.
- The warnings, the line that more may be cured and the pipes taken as replaced end a report, in that
  order, together and after one blank line.
- A pipe is only taken as already replaced if `replace` leaves it with another diameter or roughness
  than its own line gave it, even if it's closed. Those pipes are named in the order that the covered
  scenarios first have them.
- A replacement may make a short place shorter, if the whole shortfall falls. Its fall is the
  difference between the two pressures as `solve` would print them, so 0.01 m is shown too. That
  goes for weak taps, dry taps and junctions under suction.
- A gain is the difference between two shortfalls as they're printed, so it can be out by up to a
  centimetre for each place that's short, and close gains are ranked as they round.
- A replacement that can't be solved is counted and left out, but a wrong power from C stops
  `suggest` or `plan` altogether, even in a scenario that wasn't named. An answer that isn't finite
  is wrong, unless the true power is too large for a float.
- A replacement's cost is its price times the pipe's length, to the nearest cent, and a half cent
  goes up. Prices and lengths count to nine decimals. If either is above about nine billion,
  `suggest` and `plan` refuse the cost as too large to count, even if it's over the budget. If every
  place is ok, they count no costs.
- `plan` covers each scenario once, in the file's order, however they're named. It lists the pipes in
  the order that those scenarios first have them.
- A scenario in which a pipe is closed still counts for that pipe's longest length, for its place in
  the list, and for whether it's narrower than the widest product.
- A pipe is narrower than the widest product if it's narrower in any covered scenario.
- Only the `Total` that would be shown, with any contingency, is refused as too large to count. Other
  plans' totals are compared exactly.
- A cost that's too large to count doesn't stop `plan` if only an uncovered scenario has it. No plan
  would be shown for all of the scenarios then, so there's no such rival.
- `--contingency` is read as `--budget` is, by its value, so `10.000`, `+10` and `1e1` all mean 10.
- A plan that cures no place is never shown, however much shortfall it removes, since the empty plan
  is cheaper.
- If a covered scenario isn't solved as it stands, `plan` prints no report, and names each such
  scenario. One that isn't covered is skipped.
