# Notes

## Open questions about the spec
- **How should `Still short` show a fall when more than three places are short?** That many are
  counted, but no fall may be hidden. So it gives the count and then every place that loses, as in
  `5 places, including Clinic (down 3.81 m)`. The alternative is to name them all.

## Rules that must always hold
1. No water appears or vanishes: what enters a junction is what leaves it or is drawn there, within
   0.000001 L/s.
2. A network that hasn't settled is never shown as solved: along every open pipe, the head falls by
   what the friction formula gives for that pipe's flow, within 0.000001 m.
3. A network with a tap that no open pipes join to a tank is never shown as solved.
4. No power from C is used until it has been found finite and plausible.
5. A tap that has less than the minimum pressure, to the nearest centimetre, is never shown as ok, and
   nor is a junction below zero.
6. A replacement is only recommended after the whole network has been solved again with it, and
   found better: the shortfall falls as it's printed, and by half a centimetre or more before any
   pressure is rounded.
7. A recommended replacement never turns an ok or doubtful tap weak or a running tap dry, never makes
   an ok tap doubtful, never puts a junction under suction, and never costs more than the budget.
8. A tap is only shown as ok if it has the minimum, and open pipes join it to a tank without passing
   a dry tap or a junction under suction. Every such tap is shown as ok.
9. A listed replacement never takes pressure from a short place without showing how much.

## Other rules
- A tap that's cut off leaves the network unsolved even if its demand is 0. A junction that's cut
  off doesn't, and is shown as isolated, with no pressure.
- A tap at 0.00 m is dry, so it blocks a route. A junction at 0.00 m doesn't, and nor does a weak
  tap. A junction is never doubtful.
- `solve` and `suggest` name the doubtful taps in the file's order, after the weak taps, the dry taps
  and the junctions under suction. `compare` always has a row that counts them, after `Dry taps`.
- A tank never runs dry or overflows. Water may run into one, and the report marks it as filling.
- There are no losses at fittings, and no pumps or pressure-reducing valves.
- The flow's exponent has to be at least 1, which catches Hazen-Williams's 0.54 given by mistake.
- The solver gives up after 200 corrections. A head or a pressure beyond a billion metres either way
  counts as not solved, since floats that large can't be checked to the tolerance.
- A network isn't solved if a pipe's resistance, or a part of it, is too large or too small for a
  float to hold in full.
- A line of the file ends at LF, CR LF or CR alone.
- A closed pipe stays closed when a scenario replaces it.
- `close` and the other changes also work above the first scenario, where they apply to base.
  `friction` and `pressure` can only go there. A product is on sale in every scenario.
- `suggest` judges one replacement at a time, in the chosen scenario alone, and suggests nothing if
  there's no shortfall. Of two that gain as much for the same cost, the one that comes first in the
  file is listed first.
- A replacement may make a short place shorter, if the whole shortfall falls. Its fall is the
  difference between the two pressures as `solve` would print them, so 0.01 m is shown too. That
  goes for weak taps, dry taps and junctions under suction.
- A gain is the difference between two shortfalls as they're printed, so it can be out by up to a
  centimetre for each place that's short, and close gains are ranked as they round.
- A replacement that can't be solved is counted and left out, but a wrong power from C stops
  `suggest` altogether. An answer that isn't finite is wrong, unless the true power is too large for
  a float.
- A replacement's cost is its price times the pipe's length, to the nearest cent, and a half cent
  goes up. Prices and lengths count to nine decimals. If either is above about nine billion,
  `suggest` refuses the cost as too large to count.
