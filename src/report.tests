import ./samples { hazen_williams, network_of, random_network }

test "a pipe is shown the way that its water runs, with its speed" {
  // By hand: 10 L/s through 78.54 cm² is 1.27 m/s, and Hazen-Williams gives a loss of 16.58 m.
  lines = """
    tank A level=100
    tap B height=70 demand=10
    pipe P {each("A B", "B A")} length=1000 diameter=100 roughness=140
    """
  expect pipe_table(solution.solve(network_of(hazen_williams, lines))) == """
    Pipe  From  To  Bore mm  Flow L/s  Speed m/s  Loss m
    P     A     B       100    10.000       1.27   16.58

    """
}

test fixed {
  -0.0004, 3 => "0.000"
  -0.0006, 3 => "-0.001"
}

test "the reasons that are hardest to bring about have their messages" {
  expect explain(:unbalanced_junction("B"))
    == "the flows at B don't add up; check the formula and the units"
  expect explain(:bad_power(:miscounted(2, 1)))
    == "the C library was asked for 2 powers, and returned 1"
}

// The cells of each row of a table, without its header.
fn rows_of(table: Str) -> List<List<Text>> {
  table.lines()[1..].map(line => line.words().map(word => "{word}"))
}

fn number(cell: Str) -> F64 { cell.to_float() else panic("the cell holds a number") }

// This goes by the printed text alone, so each figure may be out by half of its last digit.
test "an engineer who checks the printed figures finds that they obey the laws" (seed: u32) {
  survey = Survey.of(random_network(seed, 8), 20) catch :cut_off(_) { return }
  [_, tanks, places, pipes, verdicts] =
    solved(survey).split_text("\n\n").list() else panic("the report has five sections")

  var heads = Map<Text, F64>(), spare = Map<Text, F64>()
  for tank in rows_of(tanks) {
    heads[tank[0]] = number(tank[1])
    spare[tank[0]] = number(tank[2])
    expect tank.has("filling") == (number(tank[2]) < 0.0)
  }

  // The places that open pipes join to a tank, by way of no dry tap or junction under suction.
  blocked = rows_of(places).filter(place => place[5] is "DRY" | "SUCTION").map(place => place[0])
  open_pipes = rows_of(pipes).filter(pipe => pipe[4] != "closed")
  var clear = Set.of(heads.keys())
  for _ in places.lines() {
    for pipe in open_pipes {
      if clear.has(pipe[1]) and not blocked.has(pipe[2]) { clear.add(pipe[2]) }
      if clear.has(pipe[2]) and not blocked.has(pipe[1]) { clear.add(pipe[1]) }
    }
  }

  var troubled = List<Text>()
  for place in rows_of(places) {
    is_tap = place[2] != "-"
    spare[place[0]] = if is_tap { -number(place[2]) } else { 0.0 }
    if place[5] == "isolated" and not is_tap { continue }
    heads[place[0]] = number(place[3])
    pressure = number(place[4])
    expect pressure.is_near(number(place[3]) - number(place[1]), 0.0151)
    expect place[5] == match is_tap {
      true if pressure >= 20.0 => if clear.has(place[0]) { "ok" } else { "DOUBTFUL" }
      true => if pressure <= 0.0 { "DRY" } else { "WEAK" }
      false => if pressure < 0.0 { "SUCTION" } else { "ok" }
    }

    if place[5] != "ok" { troubled.push(place[0]) }
  }

  for pipe in rows_of(pipes) {
    if pipe[4] == "closed" { continue }
    flow = number(pipe[4])
    spare[pipe[1]] -= flow
    spare[pipe[2]] += flow

    // A flow that prints as zero has no direction.
    if heads.get(pipe[1]) is some(start) {
      fall = start - heads[pipe[2]]
      expect number(pipe[6]).is_near(if flow == 0.0 { fall.abs() } else { fall }, 0.0151)
    }
  }

  for name, left in spare {
    figures = 1 + rows_of(pipes).count(pipe => pipe[1] == name or pipe[2] == name)
    expect left.is_near(0.0, 0.000501 * F64(figures))
  }

  named =
    verdicts.replace(",", "").words().filter(word => word.starts_with("N")).map(name => "{name}")
  expect named.sorted() == troubled.sorted()
  expect verdicts.starts_with("Every tap has") == troubled.is_empty()
}
