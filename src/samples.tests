// Networks for other modules' tests.
import random
import ./network { Bore, Formula, Network, Node, Pipe }
import ./scope { Scope }
import ./solving { Scenario }
import ./survey { Survey }
import ./village { Village }

pub const hazen_williams = "friction factor=10.67 flow=1.852 diameter=4.87 roughness=1.852"

// With this formula, a pipe of 1000 mm and a roughness of 1 loses its length times the square of
// its flow in litres a second, so answers can be worked out by hand.
pub const square_law = "friction factor=1e6 flow=2 diameter=5 roughness=0"
pub const unit_bore = "diameter=1000 roughness=1"

// The same, except that the loss is divided by the pipe's roughness number.
pub const square_law_by_roughness = "friction factor=1e6 flow=2 diameter=5 roughness=1"

// The pipes lose 8 m and 2 m, which leaves the tap 6 m short.
pub const weak_tap = """
  tank A level=100
  junction B height=0
  tap C height=89 demand=1
  pipe Long A B length=8 {unit_bore}
  pipe Short B C length=2 {unit_bore}
  """

// Its flows are 2 and -1, and the tap's head is 96.
pub const parallel_pipes = """
  tank A level=100
  tap B height=0 demand=3
  pipe Short A B length=1 {unit_bore}
  pipe Long B A length=4 {unit_bore}
  """

// `near` is the line for the place named Near, whose head is 99 m. Far is 27 m short. An Across
// that lost a tenth as much would leave it 4 m short, but would draw more through Feed, and take
// Near's head down to 96.43 m.
pub fn near_and_far(near: Str) -> Text {
  """
    tank High level=100
    tank Low level=50
    {near}
    tap Far height=79 demand=0
    pipe Feed High Near length=1 {unit_bore}
    pipe Across Near Far length=40 {unit_bore}
    pipe Drain Far Low length=9 {unit_bore}
    """
}

pub fn network_of(formula: Str, lines: Str) -> Network {
  Village.read("{formula}\npressure minimum=7\n{lines}").scenarios[village.base]
}

// Covers every scenario of these lines.
pub fn scope_of(lines: Str, formula: Str = square_law) -> Scope {
  covering(Village.read("{formula}\npressure minimum=7\n{lines}"))
}

pub fn covering(whole: Village) -> Scope {
  scenarios = whole.scenarios.map((name, network) => {
    Scenario { name, before: Survey.of(network, whole.minimum) }
  })

  Scope.of(scenarios, whole.products)
}

pub fn are_near(actual: [F64], expected: [F64], tolerance: F64) -> Bool {
  if actual.size != expected.size { return false }
  for i, value in actual {
    if not value.is_near(expected[i], tolerance) { return false }
  }

  true
}

// A tangle of up to four tanks, with parallel, closed and dead-end pipes, from a 1 m stub of 500 mm
// to 5 km of 12 mm. Some of its taps may be cut off.
pub fn random_network(seed: u32, max_nodes: Size) -> Network {
  var rng = random.new(seed)
  flow_exponent = [1.0, 1.75, 1.852, 2.0][rng.below(4)]
  var network = Network.new(Formula {
    factor: 10.67,
    flow_exponent,
    diameter_exponent: 4.87,
    roughness_exponent: 1.852,
  })

  tank_count = 1 + rng.below(4)
  node_count = tank_count + 1 + rng.below(max_nodes)
  for i in 0..node_count {
    network.add_node(
      if i < tank_count {
        Node { name: "N{i}", height: 80.0 + 5.0 * F64(rng.below(8)), kind: :tank }
      } else if rng.chance(0.4) {
        Node { name: "N{i}", height: 70.0 * rng.float(), kind: :junction }
      } else {
        Node { name: "N{i}", height: 90.0 * rng.float(), kind: :tap(0.05 * F64(rng.below(10))) }
      }
    )
  }

  // The first pipes join each node to an earlier one, and the rest go anywhere.
  for i in 1..node_count + rng.below(2 * node_count) {
    to = if i < node_count { i } else { 1 + rng.below(node_count - 1) }
    from = rng.below(to)
    ends = if rng.chance(0.5) { (to, from) } else { (from, to) }
    length = 5000.0.pow(rng.float())
    bore = Bore { diameter: 12.0 * 42.0.pow(rng.float()), roughness: 80.0 + 70.0 * rng.float() }
    network.add_pipe(Pipe {
      ..Pipe("P{i}", ends.0, ends.1, length, bore),
      is_open: rng.chance(0.9),
    })
  }

  network
}

pub fn random_village(seed: u32, max_places: Size) -> Village {
  Village.read(random_file(seed, max_places))
}

// A village of up to three scenarios, whose pipes and price list are close enough to what its taps
// need that the choice is hard. Some products are free or of the same size, and a scenario may
// close a pipe, replace one, or add one that has the same name as another scenario's.
pub fn random_file(seed: u32, max_places: Size) -> Text {
  var rng = random.new(seed)
  var lines: List<Text> = [hazen_williams, "pressure minimum=7", "tank N0 level=130"]
  places = 2 + rng.below(max_places - 1)
  for i in 1..=places {
    height = 100.0 + 26.0 * rng.float()
    demand = F64(rng.below(8)) / F64(4 * places)
    lines.push(
      if rng.chance(0.2) {
        "junction N{i} height={height}"
      } else {
        "tap N{i} height={height} demand={demand}"
      }
    )
    lines.push(random_pipe(edit rng, "P{i}", "N{i - 1 - rng.below(min(i, 2))} N{i}"))
  }

  lines.push("tank Pond level={112 + rng.below(20)}")
  for i in 0..=rng.below(3) {
    from = if rng.chance(0.4) { "Pond" } else { "N{rng.below(places - 1)}" }
    lines.push(random_pipe(edit rng, "L{i}", "{from} N{places - rng.below(2)}"))
  }

  for i in 0..=rng.below(3) {
    diameter = 20 + 8 * rng.below(5)
    price = F64(diameter * rng.below(6)) / 32.0
    lines.push("product S{i} diameter={diameter} roughness={120 + 10 * i} price={price}")
  }

  for i in 0..rng.below(3) {
    lines.push("scenario V{i} from=base\nscale demand={0.75 + 0.25 * F64(rng.below(4))}")
    if rng.chance(0.4) { lines.push("close L0") }
    if rng.chance(0.3) { lines.push("replace P{1 + rng.below(places)} S0") }
    if rng.chance(0.4) {
      lines.push("tap Far height={105 + rng.below(15)} demand=0.2")
      lines.push(random_pipe(edit rng, "New", "N{rng.below(places)} Far"))
    }
  }

  lines.join("\n")
}

fn random_pipe(edit rng: random.Rng, name: Str, ends: Str) -> Text {
  length = F64(500 + rng.below(3000)) / 10.0
  "pipe {name} {ends} length={length} diameter={20 + 4 * rng.below(5)} roughness=120"
}
