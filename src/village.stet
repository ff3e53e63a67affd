// Reads a village file. README.md describes the format.
import ./network { Bore, FlowExponent, Formula, Kind, Network, Node, NonNegative, Pipe, Product }
import ./statement { Keyword, Mistake, Statement }
import ./survey { Metres, Minimum, Survey }

// The first scenario is the network as it stands, which is named "base".
pub data Village { scenarios: Map<Text, Network>, minimum: Minimum, products: List<Product> }

pub const base = "base"

pub data EmptyPriceList {}

// Only advice needs a price list.
pub fn Village.refuse_empty_price_list(self) {
  if @products.is_empty() { fail EmptyPriceList {} }
}

// Whether this is that scenario's network, judged by the village's minimum.
pub spec fn is_survey_of(survey: Survey, village: Village, scenario: Str) -> Bool {
  village.scenarios.get(scenario) is some(network)
    and identical(survey.solution.network, network)
    and survey.minimum == village.minimum
}

pub fn Village.read(text: Str) -> Village {
  statements = statement.read_all(text)
  var draft = Draft { name: base, network: Network.new(read_formula(only(statements, :friction))) }
  var finished = Map<Text, Draft>(), products = Map<Text, Product>()
  for line in statements {
    match line.keyword {
      :friction | :pressure => if draft.name != base {
        fail line.mistake("this line is for every scenario, so it goes above the first one")
      }
      :tank => draft.add_node(line, "level", :tank)
      :junction => draft.add_node(line, "height", :junction)
      :tap => draft.add_node(line, "height", :tap(line.non_negative("demand")))
      :pipe => draft.add_pipe(line)
      :product => add_product(edit products, line)
      :replace => draft.replace_pipe(line, products)
      :close => draft.network.set_open(draft.find_pipe(line, line.names[0]), false)
      :open => draft.network.set_open(draft.find_pipe(line, line.names[0]), true)
      :scale => draft.scale_demands(line)
      :demand => draft.set_demand(line)
      :level => draft.set_level(line)
      :scenario => {
        finished[draft.name] = draft
        draft = start_scenario(line, finished)
      }
    }
  }

  finished[draft.name] = draft
  scenarios = Map.of_pairs(finished.map((name, scenario) => (name, scenario.network)))
  if not scenarios[base].nodes.any(node => node.kind is :tank) { fail missing(:tank) }
  minimum = read_minimum(only(statements, :pressure))
  Village { scenarios, minimum, products: products.values() }
}

fn start_scenario(line: Statement, finished: Map<Text, Draft>) -> Draft {
  name = line.names[0]
  if finished.has(name) { fail line.mistake("there's already a scenario named {name}") }
  parent = finished.get(line.value("from"))
    else fail line.mistake("from has to be {base}, or the name of a scenario above")
  Draft { ..parent, name }
}

// Returns the statement with this keyword, which the file has to have exactly once.
fn only(statements: [Statement], keyword: Keyword) -> Statement {
  match statements.filter(line => line.keyword == keyword) {
    [] => fail missing(keyword)
    [line] => line
    [_, again, ..] => fail again.mistake("there's already a {keyword.name} line")
  }
}

fn missing(keyword: Keyword) -> Mistake {
  Mistake { line_number: none, message: "a line is missing: {keyword.form}" }
}

fn read_formula(line: Statement) -> Formula {
  Formula {
    factor: line.positive("factor"),
    flow_exponent: FlowExponent.of(line.number("flow"))
      else fail line.mistake("the flow's exponent has to be at least 1"),
    diameter_exponent: line.positive("diameter"),
    roughness_exponent: line.number("roughness"),
  }
}

fn read_minimum(line: Statement) -> Minimum {
  if Metres.read(line.value("minimum")) is some(metres) and Minimum.of(metres) is some(minimum) {
    return minimum
  }

  fail line.mistake("minimum has to be from 0.01 to 1000000000, with two decimals at most")
}

fn read_bore(line: Statement) -> Bore {
  Bore { diameter: line.positive("diameter"), roughness: line.positive("roughness") }
}

fn add_product(edit products: Map<Text, Product>, line: Statement) {
  name = line.names[0]
  if products.has(name) { fail line.mistake("there's already a product named {name}") }
  products[name] = Product { name, bore: read_bore(line), price: line.non_negative("price") }
}

// A scenario that's being read, with the position of each name in its network.
type Draft {
  name: Text,
  network: Network,
  nodes: Map<Text, Size> = Map(),
  pipes: Map<Text, Size> = Map(),
}

fn Draft.find_node(self, line: Statement, name: Str) -> Size {
  @nodes.get(name) else fail line.mistake("no tank, junction or tap above is named {name}")
}

fn Draft.find_pipe(self, line: Statement, name: Str) -> Size {
  @pipes.get(name) else fail line.mistake("no pipe above is named {name}")
}

fn Draft.add_node(edit self, line: Statement, height_key: Str, kind: Kind) {
  name = line.names[0]
  if @nodes.has(name) {
    fail line.mistake("there's already a tank, junction or tap named {name}")
  }

  @nodes[name] = @network.nodes.size
  @network.add_node(Node { name, height: line.number(height_key), kind })
}

fn Draft.add_pipe(edit self, line: Statement) {
  name = line.names[0]
  if @pipes.has(name) { fail line.mistake("there's already a pipe named {name}") }
  from = @find_node(line, line.names[1])
  to = @find_node(line, line.names[2])
  if from == to { fail line.mistake("a pipe can't end where it starts") }
  @pipes[name] = @network.pipes.size
  @network.add_pipe(Pipe(name, from, to, line.positive("length"), read_bore(line)))
}

fn Draft.replace_pipe(edit self, line: Statement, products: Map<Text, Product>) {
  pipe = @find_pipe(line, line.names[0])
  name = line.names[1]
  product = products.get(name) else fail line.mistake("no product above is named {name}")
  @network.set_bore(pipe, product.bore)
}

fn Draft.scale_demands(edit self, line: Statement) {
  factor = line.non_negative("demand")
  for i in 0..@network.nodes.size {
    :tap(demand) = @network.nodes[i].kind else continue
    scaled = NonNegative.of(demand * factor) else fail line.mistake("a demand becomes too large")
    @network.set_demand(i, scaled)
  }
}

fn Draft.set_demand(edit self, line: Statement) {
  tap = @find_node(line, line.names[0])
  if @network.nodes[tap].kind is not :tap(_) { fail line.mistake("{line.names[0]} isn't a tap") }
  @network.set_demand(tap, line.non_negative("to"))
}

fn Draft.set_level(edit self, line: Statement) {
  tank = @find_node(line, line.names[0])
  if @network.nodes[tank].kind is not :tank { fail line.mistake("{line.names[0]} isn't a tank") }
  @network.set_height(tank, line.number("to"))
}
