// Reads a village file. README.md describes the format.
import ./network { Bore, FlowExponent, Formula, Kind, Network, Node, Pipe }
import ./statement { Keyword, Mistake, Statement }
import ./survey { Metres, Minimum }

pub data Village { network: Network, minimum: Minimum }

pub fn Village.read(text: Str) -> Village {
  statements = statement.read_all(text)
  var draft = Draft { network: Network.new(read_formula(only(statements, :friction))) }
  for line in statements {
    match line.keyword {
      :friction | :pressure => {}
      :tank => draft.add_node(line, "level", :tank)
      :junction => draft.add_node(line, "height", :junction)
      :tap => draft.add_node(line, "height", :tap(line.non_negative("demand")))
      :pipe => draft.add_pipe(line)
      :close => draft.network.close(draft.find_pipe(line, line.names[0]))
    }
  }

  if not draft.network.nodes.any(node => node.kind is :tank) { fail missing(:tank) }
  Village { network: draft.network, minimum: read_minimum(only(statements, :pressure)) }
}

// Returns the statement with this keyword, which the file has to have exactly once.
fn only(statements: [Statement], keyword: Keyword) -> Statement {
  match statements.filter(line => line.keyword == keyword) {
    [] => fail missing(keyword)
    [line] => line
    [_, again, ..] => fail again.mistake("there's already a {keyword.name} line")
  }
}

fn missing(keyword: Keyword) -> Mistake {
  Mistake { line_number: none, message: "a line is missing: {keyword.form}" }
}

fn read_formula(line: Statement) -> Formula {
  Formula {
    factor: line.positive("factor"),
    flow_exponent: FlowExponent.of(line.number("flow"))
      else fail line.mistake("the flow's exponent has to be at least 1"),
    diameter_exponent: line.positive("diameter"),
    roughness_exponent: line.number("roughness"),
  }
}

fn read_minimum(line: Statement) -> Minimum {
  if Metres.read(line.value("minimum")) is some(metres) and Minimum.of(metres) is some(minimum) {
    return minimum
  }

  fail line.mistake("minimum has to be from 0.01 to 1000000000, with two decimals at most")
}

fn read_bore(line: Statement) -> Bore {
  Bore { diameter: line.positive("diameter"), roughness: line.positive("roughness") }
}

// A network that's being read, with the position of each name in it.
type Draft { network: Network, nodes: Map<Text, Size> = Map(), pipes: Map<Text, Size> = Map() }

fn Draft.find_node(self, line: Statement, name: Str) -> Size {
  @nodes.get(name) else fail line.mistake("no tank, junction or tap above is named {name}")
}

fn Draft.find_pipe(self, line: Statement, name: Str) -> Size {
  @pipes.get(name) else fail line.mistake("no pipe above is named {name}")
}

fn Draft.add_node(edit self, line: Statement, height_key: Str, kind: Kind) {
  name = line.names[0]
  if @nodes.has(name) {
    fail line.mistake("there's already a tank, junction or tap named {name}")
  }

  @nodes[name] = @network.nodes.size
  @network.add_node(Node { name, height: line.number(height_key), kind })
}

fn Draft.add_pipe(edit self, line: Statement) {
  name = line.names[0]
  if @pipes.has(name) { fail line.mistake("there's already a pipe named {name}") }
  from = @find_node(line, line.names[1])
  to = @find_node(line, line.names[2])
  if from == to { fail line.mistake("a pipe can't end where it starts") }
  @pipes[name] = @network.pipes.size
  @network.add_pipe(Pipe { name, from, to, length: line.positive("length"), bore: read_bore(line) })
}
