const sample = """
  pressure minimum=7.5  # The next line is blank.

  friction factor=10.67 flow=1.852 diameter=4.87 roughness=1.85
  tank Hill level=120
  junction Fork height=-3.5  # below the datum
  tap School demand=0.25 height=96
  pipe Main Hill Fork length=400 diameter=50 roughness=140
  pipe Lane School Fork length=80.5 diameter=25 roughness=120
  close Lane
  """

fn mistake_in(text: Str) -> Text {
  _ = Village.read(text) catch e {
    return if e.line_number is some(number) { "{number}: {e.message}" } else { e.message }
  }

  "no mistake"
}

// What's wrong with the sample once this is added, as its tenth line.
fn mistake_adding(line: Str) -> Text { mistake_in("{sample}\n{line}") }

test "a village is read as it's written" {
  expect Village.read(sample).minimum == 7.5
  network = Village.read(sample).scenarios[base]
  expect network.formula == Formula {
    factor: 10.67,
    flow_exponent: 1.852,
    diameter_exponent: 4.87,
    roughness_exponent: 1.85,
  }

  expect network.nodes == [
    Node { name: "Hill", height: 120.0, kind: :tank },
    Node { name: "Fork", height: -3.5, kind: :junction },
    Node { name: "School", height: 96.0, kind: :tap(0.25) },
  ]

  main = Bore { diameter: 50.0, roughness: 140.0 }
  lane = Bore { diameter: 25.0, roughness: 120.0 }
  expect network.pipes == [
    Pipe { name: "Main", from: 0, to: 1, length: 400.0, bore: main, original_bore: main },
    Pipe { ..Pipe("Lane", 2, 1, 80.5, lane), is_open: false },
  ]
}

test "a file from a Windows editor reads the same" {
  windows = "\u{feff}" + sample.replace("\n", "\r\n").replace(" ", "\t")
  expect Village.read(windows) == Village.read(sample)
}

test "a comment ends at a carriage return" {
  network = Village.read("{sample}\n# For the repair\rclose Main").scenarios[base]
  expect not network.pipes[0].is_open
}

test "any mix of line endings reads the same, and numbers the lines the same" (choices: [u8; 9]) {
  var text = ""
  for i, line in sample.lines() {
    text += "{line} # a note{["\n", "\r\n", "\r"][choices[i] % 3]}"
  }

  expect Village.read(text) == Village.read(sample)
  expect mistake_in("{text}close Drain") == "10: no pipe above is named Drain"
}

test "a line has to fit its form" {
  expect mistake_adding("pump P")
    .starts_with("10: a line can't begin with pump, only with: friction")
  expect mistake_adding(each("tank T", "tank level=1", "tank T U level=1", "tank T height=1"))
    == "10: expected: tank NAME level=M"
  expect mistake_adding("tank T level=1 depth=2") == "10: expected: tank NAME level=M"
  expect mistake_adding("tank T level=1 level=2") == "10: level is given twice"
  expect mistake_adding("tank \u{1b}T level=1") == "10: there's a control character in this line"
}

test "a number has to be in its range" {
  expect mistake_adding("tank T level={each("", "1,5", "nan", "inf", "1e999")}")
    == "10: level has to be a number, such as 12.5"
  expect mistake_adding("tap T height=1 demand=-1") == "10: demand can't be negative"
  expect mistake_adding("pipe P Hill Fork length=0 diameter=1 roughness=1")
    == "10: length has to be more than 0"
  expect mistake_adding("pipe P Hill Fork length=1 diameter=-1 roughness=1")
    == "10: diameter has to be more than 0"
  expect mistake_in(sample.replace("7.5", each("0", "7.001", "2000000000", "high")))
    == "1: minimum has to be from 0.01 to 1000000000, with two decimals at most"
  expect mistake_in(sample.replace("flow=1.852", "flow=0.54"))
    == "3: the flow's exponent has to be at least 1"
}

test "a name is declared once, before it's used" {
  size = "length=1 diameter=1 roughness=1"
  expect mistake_adding("junction Hill height=1")
    == "10: there's already a tank, junction or tap named Hill"
  expect mistake_adding("pipe Main Hill Fork {size}") == "10: there's already a pipe named Main"
  expect mistake_adding("pipe P Hill Well {size}")
    == "10: no tank, junction or tap above is named Well"
  expect mistake_adding("pipe P Hill Hill {size}") == "10: a pipe can't end where it starts"
  expect mistake_adding("close Drain") == "10: no pipe above is named Drain"
}

test "a village has one formula, and a tank" {
  formula = "friction factor=1 flow=2 diameter=5 roughness=0"
  expect mistake_in("").starts_with("a line is missing: friction")
  expect mistake_adding(formula) == "10: there's already a friction line"
  expect mistake_in(formula) == "a line is missing: tank NAME level=M"
}

test "a scenario changes a copy of the one that it's from, line by line" {
  scenarios = Village.read("""
    {sample}
    scenario growth from=base
      scale demand=2
      tap Farm height=90 demand=0.125
      open Lane
    scenario drought from=growth
      level Hill to=118
      demand School to=0.375
      close Main
    scenario same from=base
    """).scenarios
  expect scenarios.keys() == ["base", "growth", "drought", "same"]
  expect scenarios[base] == Village.read(sample).scenarios[base]
    and scenarios["same"] == scenarios[base]

  growth = scenarios["growth"]
  expect growth.nodes.map(node => node.demand()) == [0.0, 0.0, 0.5, 0.125]
  expect growth.nodes[0].height == 120.0 and growth.pipes.map(pipe => pipe.is_open) == [true, true]

  drought = scenarios["drought"]
  expect drought.nodes.map(node => node.demand()) == [0.0, 0.0, 0.375, 0.125]
  expect drought.nodes[0].height == 118.0
    and drought.pipes.map(pipe => pipe.is_open) == [false, true]
}

test "a demand can be set or scaled to nothing" {
  change = each("demand School to=0", "scale demand=0")
  expect Village.read("{sample}\n{change}").scenarios[base].nodes[2].kind == :tap(0.0)
}

test "the formula can't be given inside a scenario" {
  lines = "tank A level=1\nscenario a from=base\nfriction factor=1 flow=2 diameter=5 roughness=0"
  expect mistake_in(lines) == "3: this line is for every scenario, so it goes above the first one"
}

test "the flow's exponent can be 1, and no less" {
  expect mistake_in(sample.replace("flow=1.852", "flow=1")) == "no mistake"
  expect mistake_in(sample.replace("flow=1.852", "flow=0.999"))
    == "3: the flow's exponent has to be at least 1"
}

test "a scenario's mistakes are reported" {
  expect mistake_adding("scenario base from=base") == "10: there's already a scenario named base"
  expect mistake_adding("scenario a from=a")
    == "10: from has to be base, or the name of a scenario above"
  expect mistake_adding("demand Hill to=1") == "10: Hill isn't a tap"
  expect mistake_adding("level School to=1") == "10: School isn't a tank"
  expect mistake_adding("scale demand=1e300\nscale demand=1e300")
    == "11: a demand becomes too large"
  expect mistake_in("{sample.cut('\n').1 else ""}\nscenario a from=base\npressure minimum=9")
    == "10: this line is for every scenario, so it goes above the first one"
  expect mistake_adding("scenario a from=base\ntank T level=1\nscenario b from=base\nlevel T to=2")
    == "13: no tank, junction or tap above is named T"
}

const product = "product PE63 diameter=55.4 roughness=150 price=4.2"

test "a scenario can replace a pipe from the price list" {
  village = Village.read("{sample}\n{product}\nscenario new from=base\nreplace Main PE63")
  bore = Bore { diameter: 55.4, roughness: 150.0 }
  expect village.products == [Product { name: "PE63", bore, price: 4.2 }]

  pipes = village.scenarios[base].pipes
  expect village.scenarios["new"].pipes == [Pipe { ..pipes[0], bore }, pipes[1]]
  expect village.scenarios["new"].pipes.map(pipe => pipe.is_replaced()) == [true, false]
  expect not pipes.any(pipe => pipe.is_replaced())
}

test "a closed pipe stays closed when it's replaced" {
  pipe = Village.read("{sample}\n{product}\nreplace Lane PE63").scenarios[base].pipes[1]
  expect pipe.bore.diameter == 55.4 and not pipe.is_open
}

test "a product is on sale in every scenario, wherever it's listed" {
  village = Village.read("{sample}\nscenario a from=base\n{product}\nscenario b from=base")
  expect village.products.map(each => each.name) == ["PE63"]
}

test "the price list's mistakes are reported" {
  expect mistake_adding("{product}\n{product}") == "11: there's already a product named PE63"
  expect mistake_adding(product.replace("4.2", "-1")) == "10: price can't be negative"
  expect mistake_adding("replace Main PE63") == "10: no product above is named PE63"
}
