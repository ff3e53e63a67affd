// Slow models of the lines that end a report, written from the rules alone. rivals.tests has the
// model of which plan is shown.
import ./survey { Survey }
import ./village { Village }

// It makes the replacements as the engineer would by hand, in a new scenario at the end of the
// file.
pub fn model_warnings(text: Str, named: Str, subject: Str, listed: [(Text, Text)]) -> List<Text> {
  whole = Village.read(text)
  var warnings = List<Text>()
  for name, network in whole.scenarios {
    if name == named { continue }
    before = Survey.of(network, whole.minimum) catch _ { continue }
    var by_hand = "{text}\nscenario tried from={name}"
    for (pipe, product) in listed {
      if network.pipes.any(each => each.name == pipe) { by_hand += "\nreplace {pipe} {product}" }
    }

    after = Survey.of(Village.read(by_hand).scenarios["tried"], whole.minimum)
    var harmed = List<Text>()
    for i, node in network.nodes {
      (some(was), some(now)) = (before.readings[i], after.readings[i]) else continue
      if (was.status, now.status) is (:ok, :doubtful | :weak | :dry | :suction)
          | (:doubtful, :weak | :dry)
          | (:weak, :dry) {
        harmed.push(node.name)
      }
    }

    if not harmed.is_empty() {
      warnings.push("{subject} would harm {name}: {harmed.join(", ")}")
    }
  }

  warnings
}

// The pipes that would be different in one of these scenarios if the file had no `replace` lines.
pub fn model_replaced(text: Str, names: [Text]) -> Set<Text> {
  whole = Village.read(text)
  bare = Village.read(text.lines().filter(line => not line.starts_with("replace ")).join("\n"))
  var replaced = Set<Text>()
  for name in names {
    for i, pipe in whole.scenarios[name].pipes {
      if pipe.bore != bare.scenarios[name].pipes[i].bore { replaced.add(pipe.name) }
    }
  }

  replaced
}
