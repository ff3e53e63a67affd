// The four harms that advice can do, since a wider pipe draws more water its way: a tap loses the
// minimum, a running tap goes dry, an ok tap becomes doubtful, or a junction comes under suction.
import ./network { Network }
import ./routes { Steps, has_route_within }
import ./survey { Reading, Survey, are_comparable, blocks }

pub fn is_harmful(before: Survey, after: Survey) -> Bool {
  require after.readings.size == before.readings.size

  proved require are_comparable(before, after)
  proved require has_same_layout(before.solution.network, after.solution.network)

  claim result == not harms_nobody(before, after)
  claim if not result { stays_ok(before, after) }

  proof if harms_nobody(before, after) { harmless_stays_ok(before, after) }
  is_harmful_at(before, after.readings)
}

// The same, for readings that needn't come from a solution.
pub fn is_harmful_at(before: Survey, readings: [Reading?]) -> Bool {
  for i, was in before.readings {
    if is_worse_off(was, readings[i]) { return true }
  }

  false
}

// Their names, in the file's order.
pub fn harmed_places(before: Survey, after: Survey) -> List<Text> {
  proved require are_comparable(before, after)

  claim are_harmed(result, before, after)
  claim if result.is_empty() { harms_nobody(before, after) and stays_ok(before, after) }

  var names = List<Text>()
  for i, node in before.solution.network.nodes {
    if is_worse_off(before.readings[i], after.readings[i]) { names.push(node.name) }
  }

  names
}

// Whether one place suffers any of the harms. Doubt doesn't add to a tap's severity, which is only
// about its own pressure.
fn is_worse_off(before: Reading?, after: Reading?) -> Bool {
  was = before else return false
  now = after else panic("a new bore doesn't cut anything off")
  now.status.severity > was.status.severity or (was.status is :ok and now.status is :doubtful)
}

// The rest is for the claims. It goes by the pressures, so that a slip above breaks a proof.

// A tap that had the minimum still has it, one that ran still runs, and a junction that wasn't
// under suction still isn't.
pub spec fn harms_nobody(before: Survey, after: Survey) -> Bool {
  after.readings.size == before.readings.size and every i, node in before.solution.network.nodes {
    if before.readings[i] is some(was) {
      after.readings[i] is some(now)
        and if node.kind is :tap(_) {
          (was.pressure < before.minimum or now.pressure >= before.minimum)
            and (was.pressure <= 0 or now.pressure > 0)
        } else {
          was.pressure < 0 or now.pressure >= 0
        }
    }
  }
}

// Every place that was ok still is, so no ok tap has become doubtful.
pub spec fn stays_ok(before: Survey, after: Survey) -> Bool {
  after.readings.size == before.readings.size and every i, found in before.readings {
    if found is some(was) and was.status is :ok {
      after.readings[i] is some(now) and now.status is :ok
    }
  }
}

// Whether these are the names of all of the places that are harmed, and of no others.
pub spec fn are_harmed(names: [Text], before: Survey, after: Survey) -> Bool {
  nodes = before.solution.network.nodes
  (every i, node in nodes {
    if is_harmed(before, after, i) { names.has(node.name) }
  })
    and every name in names {
      any i, node in nodes { node.name == name and is_harmed(before, after, i) }
    }
}

// A tap loses the minimum, stops running or goes from ok to doubtful, or a junction comes under
// suction.
spec fn is_harmed(before: Survey, after: Survey, place: Int) -> Bool {
  some(node) = before.solution.network.nodes.get(place) else return false
  some(some(was)) = before.readings.get(place) else return false
  some(some(now)) = after.readings.get(place) else return false
  if node.kind is not :tap(_) { return now.pressure < 0 <= was.pressure }
  now.pressure < before.minimum <= was.pressure
    or now.pressure <= 0 < was.pressure
    or (was.status is :ok and now.status is :doubtful)
}

// Whether the same pipes join the same nodes, whatever their bores.
spec fn has_same_layout(before: Network, after: Network) -> Bool {
  identical(after.nodes, before.nodes)
    and after.pipes.size == before.pipes.size
    and every i, was in before.pipes {
      now = after.pipes[i]
      now.from == was.from and now.to == was.to and now.is_open == was.is_open
    }
}

// A tap never becomes doubtful alone, since it takes a new dry tap or new suction to block a route
// that was clear. So doubt adds to the places that are named, but never to the advice that's
// refused.
proof fn harmless_stays_ok(before: Survey, after: Survey) {
  require has_same_layout(before.solution.network, after.solution.network)
  require after.minimum == before.minimum, harms_nobody(before, after)

  claim stays_ok(before, after)

  prove every steps: Steps { stays_clear(before, after, steps.count) } by {
    harmless_stays_clear(before, after, steps.count)
  }
}

// A node that had a clear route of this length had water, and still has such a route.
spec fn stays_clear(before: Survey, after: Survey, steps: Int) -> Bool {
  every node, head in before.solution.heads {
    if has_route_within(before.solution.network, blocks(before.readings), node, steps) {
      head is not none
        and has_route_within(after.solution.network, blocks(after.readings), node, steps)
    }
  }
}

proof fn harmless_stays_clear(before: Survey, after: Survey, steps: Int) {
  require has_same_layout(before.solution.network, after.solution.network)
  require after.minimum == before.minimum, harms_nobody(before, after)

  claim stays_clear(before, after, steps)

  if steps > 0 { harmless_stays_clear(before, after, steps - 1) }
}
