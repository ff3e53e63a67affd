// Judges the pressure at each junction and tap of a solved network.
import ./network { Kind, Network }
import ./routes { has_route }
import ./solution { Solution, Unsolved }

// Pressures are metres of water, rounded to the centimetre before they're judged, so that a report
// never calls 7.00 m less than 7.00 m.
pub type Metres = Decimal(2)

// Beyond this, a float's rounding comes close to the tolerance that heads are checked to.
pub type Pressure = Metres where -1_000_000_000 <= it <= 1_000_000_000
pub type Minimum = Metres where 0 < it <= 1_000_000_000

// Only a tap is doubtful, weak or dry, and only a junction is under suction. A doubtful tap has the
// minimum, but no clear route from a tank. The severity is that of the place's own pressure.
pub table Status | severity: Int | is_short: Bool | blocks_routes: Bool {
  ok             | 0             | false          | false
  doubtful       | 0             | false          | false
  weak           | 1             | true           | false
  dry            | 2             | true           | true
  suction        | 2             | true           | true
}

// The shortfall is how much more pressure the place needs.
pub data Reading { pressure: Pressure, status: Status, shortfall: Metres }

// There's a reading for each node, except tanks and isolated junctions.
pub type Survey {
  pub readonly solution: Solution,
  pub readonly minimum: Minimum,
  pub readonly readings: List<Reading?>,
}
  claim @readings.size == @solution.network.nodes.size

  // No junction that has water goes unjudged.
  claim every i, node in @solution.network.nodes {
    (@readings[i] is none) == (node.kind is :tank or @solution.heads[i] is none)
  }

  // Every tap has a reading, which is ok or doubtful if it reaches the minimum, and else weak or
  // dry.
  claim every i, node in @solution.network.nodes {
    if node.kind is :tap(_) {
      @readings[i] is some(reading) and match reading.status {
        :ok | :doubtful => reading.pressure >= @minimum
        :weak => 0 < reading.pressure < @minimum
        :dry => reading.pressure <= 0
        :suction => false
      }
    }
  }

  // A tap is ok if it has the minimum and a clear route from a tank, and only then.
  claim every i, node in @solution.network.nodes {
    if node.kind is :tap(_) and @readings[i] is some(reading) {
      (reading.status is :ok)
        == (reading.pressure >= @minimum and has_route(@solution.network, blocks(@readings), i))
    }
  }

  // A junction is under suction below zero, and else it's ok.
  claim every i, node in @solution.network.nodes {
    if node.kind is :junction and @readings[i] is some(reading) {
      reading.status == if reading.pressure < 0 { Status.suction } else { Status.ok }
    }
  }

  // A tap is short of the minimum, and a junction of zero. Pressure to spare counts for nothing.
  claim every i, node in @solution.network.nodes {
    if @readings[i] is some(reading) {
      reading.shortfall.units == missing_at(node.kind, reading.pressure, @minimum)
    }
  }

  // A reading is the head above the ground there, to the nearest centimetre.
  claim every i, node in @solution.network.nodes {
    if @readings[i] is some(reading) {
      @solution.heads[i] is some(head) and is_rounded(head - node.height, reading.pressure)
    }
  }

// For each node, whether it's a dry tap or a junction under suction.
pub spec fn blocks(readings: [Reading?]) -> [Bool] {
  readings.map(found => found is some(reading) and reading.status is :dry | :suction)
}

// Whether the same places are judged by the same minimum.
pub spec fn are_comparable(before: Survey, after: Survey) -> Bool {
  identical(after.solution.network.nodes, before.solution.network.nodes)
    and after.minimum == before.minimum
}

// In centimetres.
spec fn missing_at(kind: Kind, pressure: Pressure, minimum: Minimum) -> Int {
  match kind {
    :tap(_) => max(minimum.units - pressure.units, 0)
    :junction => max(-pressure.units, 0)
    :tank => 0
  }
}

// The centimetres of pressure that the whole network lacks, going by its pressures alone.
pub spec fn Survey.missing(self) -> Int {
  nodes = @solution.network.nodes
  range_list(0, nodes.size).sum(i => {
    if nodes.get(i) is some(node) and @readings.get(i) is some(some(reading)) {
      missing_at(node.kind, reading.pressure, @minimum)
    } else {
      0
    }
  })
}

// The metres of pressure that the first `count` nodes lack, going by their heads, which haven't
// been rounded to the centimetre.
pub spec fn Survey.missing_unrounded(self, count: Int) -> F64 {
  some(node) = @solution.network.nodes.get(count - 1) else return 0.0
  earlier = @missing_unrounded(count - 1)
  some(some(head)) = @solution.heads.get(count - 1) else return earlier
  needed = match node.kind {
    :tap(_) => F64(@minimum.units) / 100.0
    :junction => 0.0
    :tank => return earlier
  }

  pressure = head - node.height
  if pressure < needed { earlier + (needed - pressure) } else { earlier }
}

spec fn is_rounded(exact: F64, rounded: Pressure) -> Bool {
  (F64(rounded.units) - exact * 100.0).abs() <= 0.501
}

pub fn Survey.of(network: Network, minimum: Minimum) -> Survey {
  claim if succeeds {
    identical(result.solution.network, network) and result.minimum == minimum
  }

  solved = solution.solve(network)
  var readings = List<Reading?>()
  for i, node in network.nodes {
    invariant readings.size == i
    invariant every j, found in readings {
      if network.nodes[j].kind is not :tank and solved.heads[j] is some(head) {
        found is some(reading)
          and is_rounded(head - network.nodes[j].height, reading.pressure)
          and reading == judge(network.nodes[j].kind, reading.pressure, minimum)
      } else {
        found is none
      }
    }

    if node.kind is not :tank and solved.heads[i] is some(head) {
      pressure = round(head - node.height) else fail Unsolved.extreme_pressure(node.name)
      readings.push(judge(node.kind, pressure, minimum))
    } else {
      readings.push(none)
    }
  }

  doubt_blocked_taps(network, edit readings)
  Survey { solution: solved, minimum, readings }
}

// Returns none if the network isn't solved. It still fails if the C library is wrong, since then no
// answer can be trusted, and not just this one.
pub fn Survey.if_solved(network: Network, minimum: Minimum) -> Survey? {
  Survey.of(network, minimum) catch reason {
    if reason.is_wrong_answer() { fail reason }
    return none
  }
}

// How the same places would be judged at other heads, or none if one is beyond what can be judged.
pub fn Survey.readings_at(self, heads: [F64]) -> List<Reading?>? {
  network = @solution.network
  var readings = List<Reading?>.filled(network.nodes.size, none)
  for i, node in network.nodes {
    if @readings[i] is none { continue }
    readings[i] = judge(node.kind, try round(heads[i] - node.height), @minimum)
  }

  if readings.any(found => found is some(reading) and reading.status.blocks_routes) {
    doubt_blocked_taps(network, edit readings)
  }

  readings
}

// A tap's pressure is only there on paper if its water has to pass a dry tap or suction.
fn doubt_blocked_taps(network: Network, edit readings: List<Reading?>) {
  require readings.size == network.nodes.size

  claim readings.size == (old readings).size and blocks(readings) == blocks(old readings)
  claim every i, found in old readings {
    if network.nodes[i].kind is :tap(_)
        and found is some(reading)
        and reading.status is :ok
        and not has_route(network, blocks(old readings), i) {
      readings[i] == some(Reading { ..reading, status: :doubtful })
    } else {
      readings[i] == found
    }
  }

  is_blocked = readings.map(found => found is some(reading) and reading.status.blocks_routes)
  for i, is_reached in routes.reached(network, is_blocked) {
    if not is_reached and network.nodes[i].kind is :tap(_) and edit readings[i] is some(reading) {
      if reading.status is :ok { reading.status = :doubtful }
    }
  }
}

fn round(metres: F64) -> Pressure? {
  claim if result is some(pressure) { is_rounded(metres, pressure) }

  if not metres.abs() <= 1e9 { return none }
  Pressure.of(Metres.units(try (metres * 100.0).round().to_int()))
}

// A tap needs the minimum. A junction only has to stay out of suction, which draws in air and dirt.
fn judge(kind: Kind, pressure: Pressure, minimum: Minimum) -> Reading {
  // Nothing that isn't ok is left out of the shortfall.
  claim result.shortfall >= 0 and (result.shortfall == 0) == (result.status == :ok)

  is_tap = kind is :tap(_)
  needed: Metres = if is_tap { minimum } else { 0 }
  if pressure >= needed { return Reading { pressure, status: :ok, shortfall: 0 } }
  status: Status = if not is_tap { :suction } else if pressure > 0 { :weak } else { :dry }
  Reading { pressure, status, shortfall: needed - pressure }
}

// The pressure that's missing, added up over the network.
pub fn Survey.shortfall(self) -> Metres {
  claim result.units == @missing()

  // A network is never said to lack nothing while some place isn't ok.
  claim (result == 0) == every found in @readings {
    if found is some(reading) { reading.status is :ok }
  }

  // A tap is only doubtful if some other place blocks it, and that place is short.
  prove every i, node in @solution.network.nodes {
    if not blocks(@readings).has(true) and node.kind is :tap(_) {
      has_route(@solution.network, blocks(@readings), i)
    }
  } by {
    routes.fed_has_route(@solution.network, blocks(@readings), i, @solution.forest.depths[i] else 0)
  }

  @readings.sum(found => if found is some(reading) { reading.shortfall } else { Metres.units(0) })
}

// The same in metres, from pressures that haven't been rounded to the centimetre.
pub fn Survey.unrounded_shortfall(self) -> F64 {
  claim identical(result, @missing_unrounded(@readings.size))

  var total = 0.0
  for i, node in @solution.network.nodes {
    if node.kind is not :tank and @solution.heads[i] is some(head) {
      needed = if node.kind is :tap(_) { F64(@minimum.units) / 100.0 } else { 0.0 }
      pressure = head - node.height
      if pressure < needed { total += needed - pressure }
    }
  }

  total
}

pub fn Survey.count(self, status: Status) -> Int {
  @readings.count(found => found is some(reading) and reading.status == status)
}

pub fn Survey.not_ok(self) -> Int {
  claim result == @readings.count(found => {
    found is some(reading) and reading.status is :doubtful | :weak | :dry | :suction
  })

  count_not_ok(@readings)
}

// Doubtful taps count, though they aren't short.
pub fn count_not_ok(readings: [Reading?]) -> Int {
  readings.count(found => found is some(reading) and reading.status is not :ok)
}

pub fn Survey.is_below_zero(self) -> Bool {
  @readings.any(found => found is some(reading) and reading.pressure < 0)
}
