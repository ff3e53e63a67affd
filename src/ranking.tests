import ./glibc { Glibc }
import ./samples {
  near_and_far, network_of, random_network, square_law_by_roughness, unit_bore, weak_tap,
}
import ./solution { Unsolved }
import ./survey { Minimum }

fn product(name: Str, roughness: F64, price: F64) -> Product {
  Product { name, bore: Bore { diameter: 1000.0, roughness }, price }
}

const price_list: List<Product> = [
  product("Best", 10.0, 9.0),
  product("Good", 4.0, 5.0),
  product("Fair", 2.0, 1.5),
  product("Poor", 0.5, 0.1),
]

fn survey_of(lines: Str) -> Survey { Survey.of(network_of(square_law_by_roughness, lines), 7) }

// Spare is closed, so it's never tried.
fn weak_survey() -> Survey {
  survey_of("{weak_tap}\npipe Spare A C length=1 {unit_bore}\nclose Spare")
}

fn summary(ranking: Ranking) -> List<Text> {
  ranking.best.map(each => "{each.pipe} {each.product.name} gains {each.gain} for {each.cost}")
}

test "the most gain comes first, and then the lower cost" {
  ranking = rank(weak_survey(), price_list, none, 10)
  expect summary(ranking) == [
    "0 Good gains 6.00 for 40.00",
    "0 Best gains 6.00 for 72.00",
    "0 Fair gains 4.00 for 12.00",
    "1 Best gains 1.80 for 18.00",
    "1 Good gains 1.50 for 10.00",
    "1 Fair gains 1.00 for 3.00",
  ]
  expect ranking.helpful == 6 and ranking.useless == 2
}

test "a budget can be spent to the last cent" {
  ranking = rank(weak_survey(), price_list, 12, 2)
  expect summary(ranking) == ["0 Fair gains 4.00 for 12.00", "1 Good gains 1.50 for 10.00"]
  expect ranking.helpful == 3 and ranking.over_budget == 3
  expect summary(rank(weak_survey(), price_list, 11.99, 1)) == ["1 Good gains 1.50 for 10.00"]
}

fn rank_with_near(near: Str, more: Str = "") -> Ranking {
  rank(survey_of("{near_and_far(near)}\n{more}"), [product("Best", 10.0, 9.0)], none, 10)
}

test "a replacement that helps one tap by making another weak isn't recommended" {
  ranking = rank_with_near("tap Near height=92 demand=0")
  expect ranking.harmful == 1 and ranking.best.map(each => each.pipe) == [0]
}

test "a replacement that makes a weak tap dry isn't recommended" {
  ranking = rank_with_near("tap Near height=96.43 demand=0")
  expect ranking.harmful == 1 and ranking.best.map(each => each.pipe) == [0]
}

test "a replacement is left out for putting a junction under suction, and for that alone" {
  ranking = rank_with_near("junction Near height=96.44")
  expect ranking.harmful == 1 and ranking.best.map(each => each.pipe) == [0]
}

test "a replacement may take pressure from a place, if that leaves it in no worse a state" {
  ranking = rank_with_near(
    each(
      "tap Near height=89.43 demand=0",  // It keeps just the minimum.
      "tap Near height=96.42 demand=0",  // It was weak, and still runs.
      "junction Near height=96.43",      // It comes down to zero.
      "junction Near height=99.01",      // It was already under suction.
    )
  )
  expect ranking.harmful == 0 and ranking.best.map(each => each.pipe) == [1, 0]
}

test "a replacement may no more take a doubtful tap below the minimum than an ok tap" {
  // Beyond has Near's head, and its only route crosses Crest.
  (height, harmful) = each((89.43, 0), (89.44, 1))
  more = """
    junction Crest height=101
    tap Beyond height={height} demand=0
    pipe Up Near Crest length=1 {unit_bore}
    pipe Down Crest Beyond length=1 {unit_bore}
    """
  ranking = rank_with_near("junction Near height=0", more)
  expect ranking.harmful == harmful
  expect ranking.best.all(each => each.after.count(:doubtful) == 1)
}

test "a replacement that would make an ok tap doubtful isn't recommended" {
  // Beyond keeps plenty of pressure, but its only route crosses Crest, which has Near's head.
  more = """
    {each("junction Crest height=96.44", "tap Crest height=96.43 demand=0")}
    tap Beyond height=0 demand=0
    pipe Up Near Crest length=1 {unit_bore}
    pipe Down Crest Beyond length=1 {unit_bore}
    """
  ranking = rank_with_near("junction Near height=0", more)
  expect ranking.harmful == 1 and ranking.best.map(each => each.pipe) == [0]
}

test "a replacement may lift a short tap to the minimum, though that leaves it doubtful" {
  more = """
    junction Crest height=101
    tap Beyond height=92.5 demand=0
    pipe Up Near Crest length=1 {unit_bore}
    pipe Down Crest Beyond length=1 {unit_bore}
    """
  ranking = rank_with_near("junction Near height=0", more)
  expect ranking.best.first_where(each => each.pipe == 0)?.after.count(:doubtful) == 1
}

test "a replacement has to gain half a centimetre, and that's enough" {
  // The tap has 6.9940 m, and the new pipe adds 0.0049 m or 0.0051 m.
  (loss, helpful) = each((0.9951, 0), (0.9949, 1))
  lines = "tank A level=100\ntap B height=92.006 demand=1\npipe P A B length=1 {unit_bore}"
  before = survey_of(lines)
  expect rank(before, [product("New", 1.0 / loss, 1.0)], none, 10).helpful == helpful
}

test "a replacement that can't be solved is counted, and never recommended" {
  ranking = rank(weak_survey(), [product("Blocked", 1e-30, 1.0)], none, 10)
  expect ranking.best.is_empty() and ranking.not_solved == 2
}

test "a wrong power from C stops the ranking" {
  before = weak_survey()
  Glibc.pow.answer_next([1.0, 1.0, 2.0])
  expect rank(before, price_list, none, 10) fails Unsolved.bad_power(_)
}

test "a missing answer stops the ranking, and so does one that should have been finite" {
  before = weak_survey()
  Glibc.pow.answer_next(each([1.0, 1.0], [1.0, 1.0, F64.nan()], [1.0, 1.0, F64.infinity()]))
  expect rank(before, price_list, none, 10) fails Unsolved.bad_power(_)
}

test "a power that really is too large only leaves out that replacement" {
  vast = Product { name: "Vast", bore: Bore { diameter: 1e100, roughness: 1.0 }, price: 1.0 }
  ranking = rank(weak_survey(), [vast, product("Fair", 2.0, 1.5)], none, 10)
  expect ranking.not_solved == 2 and ranking.helpful == 2
}

test "a cost that can't be counted is refused" {
  expect rank(weak_survey(), [product("Gold", 9.0, 1e300)], none, 10) fails ExtremeCost {
    pipe: "Long",
    product: "Gold",
  }
}

// The pressure that's missing by the heads themselves, which aren't rounded to the centimetre.
fn true_shortfall(survey: Survey, minimum: F64) -> F64 {
  var total = 0.0
  for i, node in survey.solution.network.nodes {
    if survey.solution.heads[i] is some(head) {
      total += max(node.height + (if node.kind is :tap(_) { minimum } else { 0.0 }) - head, 0.0)
    }
  }

  total
}

test "whatever is recommended leaves any network with more of the pressure it needs" (seed: u32) {
  before = Survey.of(random_network(seed, 12), 40) catch :cut_off(_) { return }
  middling = Product { name: "Any", bore: Bore { diameter: 60.0, roughness: 110.0 }, price: 2.0 }
  for replacement in rank(before, [middling], none, 100).best {
    expect true_shortfall(before, 40.0) - true_shortfall(replacement.after, 40.0) >= 0.005
  }
}

test "the best of any network is what solving every replacement would find" (seed: u32) {
  network = random_network(seed, 4)
  minimum: Minimum = 40
  before = Survey.of(network, minimum) catch :cut_off(_) { return }
  wide = Product { name: "Wide", bore: Bore { diameter: 60.0, roughness: 140.0 }, price: 2.0 }

  var gains = List<Metres>()
  for pipe in 0..network.pipes.size {
    var changed = copy network
    changed.set_bore(pipe, wide.bore)
    after = Survey.of(changed, minimum)
    var is_fair = true
    for i, found in before.readings {
      if found is some(was) and after.readings[i] is some(now) {
        if was.status is :ok and now.status is not :ok { is_fair = false }
        if was.status is :doubtful and now.status is :weak | :dry { is_fair = false }
        if was.status is :weak and now.status is :dry { is_fair = false }
      }
    }

    gain = before.shortfall() - after.shortfall()
    is_real = true_shortfall(before, 40.0) - true_shortfall(after, 40.0) >= 0.005
    if is_fair and gain > 0 and is_real { gains.push(gain) }
  }

  expect rank(before, [wide], none, 3).best.map(each => each.gain)
    == gains.sorted().reversed().first_items(3)
}

test "of two that gain as much for the same cost, both are listed, in the price list's order" {
  twins = [product("One", 2.0, 1.5), product("Two", 2.0, 1.5)]
  expect summary(rank(weak_survey(), twins, none, 3))
    == ["0 One gains 4.00 for 12.00", "0 Two gains 4.00 for 12.00", "1 One gains 1.00 for 3.00"]
}

test "a free product fits a budget of nothing" {
  ranking = rank(weak_survey(), [product("Gift", 2.0, 0.0), product("Fair", 2.0, 1.5)], 0, 10)
  expect summary(ranking) == ["0 Gift gains 4.00 for 0.00", "1 Gift gains 1.00 for 0.00"]
  expect ranking.over_budget == 2
}

test "an empty price list ranks nothing" { expect rank(weak_survey(), [], none, 10) == Ranking {} }

// With a slightly smoother Across, Near falls from 3.0040 m to 2.9968 m, which both print as 3.00.
// Far only rises from 3.0045 m to 3.0053 m, but that prints as 3.00 and then 3.01.
test "a replacement that loses more pressure than it gains isn't recommended for how it rounds" {
  lines = """
    tank High level=100
    tank Low level=50
    tap Near height=87.996 demand=0
    tap Far height=47.9955 demand=0
    pipe Feed High Near length=9 {unit_bore}
    pipe Across Near Far length=40 {unit_bore}
    pipe Drain Far Low length=1 {unit_bore}
    """
  ranking = rank(survey_of(lines), [product("New", 1.001, 1.0)], none, 10)
  expect summary(ranking) == ["0 New gains 0.01 for 9.00"] and ranking.useless == 2
}
