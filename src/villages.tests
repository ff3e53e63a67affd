// Village files for the commands' tests.
import random
import ./samples { hazen_williams, random_file, square_law, unit_bore }
import ./village { Village }

// Villages whose answers can be worked by hand.

// By hand: High sends 3 L/s to Well, which draws 1 and passes 2 on to Low.
pub const two_tanks = """
  {square_law}
  pressure minimum=7
  tank High level=100
  tank Low level=83
  tap Well height=86 demand=1
  pipe In High Well length=1 {unit_bore}
  pipe Out Low Well length=2 {unit_bore}
  """

pub const scenarios = """
  scenario shut from=base
    close Out
  scenario longer from=shut
    tap Top height=97 demand=1
    pipe Up Well Top length=1 {unit_bore}
  """

pub const price_list = """
  product Wide diameter=2000 roughness=1 price=30
  product Same diameter=1000 roughness=1 price=5
  """

// A dead end off Well, so its head is Well's: 91 m, or 99 m with Out closed.
pub fn stub(place: Str, name: Str, height: Int) -> Text {
  demand = if place == "tap" { "demand=0" } else { "" }
  "{place} {name} height={height} {demand}\npipe To{name} Well {name} length=1 {unit_bore}\n"
}

// Villages of a realistic size.

// Mill is beyond a dry tap, and Market has a clear route from the other tank.
pub const dry_hilltop = """
  {hazen_williams}
  pressure minimum=7
  tank Spring level=130
  tank Well level=118
  tap Hilltop height=129 demand=0.1
  tap School height=122 demand=0.1
  junction Bend height=105
  tap Mill height=100 demand=0.1
  tap Market height=98 demand=0.2
  tap Farm height=95 demand=0.1
  pipe Climb Spring Hilltop length=500 diameter=40 roughness=140
  pipe School-Rd Hilltop School length=100 diameter=32 roughness=140
  pipe Descent Hilltop Bend length=200 diameter=32 roughness=140
  pipe Mill-Rd Mill Bend length=150 diameter=25 roughness=140
  pipe Link Hilltop Market length=600 diameter=20 roughness=140
  pipe Well-Rd Well Market length=300 diameter=32 roughness=140
  pipe Farm-Rd Market Farm length=200 diameter=25 roughness=140
  pipe Bypass Farm Mill length=400 diameter=25 roughness=140
  close Bypass
  """

// At night the spring fills Store. In burst, Farm is beyond a closed pipe.
pub const spring_and_store = """
  {hazen_williams}
  pressure minimum=7
  tank Spring level=130
  tank Store level=118
  tap Market height=105 demand=0.3
  junction Stub height=100
  pipe Main Spring Market length=400 diameter=32 roughness=140
  pipe Feed Store Market length=250 diameter=25 roughness=140
  pipe Spare Market Stub length=60 diameter=20 roughness=140
  close Spare
  scenario night from=base
    scale demand=0.1
  scenario burst from=base
    tap Farm height=95 demand=0
    pipe Track Stub Farm length=90 diameter=20 roughness=140
  """

// A wider Link waters Upper and Lower at the clinic's expense.
pub const weak_clinic = """
  {hazen_williams}
  pressure minimum=7
  tank Spring level=140
  tank Pond level=121
  tap Clinic height=129 demand=0.2
  tap Upper height=120 demand=0.3
  tap Lower height=119.5 demand=0.2
  pipe Main Spring Clinic length=900 diameter=40 roughness=140
  pipe Link Clinic Upper length=400 diameter=20 roughness=140
  pipe Pond-Rd Pond Upper length=600 diameter=25 roughness=140
  pipe Street Upper Lower length=100 diameter=32 roughness=140
  product PE32 diameter=28 roughness=140 price=2.10
  product PE50 diameter=44 roughness=140 price=4.20
  """

pub const long_valley = """
  {hazen_williams}
  pressure minimum=7
  tank Spring level=130
  junction Ford height=80
  junction Bend height=75
  junction Gate height=70
  tap School height=116 demand=0.25
  tap Lookout height=128 demand=0.1
  pipe First Spring Ford length=200 diameter=20 roughness=140
  pipe Second Ford Bend length=220 diameter=20 roughness=140
  pipe Third Bend Gate length=240 diameter=20 roughness=140
  pipe Fourth Gate School length=30 diameter=25 roughness=140
  pipe Path Spring Lookout length=30 diameter=20 roughness=140
  product PE32 diameter=28 roughness=140 price=2.10
  product PE40 diameter=35 roughness=140 price=2.90
  """

pub const dry_clinic = """
  {hazen_williams}
  pressure minimum=7
  tank Spring level=130
  tap Clinic height=112 demand=0.2
  tap Upper height=100 demand=0.2
  tap Lower height=101 demand=0.2
  tap Farm height=112 demand=0.1
  pipe North Spring Clinic length=600 diameter=25 roughness=140
  pipe South Spring Lower length=700 diameter=25 roughness=140
  pipe Link Clinic Upper length=250 diameter=15 roughness=140
  pipe Street Upper Lower length=50 diameter=20 roughness=140
  pipe Track Clinic Farm length=150 diameter=15 roughness=140
  product PE32 diameter=28 roughness=140 price=2.10
  product PE40 diameter=35 roughness=140 price=2.90
  scenario dry-season from=base
    level Spring to=127
  """

pub const saddle = """
  friction factor=10.29 flow=2 diameter=5.33 roughness=-2
  pressure minimum=5
  tank     Source level=1460
  junction Saddle height=1448
  tap      Upper  height=1415 demand=0.3
  tap      Lower  height=1390 demand=0.3
  pipe Climb   Source Saddle length=500 diameter=35 roughness=0.012
  pipe Descent Saddle Upper  length=300 diameter=35 roughness=0.012
  pipe Street  Upper  Lower  length=220 diameter=25 roughness=0.012
  product PE40 diameter=35 roughness=0.009 price=2.90
  product PE50 diameter=44 roughness=0.009 price=4.20
  scenario night from=base
    scale demand=0
  """

pub const burst_saddle = "{saddle}\nscenario burst from=base\nclose Street"

// Both pipes have to be replaced, for 725.55.
pub const school_spur = """
  {hazen_williams}
  pressure minimum=7
  tank Spring level=130
  junction Fork height=100
  tap School height=115 demand=0.3
  pipe Main Spring Fork length=200.2 diameter=20 roughness=100
  pipe Spur Fork School length=145.3 diameter=20 roughness=100
  product PE32 diameter=28 roughness=140 price=2.10
  """

// Both pipes have to be replaced, and in Gold each costs more than half of what can be counted.
pub const vast_valley = """
  {hazen_williams}
  pressure minimum=7
  tank A level=100
  junction B height=0
  tap C height=90 demand=0.001
  pipe First A B length=1e7 diameter=25 roughness=140
  pipe Second B C length=1e7 diameter=25 roughness=140
  product Gold diameter=100 roughness=140 price=5e9
  """

pub const two_extensions = """
  {hazen_williams}
  pressure minimum=7
  tank Spring level=130
  tap Market height=108 demand=0.3
  pipe Main Spring Market length=400.5 diameter=25 roughness=140
  pipe Bypass Spring Market length=100 diameter=15 roughness=100
  product PE20 diameter=16 roughness=140 price=1.15
  product PE32 diameter=28 roughness=140 price=2.10
  product PE40 diameter=35 roughness=140 price=2.90
  scenario repair from=base
    close Bypass
    demand Market to=0.45
  scenario east from=base
    tap Orchard height=112 demand=0.2
    pipe New-Rd Market Orchard length=250 diameter=25 roughness=140
    replace New-Rd PE20
  scenario west from=base
    tap Farm height=95 demand=0.1
    pipe New-Rd Market Farm length=310.25 diameter=20 roughness=140
  """

pub const hillside = """
  {hazen_williams}
  pressure minimum=7
  tank Spring level=142
  tank Ridge  level=134
  junction Fork     height=112
  junction Bridge   height=96
  tap      Market   height=101 demand=0.45
  tap      Mill     height=94  demand=0.20
  tap      Clinic   height=108 demand=0.25
  tap      Chapel   height=109 demand=0.15
  tap      Terraces height=110 demand=0.15
  tap      School   height=112 demand=0.20
  pipe Main      Spring   Fork     length=620 diameter=50 roughness=140
  pipe High-St   Fork     Market   length=240 diameter=40 roughness=140
  pipe Mill-Lane Market   Mill     length=180 diameter=25 roughness=100
  pipe Riverside Mill     Bridge   length=150 diameter=25 roughness=140
  pipe Back-Lane Clinic   Bridge   length=210 diameter=25 roughness=140
  pipe Clinic-Rd Fork     Clinic   length=300 diameter=32 roughness=140
  pipe Chapel-Rd Clinic   Chapel   length=160 diameter=32 roughness=140
  pipe Ridge-Rd  Ridge    Market   length=540 diameter=25 roughness=100
  pipe Steps     Chapel   Terraces length=140 diameter=25 roughness=100
  pipe Spur      Terraces School   length=190 diameter=25 roughness=140
  product PE32 diameter=28 roughness=140 price=2.10
  product PE40 diameter=35 roughness=140 price=2.90
  product PE50 diameter=44 roughness=140 price=4.20
  product PE63 diameter=55 roughness=140 price=6.30
  scenario growth from=base
    scale demand=1.25
  scenario repair from=base
    close Mill-Lane
  scenario extension from=base
    tap  Orchard height=116 demand=0.10
    pipe Orchard-Rd Chapel Orchard length=260 diameter=25 roughness=140
  """

// With Back closed, Mill needs a wider Lane. With Back open, that drains School into Low.
pub const mill_lane = """
  {hazen_williams}
  pressure minimum=7
  tank Spring level=130
  tank Low level=100
  tap School height=118 demand=0.1
  tap Mill height=90 demand=0.4
  pipe Main Spring School length=300 diameter=32 roughness=140
  pipe Lane School Mill length=400 diameter=20 roughness=140
  pipe Back Low Mill length=100 diameter=40 roughness=140
  product PE40 diameter=35 roughness=140 price=2.90

  """

pub const repair = "scenario repair from=base\nclose Back\n"

// Farm is beyond School, so it's doubtful if School is dry. Burst isn't solved.
pub const mill_farm = """
  {mill_lane}
  tap Farm height=95 demand=0.02
  pipe Track School Farm length=150 diameter=25 roughness=140

  """

pub const mill_seasons = """
  {repair}
  scenario burst from=base
    close Track
  scenario drought from=base
    level Spring to=128
  scenario wet from=base
    level Low to=128

  """

// Random villages.

// It adds a scenario that isn't solved, and two in which a wider pipe is likely to do harm.
pub fn random_seasons(seed: u32) -> Text {
  """
    {random_file(seed, 6)}
    scenario burst from=base
      tap Stranded height=0 demand=0
    scenario drought from=base
      level Pond to={90 + seed % 25}
    scenario relaid from=base
      product Wide diameter=60 roughness=140 price=9
      replace P1 Wide
      replace P2 Wide
    """
}

// In a village like hillside, the search for one scenario often misses what the one for all finds.
pub fn random_hillside(edit rng: random.Rng) -> Text {
  hillside
    .replace("scale demand=1.25", "scale demand={1.15 + 0.2 * rng.float()}")
    .replace("School   height=112", "School height={110.0 + 4.0 * rng.float()}")
    .replace("length=260 diameter=25", "length=260 diameter={12 + rng.below(14)}")
}

// It adds three scenarios, each of which starts from any before it and replaces a pipe. That one
// may be closed, or its own.
pub fn random_heirs(seed: u32, edit rng: random.Rng) -> Text {
  var text = random_file(seed, 6)
  for i in 0..3 {
    names = Village.read(text).scenarios.keys()
    text += "\nscenario H{i} from={names[rng.below(names.size)]}"
    if rng.chance(0.5) { text += "\nclose L0" }
    text += "\npipe Own{i} N0 N1 length=900 diameter=12 roughness=100"
    text += "\nreplace {["P1", "P2", "L0", "Own{i}"][rng.below(4)]} S0"
  }

  text
}
