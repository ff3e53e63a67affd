# Reviews

## 2027-01-06, at e5acc50
**No bug was found.** Five gaps that the rules allow could hurt a user, and are listed below.

### What was tried
- `plan` and `suggest` on 1,500 small random villages, against a separate solver, with random
  scenarios, budgets and contingencies. Every cost, total, count and gain agreed, every plan was
  allowed, and none of the rivals that README.md lists was better.
- `plan` against every possible plan, on 876 villages of up to 7 pipes that had a short place. It
  found the best in 872. Three plans cost more than they had to, and one cure was missed (gap 4).
- `compare` and `loops` on 3,000 networks with four formulas, bores from 3 mm to 1 m and lengths from
  0.1 m to 10 km. Five were refused, and solve once their 3 mm pipes are 12 mm. In the rest, every
  loop and path added up.
- `plan` on 72 villages of 60 pipes, 5 products and 4 scenarios, and again with a tight budget where
  it bought anything. The slowest took 28 s. One village of 120 pipes took 6 s.
- The limits and odd spellings of `--contingency`, a budget at the total and a cent under it, the
  largest budget, and repeated options.
- Names in other scripts, other encodings, a link, a pipe, a full disk, and a file that's doubled or
  cut short. One that's cut inside its last number is still a valid file, and is read as it stands.

### For the owner to decide, worst first
1. **Should `plan` search harder? It misses the known cure on the sample village.** Clinic-Rd in PE50
   and Steps in PE40 cure every scenario of samples/hillside.txt for 1666.00, and plain `plan` finds
   that. But `plan samples/hillside.txt -s growth` gives:

   | `--budget` | Total | Still short |
   |-|-|-|
   | none, or 2151 | 2151.00 | none |
   | 1900 or 2150 | 1666.00 | none |
   | 1666, 1700 or 1800 | 1110.00 | School, by 4.19 m |

   So covering fewer scenarios costs 485.00 more, and an engineer with 1700 would conclude that she
   can't afford to cure the school. It isn't counted as a bug, since README.md says that a better
   plan may exist, and this one isn't among the rivals that it lists. But it's the case that `plan`
   was first asked for, and the report itself never says that a better plan may exist.

2. **Is one clear route still enough, however thin?** With Hazen-Williams and a minimum of 7:

       tank Spring level=130
       junction Ridge height=145
       tap Clinic height=100 demand=0.5
       pipe Up   Spring Ridge  length=200 diameter=50 roughness=140
       pipe Down Ridge  Clinic length=200 diameter=50 roughness=140
       pipe Thin Spring Clinic length=900 diameter=15 roughness=140

   Clinic is ok at 29.28 m, though no water can cross the ridge. With `close Up`, it's dry, at
   -568.01 m. The suction and the general warning are shown, and README.md gives this limit.

3. **Should `plan` mention help that cures no place?** With the same formula and minimum:

       tank Spring level=130
       tap School height=123.5 demand=0.5
       pipe Main Spring School length=500 diameter=20 roughness=140
       product PE63 diameter=55 roughness=140 price=6.30

   It says `No plan was found.`, as NOTES.md says it will. Yet Main in PE63, which `suggest` lists,
   takes the school from dry to 5.91 m.

4. **Should `No plan was found.` say that a cure may still exist?** It's printed here, with N1 dry,
   though PE44 in p0, p2, p3 and p5 makes every place ok for 4088.01.

       friction factor=10.29 flow=2 diameter=5.33 roughness=-2
       pressure minimum=7
       tank T1 level=142.7
       tank T2 level=122.5
       junction N0 height=124.8
       tap N1 height=118.8 demand=0.332
       tap N2 height=91.1 demand=0.488
       junction N3 height=99.1
       pipe p0 N0 T1 length=480.7 diameter=25 roughness=0.009
       pipe p1 N1 T2 length=319.6 diameter=20 roughness=0.012
       pipe p2 N2 N0 length=121.5 diameter=20 roughness=0.009
       pipe p3 N1 N3 length=200.4 diameter=20 roughness=0.009
       pipe p4 T2 N3 length=129.3 diameter=25 roughness=0.009
       pipe p5 N2 N3 length=403.3 diameter=32 roughness=0.009
       product PE44 diameter=44 roughness=0.009 price=3.39
       product PE35 diameter=35 roughness=0.009 price=2.5

5. **Does the budget have to cover the contingency?** This is still open in NOTES.md. Hillside with
   `--budget 1700 --contingency 10` gets a plan for 1603.80 that leaves School and Orchard short, each
   in one scenario. The report doesn't say that the pipes of a full cure would have fitted.

## 2027-01-06, a second review, at 9040ffa
**No bug was found.** It looked where the first didn't, and found four more things for the owner.

### What was tried
- 4,000 small random files of up to five scenarios, against a separate solver. Scenarios started from
  each other, used every kind of change, added tanks and products, and gave one name to different
  pipes or places. Some products were free, tied, or narrower than the pipe. Seven files were left
  unfinished, where that solver couldn't decide.
  - In about 14,000 runs of `solve`, every flow, direction, outflow, pressure and label agreed, and
    so did the taps named as cut off.
  - In 3,383 plans, the rows, their order, the total and `Still short` with its falls agreed. No plan
    of one pipe, no listed change of one or two, and no plan of the widest product was better.
    Covered scenarios that weren't solved were rightly named.
- `plan`'s time on 151 villages of 59 or 60 pipes, many of them badly undersized: chains, rings,
  ladders, grids, twin mains, and up to four tanks. See gap 9.
- A chain, a ring, a star and a ladder of 20,000 places, 20,000 parallel pipes, and 2,000 tanks. Each
  solved within a second. `plan` on hillside took 8 s with 365 more scenarios, and 1 s with 100 more
  products.
- Odd numbers (`1,200`, `500m`, `-0`, `nan`, `1e-320`), joiners and no-break spaces in names, scenarios
  named like options, heights below the datum, a village with no taps, and the limits of `--top`.
- Emptying the file during `plan`, or pausing it for 15 s, changed no answer. With the C process
  killed, or main.foreign missing, it says so and prints no report. It then exits with 101 or 2, and
  README.md lists neither case.

### For the owner to decide, worst first
The numbers go on from the first review. The files for 6 and 7 begin with:

    friction factor=10.67 flow=1.852 diameter=4.87 roughness=1.852
    pressure minimum=7

6. **Should `suggest` and `plan -s` warn of harm in the file's other scenarios?**

       tank Spring level=130
       tank Low level=100
       tap School height=118 demand=0.1
       tap Mill height=90 demand=0.4
       pipe Main Spring School length=300 diameter=32 roughness=140
       pipe Lane School Mill length=400 diameter=20 roughness=140
       pipe Back Low Mill length=100 diameter=40 roughness=140
       product PE40 diameter=35 roughness=140 price=2.90
       scenario repair from=base
         close Back

   With `-s repair`, both recommend Lane in PE40, with `none` still short and no harm counted. But
   once Back is open again, that pipe takes the school from ok at 8.59 m to dry at -5.28 m. NOTES.md
   says that only the chosen scenarios are judged, but the report of `suggest` doesn't. Plain `plan`
   rightly refuses the pipe.

7. **Should a tank that's fed by a pipe count as a source?** NOTES.md says that a tank never runs dry,
   and a break-pressure tank can only be written as a tank:

       tank Spring level=200
       tank Break level=140
       tap School height=110 demand=0.5
       pipe Feed Spring Break length=900 diameter=15 roughness=140
       pipe Main Break School length=300 diameter=32 roughness=140
       scenario repair from=base
         close Feed

   `compare` shows the school at 25.02 m in both scenarios, with no note, though in repair no water
   comes from the spring. Even in base, Break gets 0.144 L/s and gives 0.500, so it would empty. The
   only sign is in the flows that `solve` lists.

8. **Should the shopping list mention a scenario's own `replace`?** Add `scenario mended from=growth`
   and `replace Clinic-Rd PE50` to samples/hillside.txt. `plan -s mended` then cures every place for a
   `Total` of 406.00, and doesn't say that this relies on Clinic-Rd, at 1260.00. That's right if the
   pipe has been laid, but not if the scenario was only trying it out.

9. **Is `plan` fast enough? It can use all of its minute.** Its ticket gave a minute at most for 60
   pipes, 5 products and 4 scenarios. This Python writes two streets with cross lanes, and a tank at
   each end:

       print("friction factor=10.67 flow=1.852 diameter=4.87 roughness=1.852")
       print("pressure minimum=7\ntank A level=150\ntank B level=145")
       for i in range(40): print(f"tap n{i} height={140 - i % 3} demand=0.08")
       ends = ["A n0", "B n39"] + [f"n{i - 1} n{i}" for i in range(1, 40, 2)]
       for i, pair in enumerate(ends + [f"n{i - 2} n{i}" for i in range(2, 40)]):
           print(f"pipe p{i} {pair} length={40 + i * 37 % 160} diameter=25 roughness=100")
       for d, price in [(28, 2.1), (35, 2.9), (44, 4.2), (55, 6.3), (79, 11.5)]:
           print(f"product PE{d} diameter={d} roughness=140 price={price}")
       for i, k in enumerate([1.25, 1.5, 2]): print(f"scenario s{i} from=base\nscale demand={k}")

   Run alone, `plan --budget 35000` took 63, 51 and 53 s. README.md gives 41 s as the slowest seen.
   It isn't counted as a bug, since the overrun didn't repeat. Two similar villages took 66 and 73 s
   with three runs going at once, and 39 and 49 s alone.
