# Reviews

## 2027-01-06, at e5acc50
**No bug was found.** Five gaps that the rules allow could hurt a user, and are listed below.

### What was tried
- `plan` and `suggest` on 1,500 small random villages, against a separate solver, with random
  scenarios, budgets and contingencies. Every cost, total, count and gain agreed, every plan was
  allowed, and none of the rivals that README.md lists was better.
- `plan` against every possible plan, on 876 villages of up to 7 pipes that had a short place. It
  found the best in 872. Three plans cost more than they had to, and one cure was missed (gap 4).
- `compare` and `loops` on 3,000 networks with four formulas, bores from 3 mm to 1 m and lengths from
  0.1 m to 10 km. Five were refused, and solve once their 3 mm pipes are 12 mm. In the rest, every
  loop and path added up.
- `plan` on 72 villages of 60 pipes, 5 products and 4 scenarios, and again with a tight budget where
  it bought anything. The slowest took 28 s. One village of 120 pipes took 6 s.
- The limits and odd spellings of `--contingency`, a budget at the total and a cent under it, the
  largest budget, and repeated options.
- Names in other scripts, other encodings, a link, a pipe, a full disk, and a file that's doubled or
  cut short. One that's cut inside its last number is still a valid file, and is read as it stands.

### For the owner to decide, worst first
1. **Should `plan` search harder? It misses the known cure on the sample village.** Clinic-Rd in PE50
   and Steps in PE40 cure every scenario of samples/hillside.txt for 1666.00, and plain `plan` finds
   that. But `plan samples/hillside.txt -s growth` gives:

   | `--budget` | Total | Still short |
   |-|-|-|
   | none, or 2151 | 2151.00 | none |
   | 1900 or 2150 | 1666.00 | none |
   | 1666, 1700 or 1800 | 1110.00 | School, by 4.19 m |

   So covering fewer scenarios costs 485.00 more, and an engineer with 1700 would conclude that she
   can't afford to cure the school. It isn't counted as a bug, since README.md says that a better
   plan may exist, and this one isn't among the rivals that it lists. But it's the case that `plan`
   was first asked for, and the report itself never says that a better plan may exist.

2. **Is one clear route still enough, however thin?** With Hazen-Williams and a minimum of 7:

       tank Spring level=130
       junction Ridge height=145
       tap Clinic height=100 demand=0.5
       pipe Up   Spring Ridge  length=200 diameter=50 roughness=140
       pipe Down Ridge  Clinic length=200 diameter=50 roughness=140
       pipe Thin Spring Clinic length=900 diameter=15 roughness=140

   Clinic is ok at 29.28 m, though no water can cross the ridge. With `close Up`, it's dry, at
   -568.01 m. The suction and the general warning are shown, and README.md gives this limit.

3. **Should `plan` mention help that cures no place?** With the same formula and minimum:

       tank Spring level=130
       tap School height=123.5 demand=0.5
       pipe Main Spring School length=500 diameter=20 roughness=140
       product PE63 diameter=55 roughness=140 price=6.30

   It says `No plan was found.`, as NOTES.md says it will. Yet Main in PE63, which `suggest` lists,
   takes the school from dry to 5.91 m.

4. **Should `No plan was found.` say that a cure may still exist?** It's printed here, with N1 dry,
   though PE44 in p0, p2, p3 and p5 makes every place ok for 4088.01.

       friction factor=10.29 flow=2 diameter=5.33 roughness=-2
       pressure minimum=7
       tank T1 level=142.7
       tank T2 level=122.5
       junction N0 height=124.8
       tap N1 height=118.8 demand=0.332
       tap N2 height=91.1 demand=0.488
       junction N3 height=99.1
       pipe p0 N0 T1 length=480.7 diameter=25 roughness=0.009
       pipe p1 N1 T2 length=319.6 diameter=20 roughness=0.012
       pipe p2 N2 N0 length=121.5 diameter=20 roughness=0.009
       pipe p3 N1 N3 length=200.4 diameter=20 roughness=0.009
       pipe p4 T2 N3 length=129.3 diameter=25 roughness=0.009
       pipe p5 N2 N3 length=403.3 diameter=32 roughness=0.009
       product PE44 diameter=44 roughness=0.009 price=3.39
       product PE35 diameter=35 roughness=0.009 price=2.5

5. **Does the budget have to cover the contingency?** This is still open in NOTES.md. Hillside with
   `--budget 1700 --contingency 10` gets a plan for 1603.80 that leaves School and Orchard short, each
   in one scenario. The report doesn't say that the pipes of a full cure would have fitted.
