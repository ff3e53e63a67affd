# Hillside at the morning peak. A spring tank and a small ridge tank feed a ring around the market,
# and a thin spur climbs to the school.

# Hazen-Williams, where roughness is the C value: 140 for plastic, and 100 for old steel.
friction factor=10.67 flow=1.852 diameter=4.87 roughness=1.852
pressure minimum=7

tank Spring level=142
tank Ridge  level=134

junction Fork     height=112
junction Bridge   height=96
tap      Market   height=101 demand=0.45
tap      Mill     height=94  demand=0.20
tap      Clinic   height=108 demand=0.25
tap      Chapel   height=109 demand=0.15
tap      Terraces height=110 demand=0.15
tap      School   height=112 demand=0.20

pipe Main      Spring   Fork     length=620 diameter=50 roughness=140
pipe High-St   Fork     Market   length=240 diameter=40 roughness=140
pipe Mill-Lane Market   Mill     length=180 diameter=25 roughness=100
pipe Riverside Mill     Bridge   length=150 diameter=25 roughness=140
pipe Back-Lane Clinic   Bridge   length=210 diameter=25 roughness=140
pipe Clinic-Rd Fork     Clinic   length=300 diameter=32 roughness=140
pipe Chapel-Rd Clinic   Chapel   length=160 diameter=32 roughness=140
pipe Ridge-Rd  Ridge    Market   length=540 diameter=25 roughness=100
pipe Steps     Chapel   Terraces length=140 diameter=25 roughness=100
pipe Spur      Terraces School   length=190 diameter=25 roughness=140

# The price list, laid and backfilled, for a metre.
product PE32 diameter=28 roughness=140 price=2.10
product PE40 diameter=35 roughness=140 price=2.90
product PE50 diameter=44 roughness=140 price=4.20
product PE63 diameter=55 roughness=140 price=6.30

scenario growth from=base
  scale demand=1.25

scenario repair from=base
  close Mill-Lane

scenario extension from=base
  tap  Orchard height=116 demand=0.10
  pipe Orchard-Rd Chapel Orchard length=260 diameter=25 roughness=140
