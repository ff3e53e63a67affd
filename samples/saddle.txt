# One old main crosses a saddle on its way to two taps. It loses so much head on the climb that the
# top is under suction, though the taps look fine on paper.

# Manning's formula, where roughness is n.
friction factor=10.29 flow=2 diameter=5.33 roughness=-2
pressure minimum=5

tank     Source level=1460
junction Saddle height=1448
tap      Upper  height=1415 demand=0.3
tap      Lower  height=1390 demand=0.3

pipe Climb   Source Saddle length=500 diameter=35 roughness=0.012
pipe Descent Saddle Upper  length=300 diameter=35 roughness=0.012
pipe Street  Upper  Lower  length=220 diameter=25 roughness=0.012

product PE40 diameter=35 roughness=0.009 price=2.90
product PE50 diameter=44 roughness=0.009 price=4.20

scenario night from=base
  scale demand=0
