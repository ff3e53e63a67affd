friction factor=10.67 flow=1.852 diameter=4.87 roughness=1.852   # Hazen-Williams
pressure minimum=7                      # a tap with less is weak

tank Spring level=130                   # the level of its water
junction Fork height=112
tap Market height=104 demand=0.25
tap School height=115 demand=0.3
pipe Main Spring Fork length=600 diameter=40 roughness=140
pipe Lane Fork Market length=200 diameter=25 roughness=140
pipe Spur Fork School length=400 diameter=25 roughness=140

product PE40 diameter=35 roughness=140 price=2.90    # the price of a metre
product PE63 diameter=55 roughness=140 price=6.30

scenario growth from=base               # the lines above are the scenario "base"
  scale demand=1.5
