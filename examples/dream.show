# A Midsummer Night's Dream, with the school's three lamps.

# Percent at       420 460 500 540 580 620 660 700 nm
filter red           2   1   1   1  10  82  90  90
filter green         1   4  34  80  36   3   1   4
filter blue         72  80  20   3   1   1   2  10

fabric muslin       82  84  85  85  85  85  85  85
fabric boards       20  23  27  33  41  48  52  55
fabric stone        55  57  58  58  58  57  56  55
fabric pine          6   8  22  38  22   9   8  20
fabric ivory        70  76  80  82  83  84  84  84
fabric crimson      10   6   4   4  16  72  80  82
fabric gold          5   8  26  58  74  76  78  78
fabric teal         26  44  52  40  14   7   7  12
fabric umber        10  12  14  17  22  29  33  36

stage size 8 4 4  floor boards  backdrop muslin

column pillar  at -3.2 0 3     size 0.45 2.6       fabric stone
ball   urn     at -3.2 2.6 3   size 0.55           fabric stone
cone   tree    at  3.1 0 3     size 1.2 2.7        fabric pine
box    bench   at  2.7 0 1     size 1.1 0.4 0.45   fabric stone

actor Hermia   at -1.9 0 1.7  wears crimson  cut gown  height 1.6
actor Titania  at -0.6 0 2    wears ivory    cut gown  height 1.75  skin umber
actor Puck     at  0.6 0 1.8  wears gold     height 1.5
actor Oberon   at  1.7 0 2    wears teal     height 1.85

lamp red    at -3.2 1.2 -4    aim 0 1.4 3  beam 70  soft 45  power 210  filter red
lamp green  at  0   0.9 -4.6  aim 0 1.4 3  beam 70  soft 45  power 200  filter green
lamp blue   at  3.2 1.2 -4    aim 0 1.4 3  beam 70  soft 45  power 210  filter blue  range 0 90

cue "Three shadows"
  want #b8b8b8  spot 0 3 4

cue "Moonlight"
  want #7088d8  on Titania

cue "The spell"
  lock red 70  lock green 0  lock blue 0

cue "Puck turns blue"
  want royalblue  on Puck

cue "Dawn"
  want #c88848  face Hermia
  lock blue 35

# This starts from Dawn's levels, and no lamp moves by more than 20. Her face matters most.
cue "The lovers wake"
  from "Dawn"  within 20
  want #d08c50  face Hermia  weight 3
  want #989898  spot 0 3 4

cue "Puck's farewell"
  from "Moonlight"
  lock red 40

# The look of an earlier cue at half, and then every lamp out.
cue "The lovers leave"
  from "The lovers wake"  scale 50

cue "Blackout"
  scale 0
