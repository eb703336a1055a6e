# Percent at   420 460 500 540 580 620 660 700 nm
filter amber     5   8  22  55  82  88  90  90
filter steel    70  72  55  35  20  15  18  25
fabric muslin   82  84  85  85  85  85  85  85
fabric plum     30  22  10   7  12  35  50  55
fabric wine      5   4   5   6  12  36  50  55

stage size 8 4 4  floor muslin  backdrop muslin
actor Ann   at -0.5 0 2   wears plum  cut gown
actor Bea   at 0.5 0 2    wears wine  cut gown
lamp warm   at -3 3 -3    aim 0 1 2  beam 50  power 250  filter amber  range 10 100
lamp cool   at 3 3 -3     aim 0 1 2  beam 50  power 400  filter steel

cue "Late afternoon"
  want #e0b098  face Ann

cue "Sunset"
  want orangered  on backdrop
  lock cool 0
