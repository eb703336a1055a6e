# Three Lamps, One Stage

Plan a show's lighting at home. You describe the lamps, filters, fabrics and actors in a text file. The command renders each lamp by itself, band by band through the spectrum, and finds the dimmer levels that bring each cue's spot closest to the color you want. It draws every cue with its colored shadows, and warns when two costumes look alike.

    stet build
    tmp/main examples/dream.show out/dream

That writes `lamp-01.svg`, `cue-01.svg` and so on to the folder, to open in a browser. It also prints a cue sheet, with entries like this:

    Cue 4: Puck turns blue
      Levels    red 5, green 0, blue 90
      Wanted    #4169e1 on Puck's costume
      Achieved  #353455
      Miss      ΔE 54.2, out of reach
      Warning   Titania (ivory) and Oberon (teal) look alike: ΔE94 7.8.

ΔE is how different two colors look. Black and white are 100 apart, and a miss of up to 2.3 is too small to see, so it counts as reached.

`--format ppm` writes plain pictures with no captions. `--width` is in pixels, from 16 to 3840, and is usually 960. The exit code is 1 for a mistake in the show, 2 for a wrong command or an unreadable show, and 3 if the output couldn't be written.

## The show file

    # Percent at   420 460 500 540 580 620 660 700 nm
    filter amber     5   8  22  55  82  88  90  90
    filter steel    70  72  55  35  20  15  18  25
    fabric muslin   82  84  85  85  85  85  85  85
    fabric plum     30  22  10   7  12  35  50  55

    stage size 8 4 4  floor muslin  backdrop muslin
    actor Ann   at 0 0 2     wears plum  cut gown
    lamp warm   at -3 3 -3   aim 0 1 2  beam 50  power 250  filter amber  range 10 100
    lamp cool   at 3 3 -3    aim 0 1 2  beam 50  power 400  filter steel

    cue "Late afternoon"
      want #e0b098  face Ann
      lock cool 60

An entry starts at the left margin, and indented lines continue it. Entries may come in any order, and cues are numbered as they come. `#` starts a comment. Put quotes around a name that has spaces.

A point is X Y Z in meters, from the middle of the stage's front edge: X to the audience's right, Y up, and Z toward the backdrop. A spectrum is eight whole percentages, for bands 40 nm wide. A show needs a stage and a lamp. What's in brackets may be left out.

| Entry | Meaning |
|-|-|
| `filter NAME SPECTRUM` | How much it lets through. |
| `fabric NAME SPECTRUM` | How much it reflects. Paint and skin are fabrics too. |
| `bulb NAME SPECTRUM` | How much it gives. A lamp that names no bulb gives an even white. |
| `stage size W H D floor FABRIC backdrop FABRIC` | Makes the scenery named `floor` and `backdrop`. |
| `box NAME at POINT size W H D fabric FABRIC` | Scenery that stands on the point. A `column` or a `cone` has `size W H`, and a `ball` has `size W`. |
| `actor NAME at POINT wears FABRIC [cut suit] [height 1.7] [skin FABRIC]` | The other cut is `gown`. |
| `lamp NAME at POINT aim POINT beam DEGREES` | The beam's whole width. |
| … `[soft 30] [power 100] [bulb BULB] [filter FILTER]` | `soft` is the percentage of the beam that fades. Power 100 makes a white cloth fully white from 6 m. Repeat `filter` to stack them. |
| … `[range LOW HIGH] [level N] [lock N]` | The range is usually 0 to full. The lamp rests at `level`, or else at LOW. `lock` holds it for the whole show. |
| `cue NAME [want COLOR SPOT] [lock LAMP N]` | COLOR is as in CSS: `#ffd700` or `gold`. SPOT is `on NAME`, `face ACTOR` or `spot POINT`. Each `lock` holds a lamp for this cue. With no `want`, the other lamps rest. |
| `full 100` | The level at which a lamp is fully on. Use 255 for DMX values. |
| `alike 10` | Costumes look alike below this ΔE94. |
| `seat at POINT aim POINT [angle 34]` | Where the stage is seen from, and the view's width in degrees. It's usually the middle of the house. |

## What's proved

- A filter, or a stack of them, never adds light to any band, and a lamp's beam has no more in any band than its bulb gives.
- Every level planned for a cue is a whole number in its lamp's range. A lamp that's locked, for the show or for the cue, keeps its level. Planning refuses a cue only if its locks can't all hold.
- A cue that wants a color always gets an achieved color and a miss, and both are worked out from the very levels that were planned. The light and color formulas behind them are only tested.
- Given the costumes' colors, the pairs found alike are exactly those nearer than the show's threshold. Measuring those colors is only tested.

## What's only tested

- That no other levels come closer, against trying every mix of three or four lamps. With more than about six lamps on one spot, the search may be cut short. The cue then says so, and how much closer any levels could be.
- Shadows and beams, the color formulas (against published values), and that a picture shows the achieved color at the spot.
- Reading the show file, including damaged ones, and writing the sheet and the pictures.

On four cores the example takes half a second. A show of 24 lamps, 30 actors and 20 cues takes 8 seconds and 170 MB.
