# Reviews

## 2027-01-08, at 5d415e1

### Bug: a thin sliver of a costume is measured as black, so the warnings are wrong

Ann stands behind two doors that are 3 cm apart:

    fabric white 85 85 85 85 85 85 85 85
    fabric red    5  5  5  5 10 80 80 80
    fabric black  1  1  1  1  1  1  1  1
    stage size 8 4 4  floor white  backdrop white
    lamp front at 0 2 -12  aim 0 1 2  beam 60  power 500  level 100
    actor Ann at  0 0 2  wears red  cut gown
    actor Bea at  2 0 2  wears red  cut gown
    actor Cal at -2 0 2  wears black
    box left  at -0.515 0 1.5  size 1 2 0.02  fabric white
    box right at  0.515 0 1.5  size 1 2 0.02  fabric white
    cue Peek  want red on Ann  within 0

**The right answer** is one warning, about Ann and Bea. Rule 6 in NOTES.md promises every pair that looks alike and no others. Costumes are compared "even if only a sliver shows", and what scenery hides isn't counted "unless that's all of it". The picture shows a bright red strip from Ann's neck to her hem, and the sheet itself has `Achieved  #d83a33` on her costume.

**The program** gives Ann a #000000 swatch on the card, says nothing about Bea, and prints:

    Warning   Ann (red) and Cal (black) look alike: ΔE94 6.3.

With the doors 4 cm apart (`0.52` for `0.515`) it's right: `Ann (red) and Bea (red) look alike: ΔE94 5.4.` It also goes wrong when only a collar shows. Two actors in red and blue, each in a box 1.45 m high, "look alike: ΔE94 0.0".

### For the owner to decide

These look deliberate, but could mislead. The names are from examples/dream.show, unless they're from the show above.

- **Should the sheet say when a range or a lock stops a scale?** With red at `range 20 100`, `cue Blackout scale 0` leaves red at 20. `scale 200` turns 100, 50, 45 into 100, 100, 90, which takes the backdrop from pink (#c98a8d) to nearly gray (#c6bcc1). Neither gets a note. This is the first open question in NOTES.md.
- **Should `scale` with no `from` get a note?** `cue B scale 50`, right after a bright cue, halves the lamps' own resting levels. Those are usually 0, so it's a blackout that says `Scale     50%`.
- **Should rule 5 make an exception for a spot on an outline?** With `seat at 0 1.2 -8 aim 0 1.5 2 angle 60`, `want gray spot 0.6 1.5 1.8` is the very top of Puck's head. The sheet has `Achieved  #120106`, but the pixel there is #9c249a, with nothing like the achieved color within two pixels, and there's no note. A spot is a point, and a pixel is an average.
- **Should an actor who's wholly hidden get warnings?** With the doors above shut, and no `want`, Ann is still said to look like Cal, though nobody can see her.

### What was tried, and held

- 3,200 generated cues on a wall, with wants, weights, `from`, `scale`, `within`, ranges and locks, at `full` from 1 to 65,535. Every level, miss and verdict agreed with a separate model that tries every allowed mix.
- `scale` 0, 100 and 150 on each of the example's first seven cues. Only that cue's entry and card changed, and those of a cue that builds on it. 100 added only its line to the sheet.
- 145 cues that want the colors of known levels, on 3 to 24 lamps, were all reached. Searching again near the answer to 120 lone wants did better twice, by at most ΔE 0.3, and both had said that they were cut short.
- The picture against the achieved color, at 34 spots from five seats. They differed only at the very top of a head or a ball, and in the slit between an actor's legs.
- Odd numbers and colors, phrases split over lines, cues named `scale` or `from`, repeated names, markup and Unicode in names, CR LF, a byte order mark, and a show pasted twice.
- A show read from a pipe or through a link, a sheet fed back in, a picture that would replace the show, and a full output device.
- 1,500 shows at the limits of size, position and power ran or were refused, with no panic, hang or NaN. 10,000 chained scales took under a second at width 16, and the example took 12 seconds at width 3840.

## 2027-01-08, at 8f0cbf5

This review looked where the one above didn't. The code is the same, so that bug is still open.

### Bug: `on floor` isn't the middle of the floor, so a color in reach is "out of reach"

One lamp makes a pool 2 m wide at center stage. The eye is 40 cm above the boards, as when one sits before a raised stage:

    fabric white 85 85 85 85 85 85 85 85
    stage size 8 4 4  floor white  backdrop white
    seat at 0 0.4 -10  aim 0 1.5 2  angle 50
    lamp top at 0 4 2  aim 0 0 2  beam 30
    cue Pool  want gray on floor

**The right answer** is `top 11` and `ΔE 0.6, reached`, which is what `spot 0 0 2` gives from the same seat. NOTES.md says that "`on` scenery means its middle". The floor that was typed is 8 m by 4 m, so its middle is 0 0 2, which is in view and right under the lamp.

**The program** leaves the stage dark, with no note:

    Levels    top 0
    Wanted    #808080 on floor
    Achieved  #000000
    Miss      ΔE 53.6, out of reach

It goes wrong in other ways too:

- With the eye at 0.6, it gives `top 25` and says "reached". That's over twice the light that the middle needs.
- With the eye at 0.2, it's black and out of reach even with `beam 360 soft 0`, which lights the whole floor.
- With no `seat` and `beam 6`, it's black and out of reach.
- Add `box runner at 0 0 0.7 size 6 0.005 0.6 fabric white`, and the show is refused with "that spot is hidden by runner". The runner ends a meter short of the middle, and `spot 0 0 2` is still on the floor.
- With no `seat`, add `box mat at 0 0 2 size 0.4 0.005 0.4 fabric white`. That does hide the middle, but the cue isn't refused.

### Bug: a costume in full view is measured as black if only a thin strip of it is lit

This is like the first review's bug, but nothing hides any of the costume, so README.md's caveat doesn't cover it. The seat is in a balcony, and looks over two doors that are ajar:

    fabric white 85 85 85 85 85 85 85 85
    fabric red    5  5  5  5 10 80 80 80
    fabric black  1  1  1  1  1  1  1  1
    stage size 8 4 4  floor white  backdrop white
    seat at 0 7 -10  aim 0 1 2
    lamp front at 0 2 -12  aim 0 1 2  beam 60  power 500  level 100
    actor Ann at 0 0 2  wears red  cut gown
    actor Cal at 2 0 2  wears black
    box left  at -0.51 0 -2.5  size 1 2 0.02  fabric white
    box right at  0.51 0 -2.5  size 1 2 0.02  fabric white
    cue Chink

**The right answer** is no warning, by rule 6. The picture shows a bright red strip from Ann's neck to her hem. Her costume averages #370806 in the program's own picture at width 3840, which is about 26 from Cal's.

**The program** gives her a #000000 swatch, and prints `Ann (red) and Cal (black) look alike: ΔE94 6.1.` With `0.512` for `0.51`, her swatch jumps to #51100d and the warning goes.

### For the owner to decide

These look deliberate, but could mislead.

- **Should commenting out a cue's first line change the cue before it?** Put `# ` before `cue "The spell"` in examples/dream.show. Its indented locks join "Moonlight", across a blank line, and that cue goes from blue (#7289d9) to red (#e41f00). Nothing is refused.
- **Should the part of a costume that's behind another actor count?** Take the fabrics, stage and lamp above, and the usual seat. Put Ann in red at 0.2 0 2.6, Bea in white at 0 0 2 and Dee in red at -2 0 2. Ann and Dee are plainly the same red in the picture, but there's no warning. A shadow that the seat can't see makes Ann's swatch #7c1d19, and Dee's is #c0322c.
- **Should a costume's swatch say when it's beyond a screen?** With `lamp front at 0 2 -2 aim 0 1 2 beam 90 power 400 level 100`, actors at ±0.5 0 2 in 85% white and 50% gray both get a #ffffff swatch. There's no warning, and nothing says why.
- **Should a wanted color that's beyond a screen be clipped with no note?** `want "lab(50 -100 0)"` becomes the much duller #009774, and can then be "reached". Only the Wanted line shows the change.

### What was tried, and held

- 300 generated stages in grays, with every kind of solid, both cuts, three lamps and seats around the house, against a separate ray tracer. Every pixel was within one step, and each SVG held the same pixels as its PPM.
- Of the 580 costumes in view there, 570 were within 4 steps in 255 of a finer average. The worst was 53 for 82, which led to the second bug. A lone actor lit from 20 directions, in either cut, was within about ΔE 2 of her average in the picture.
- 720 cues of up to twelve wants, on 4 to 96 lamps, with `full` up to 65,535, identical lamps and weights of 100. None failed, and the slowest took 4 seconds.
- A card at width 3840 and one with twelve wants, in Chromium. Cards stayed valid XML with noncharacters, joiners or `]]>` in a name.
- The example gave the same sheet and cards on a second run, on one core, and with its cues first and its spectra and scenery in 20 orders. Four runs at once into one folder left the right cards.
