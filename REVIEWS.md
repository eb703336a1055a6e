# Reviews

## 2027-01-08, at 5d415e1

### Bug: a thin sliver of a costume is measured as black, so the warnings are wrong

Ann stands behind two doors that are 3 cm apart:

    fabric white 85 85 85 85 85 85 85 85
    fabric red    5  5  5  5 10 80 80 80
    fabric black  1  1  1  1  1  1  1  1
    stage size 8 4 4  floor white  backdrop white
    lamp front at 0 2 -12  aim 0 1 2  beam 60  power 500  level 100
    actor Ann at  0 0 2  wears red  cut gown
    actor Bea at  2 0 2  wears red  cut gown
    actor Cal at -2 0 2  wears black
    box left  at -0.515 0 1.5  size 1 2 0.02  fabric white
    box right at  0.515 0 1.5  size 1 2 0.02  fabric white
    cue Peek  want red on Ann  within 0

**The right answer** is one warning, about Ann and Bea. Rule 6 in NOTES.md promises every pair that looks alike and no others. Costumes are compared "even if only a sliver shows", and what scenery hides isn't counted "unless that's all of it". The picture shows a bright red strip from Ann's neck to her hem, and the sheet itself has `Achieved  #d83a33` on her costume.

**The program** gives Ann a #000000 swatch on the card, says nothing about Bea, and prints:

    Warning   Ann (red) and Cal (black) look alike: ΔE94 6.3.

With the doors 4 cm apart (`0.52` for `0.515`) it's right: `Ann (red) and Bea (red) look alike: ΔE94 5.4.` It also goes wrong when only a collar shows. Two actors in red and blue, each in a box 1.45 m high, "look alike: ΔE94 0.0".

### For the owner to decide

These look deliberate, but could mislead. The names are from examples/dream.show, unless they're from the show above.

- **Should the sheet say when a range or a lock stops a scale?** With red at `range 20 100`, `cue Blackout scale 0` leaves red at 20. `scale 200` turns 100, 50, 45 into 100, 100, 90, which takes the backdrop from pink (#c98a8d) to nearly gray (#c6bcc1). Neither gets a note. This is the first open question in NOTES.md.
- **Should `scale` with no `from` get a note?** `cue B scale 50`, right after a bright cue, halves the lamps' own resting levels. Those are usually 0, so it's a blackout that says `Scale     50%`.
- **Should rule 5 make an exception for a spot on an outline?** With `seat at 0 1.2 -8 aim 0 1.5 2 angle 60`, `want gray spot 0.6 1.5 1.8` is the very top of Puck's head. The sheet has `Achieved  #120106`, but the pixel there is #9c249a, with nothing like the achieved color within two pixels, and there's no note. A spot is a point, and a pixel is an average.
- **Should an actor who's wholly hidden get warnings?** With the doors above shut, and no `want`, Ann is still said to look like Cal, though nobody can see her.

### What was tried, and held

- 3,200 generated cues on a wall, with wants, weights, `from`, `scale`, `within`, ranges and locks, at `full` from 1 to 65,535. Every level, miss and verdict agreed with a separate model that tries every allowed mix.
- `scale` 0, 100 and 150 on each of the example's first seven cues. Only that cue's entry and card changed, and those of a cue that builds on it. 100 added only its line to the sheet.
- 145 cues that want the colors of known levels, on 3 to 24 lamps, were all reached. Searching again near the answer to 120 lone wants did better twice, by at most ΔE 0.3, and both had said that they were cut short.
- The picture against the achieved color, at 34 spots from five seats. They differed only at the very top of a head or a ball, and in the slit between an actor's legs.
- Odd numbers and colors, phrases split over lines, cues named `scale` or `from`, repeated names, markup and Unicode in names, CR LF, a byte order mark, and a show pasted twice.
- A show read from a pipe or through a link, a sheet fed back in, a picture that would replace the show, and a full output device.
- 1,500 shows at the limits of size, position and power ran or were refused, with no panic, hang or NaN. 10,000 chained scales took under a second at width 16, and the example took 12 seconds at width 3840.
