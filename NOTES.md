# Notes

## Rules that must always hold
1. Every level on my cue sheet is a whole number within its lamp's range.
2. A lamp that I locked keeps its level.
3. A filter never adds light to any band.
4. No other levels that the cue allows give a smaller total, or the cue says that the search was cut short. With one want, a doubt under ΔE 0.05 needs no note. With several, any doubt gets one.
5. Every want shows the color and the miss that the printed levels really give, and its verdict is true. The picture shows the same color at its spot, or the cue says that the spot is outside the picture.
6. I'm warned about every two costumes that look alike from the seat in a cue, and about no others.
7. A mistake in my show file is refused with its line number, and no picture is written.
8. An unlocked lamp never moves further than `within` from where it rests, and doesn't move if it lights none of the cue's spots.
9. `scale 100` gives the same levels as no scale.
10. A scale changes no other cue, except those that build on its cue.
11. `on floor` and `on backdrop` give the same levels and color from every seat that can see that middle.
12. Commenting out the first line of a cue, lamp or actor, in the form that README.md gives, never hands its other lines to another entry.

## Other rules that a user would notice
- A miss is a CIELAB distance (ΔE, 1976), which counts brightness as well as hue. The very closest levels win, however uneven, so three white lamps may get 2, 75 and 10.
- Light is proportional to its dimmer: half the level gives half the light, in the same color.
- Surfaces are matte, and only direct light counts. Nothing bounces, so a place that no lamp reaches is black, and shadows have sharp edges.
- Where two surfaces are flush, the smaller thing shows, as a door does in its wall. If they're the same size, the one that was entered first does.
- A lamp lights a spot however little it adds. It adds nothing at the very edge of its beam, or to a surface that it's level with, as a footlight at height 0 is with the floor.
- `on` an actor whose own head is in the way is refused, and so is a `face` that's behind the actor's own costume.
- A `spot` that's right on an edge is on whichever face is turned most upward, so the foot of the backdrop counts as floor. At a corner or a cone's tip it may be on any side that shows, and at a sharp tip it's on what's behind.
- With no `seat`, the stage is seen from far enough back to take in the whole backdrop.
- A cue can't lock a lamp outside its range, or at another level than the show locks it at. That's a mistake in the file.
- Each cue rounds its scaled levels for itself, so halving 45 and then doubling it gives 46.
- There's no note when a lock or a range stops a scale, or when a scale has no `from`.
- `within` counts from where a lamp really rests in this cue. With `range 20 100`, a level that's scaled to 5 rests at 20, and `within 10` allows 20 to 30.
- A lone want's note that the search was cut short comes before its note about the picture.
- A `want` with two spots is refused on the `want`'s line. A second `scale` is refused on its own line, and so is a bad number.
- A spot that's outside the picture keeps its number on the card, so the rings' numbers may skip it.
- Misses and warnings use the true color. A picture clips what's too bright or too pure for a screen, and such an achieved color is marked "beyond a screen". A costume's swatch is clipped with no remark, so two overlit costumes can have the same swatch and no warning.
- A spot is a point and a pixel is an average, so right on an outline or a shadow's edge their colors can differ, with no note.
- Actors who are in the same fabric, or out of view, are compared like any others, where they stand. So two in one fabric get no warning if one is lit much more brightly.
- An actor who's within about her own height of the seat is measured from that far back, though nothing behind the seat hides her.
- A show file that isn't UTF-8 is refused as a mistake, at the first line that isn't.
- Lines end with LF or CR LF. Any other kind of line break is refused, even in a comment.
- After something that's named `want`, a comment needs a space after its `#`, or it's refused.
- Warnings and missed colors don't change the exit code.
- A card makes room for long names with fewer tiles across, and then with smaller letters.
- A lamp's own picture shows it at full, whatever its range.
- Coordinates are within 1,000 m, sizes are from 1 mm to 1,000 m, and `full` is at most 65,535.
