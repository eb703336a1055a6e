# Notes

## Open questions about the spec
- **What is "closest"?** We take the smallest CIELAB distance (ΔE, 1976), which counts brightness as well as hue.
- **When do two costumes "look alike"?** We take their average colors where they stand, and warn below ΔE94 10, which allows for vivid colors being harder to tell apart. A show can change that number. We count only what scenery leaves in sight from the seat, so an actor who's nearly hidden is judged by a sliver. And two costumes in one fabric get no warning if one is lit much more brightly.
- **How does light follow a dimmer?** We take it as proportional: half the level gives half the light, in the same color. A real tungsten lamp also reddens as it dims.
- **May a cue's spot be outside the picture?** We allow it, so that a close `seat` doesn't spoil the other cues. The spot is solved for as usual, and the cue says that it's out of view. We could refuse it instead. The usual seat also leaves out the floor's front corners, and moving it back to take them in would shift the levels of existing shows a little.
- **Should a run remove old pictures?** It replaces those with the same names and removes nothing, so after a cue is deleted, the last picture stays in the folder and looks current. Removing it could lose a file that someone wanted.
- **Which levels are best when many are about as close?** We take the very closest, so three white lamps may get 2, 75 and 10, though even levels would look the same at the spot and light the stage more evenly.

## Rules that must always hold
1. Every level on my cue sheet is a whole number within its lamp's range.
2. A lamp that I locked keeps its level.
3. A filter never adds light to any band.
4. No other levels that I allowed would bring the spot closer to the color I want. If the search couldn't make sure of that, the cue says so.
5. A cue tells me the color that its levels really give, and how far that misses. Its picture shows the same color at the spot, or the cue says that the spot is outside the picture.
6. I'm warned about every two costumes that look alike in a cue, and about no others.
7. A mistake in my show file is refused with its line number, and no picture is written.

## Other rules that a user would notice
- Surfaces are matte, and only direct light counts. Nothing bounces, so a place that no lamp reaches is black, and shadows have sharp edges.
- Where two surfaces are flush, the smaller thing shows, as a door does in its wall. If they're the same size, the one that was entered first does.
- A lamp that adds nothing to a cue's spot stays at its resting level, as a footlight at height 0 does for a spot on the floor. The very edge of a beam is outside it. Any other unlocked lamp may be moved, however little it adds.
- `on` an actor means the chest, and `on` scenery means its middle. If something else hides that from the seat, the cue is refused. So is `on` an actor whose own head is in the way, and a `face` that's behind the actor's own costume.
- `spot POINT` means the first surface that the seat sees in that direction. The cue says what that is. A spot right on an edge is on whichever face is turned most upward, so the foot of the backdrop counts as floor. At a corner or a cone's tip it may be on any side that shows, and at a sharp tip it's on what's behind.
- With no `seat`, the stage is seen from far enough back to take in the whole backdrop.
- A cue can't lock a lamp outside its range, or at another level than the show locks it at. That's a mistake in the file.
- A miss over 2.3 is "out of reach" if the search made sure that no levels reach the color, and otherwise "not reached". A doubt of less than ΔE 0.05 gets no note.
- Misses and warnings use the true color. A picture clips what's too bright or too pure for a screen, and such an achieved color is marked "beyond a screen".
- Actors in the same fabric are compared like any others, and so are actors hidden or out of view. No actor is left out: one who's within about her own height of the seat is measured from that far back.
- The part of a costume that scenery hides from the seat isn't counted in its color, unless that's all of it. The part behind another actor is counted.
- If three or more costumes all look alike, as in a blackout, there's one warning in place of one for each pair.
- A show file that isn't UTF-8 is refused as a mistake, at the first line that isn't.
- Lines end with LF or CR LF. Any other kind of line break is refused, even in a comment.
- After something that's named `want`, a comment needs a space after its `#`, or it's refused.
- Warnings and missed colors don't change the exit code.
- A card makes room for long names with fewer tiles across, and then with smaller letters.
- A lamp's own picture shows it at full, whatever its range.
- Coordinates are within 1,000 m, sizes are from 1 mm to 1,000 m, and `full` is at most 65,535.
