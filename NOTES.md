# Notes

## Open questions about the spec
- **What is "closest"?** We take the smallest CIELAB distance (ΔE, 1976), which counts brightness as well as hue.
- **When do two costumes "look alike"?** We take their average colors where they stand, and warn below ΔE94 10, which allows for vivid colors being harder to tell apart. A show can change that number.
- **How does light follow a dimmer?** We take it as proportional: half the level gives half the light, in the same color. A real tungsten lamp also reddens as it dims.

## Rules that must always hold
1. Every level on my cue sheet is a whole number within its lamp's range.
2. A lamp that I locked keeps its level.
3. A filter never adds light to any band.
4. No other levels that I allowed would bring the spot closer to the color I want. If the search couldn't make sure of that, the cue says so.
5. A cue tells me the color that its levels really give, and how far that misses. Its picture shows the same color at the spot.
6. I'm warned about every two costumes that look alike in a cue, and about no others.
7. A mistake in my show file is refused with its line number, and no picture is written.
