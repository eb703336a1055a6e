# Three Lamps, One Stage

This command lets you plan a show's lighting at home, before your evening in the theater. You describe the lamps, filters, fabrics and actors in a text file, and say which colors you want in each cue. It finds the dimmer levels that come closest, draws every cue with its colored shadows, and warns you when two costumes look alike. It renders each lamp by itself, band by band through the spectrum, so it can tell when fabrics that differ in daylight will match under a filter.

## A first show

This is examples/first.show. It has two actors, two lamps and two cues.

    # Percent at   420 460 500 540 580 620 660 700 nm
    filter amber     5   8  22  55  82  88  90  90
    filter steel    70  72  55  35  20  15  18  25
    fabric muslin   82  84  85  85  85  85  85  85
    fabric plum     30  22  10   7  12  35  50  55
    fabric wine      5   4   5   6  12  36  50  55

    stage size 8 4 4  floor muslin  backdrop muslin
    actor Ann   at -0.5 0 2   wears plum  cut gown
    actor Bea   at 0.5 0 2    wears wine  cut gown
    lamp warm   at -3 3 -3    aim 0 1 2  beam 50  power 250  filter amber  range 10 100
    lamp cool   at 3 3 -3     aim 0 1 2  beam 50  power 400  filter steel

    cue "Late afternoon"
      want #e0b098  face Ann

    cue "Sunset"
      want orangered  on backdrop
      lock cool 0

From the project's folder, build the command, and give it the show and a folder for the pictures:

    stet build
    tmp/main examples/first.show out/first

It prints this cue sheet:

    Cue 1: Late afternoon
      Levels    warm 48, cool 66
      Wanted    #e0b098 on Ann's face
      Achieved  #deb197
      Miss      ΔE 1.7, reached

    Cue 2: Sunset
      Levels    warm 47, cool 0 (locked)
      Wanted    #ff4500 on backdrop
      Achieved  #cc9814
      Miss      ΔE 59.4, out of reach
      Warning   Ann (plum) and Bea (wine) look alike: ΔE94 5.6.

The first cue gets the color that it wants on Ann's face. The second can't make the backdrop that red, and its amber light makes the two gowns look alike.

ΔE is how different two colors look. Black and white are 100 apart, and a miss of up to 2.3 is too small to see, so it counts as reached. ΔE94 is a similar measure, which is used for costumes. A wanted color that's beyond a screen is clipped to the one on its Wanted line, and the miss is measured from that.

The command also writes four pictures to out/first, which you can open in a browser. `lamp-01.svg` and `lamp-02.svg` show each lamp alone at full. `cue-01.svg` and `cue-02.svg` show the stage at each cue's levels. These pictures are called cards, because each has a caption below it with its levels, colors and warnings.

For a larger show, with scenery and nine cues, try examples/dream.show.

## Options and exit codes

`--format ppm` writes plain pictures with no captions. `--width` is in pixels, from 16 to 3840, and is usually 960. The exit code is 1 for a mistake in the show, 2 for a wrong command or an unreadable show, and 3 if the output couldn't be written.

## The show file

An entry starts at the left margin, and indented lines continue it. Entries may come in any order, and cues are numbered as they come. A `#` at the start of a word begins a comment, except in `want #e0b098`. Put quotes around a name that has spaces.

A comment at the left margin whose first word, after its `#` and any spaces, is exactly `cue`, `lamp` or `actor` ends the entry above it. Until the next entry, an indented line that's more than a comment is refused. So to leave out a cue, comment out all its lines. Other comments, and blank lines, don't end an entry.

A point is X Y Z in meters, from the middle of the stage's front edge: X to the audience's right, Y up, and Z toward the backdrop. A spectrum is eight whole percentages, for bands 40 nm wide. A show needs a stage and a lamp. What's in brackets may be left out.

| Entry | Meaning |
|-|-|
| `filter NAME SPECTRUM` | How much it lets through. |
| `fabric NAME SPECTRUM` | How much it reflects. Paint and skin are fabrics too. |
| `bulb NAME SPECTRUM` | How much it gives. A lamp that names no bulb gives an even white. |
| `stage size W H D floor FABRIC backdrop FABRIC` | Makes the scenery named `floor` and `backdrop`. |
| `box NAME at POINT size W H D fabric FABRIC` | Scenery that stands on the point. A `column` or a `cone` has `size W H`, and a `ball` has `size W`. |
| `actor NAME at POINT wears FABRIC [cut suit] [height 1.7] [skin FABRIC]` | The other cut is `gown`. |
| `lamp NAME at POINT aim POINT beam DEGREES` | The beam's whole width. |
| … `[soft 30] [power 100] [bulb BULB] [filter FILTER]` | `soft` is the percentage of the beam that fades. Power 100 makes a white cloth fully white from 6 m. Repeat `filter` to stack them. |
| … `[range LOW HIGH] [level N] [lock N]` | The range is usually 0 to full. The lamp rests at `level`, or else at LOW. `lock` holds it for the whole show. |
| `cue NAME [want COLOR SPOT [weight 1]] [lock LAMP N]` | COLOR is as in CSS: `#ffd700` or `gold`. SPOT is `on NAME`, `face ACTOR` or `spot POINT`. Repeat `want` for more spots. A weight is a whole number from 1 to 100. Each `lock` holds a lamp for this cue. With no `want`, the other lamps rest. |
| … `[from CUE] [within N]` | Each lamp rests where that earlier cue left it, and an unlocked one stays within N of its rest. N is a whole number from 0 to full. |
| … `[scale N]` | Each unlocked lamp rests at N percent of where it otherwise would, as far as its range allows. N is a whole number from 0 to 200. |
| `full 100` | The level at which a lamp is fully on. Use 255 for DMX values. |
| `alike 10` | Costumes look alike below this ΔE94. |
| `seat at POINT aim POINT [angle 34]` | Where the stage is seen from, and the view's width in degrees. It's usually the middle of the house. |

## Where a want is judged

A want is judged at one point, which is called its spot:

| Spot | Where it's judged |
|-|-|
| `on floor` | The middle of the floor's top. |
| `on backdrop` | The middle of the backdrop's front. |
| `on` other scenery | Where a line from the seat to its center, halfway up, first meets its surface. So it moves with the seat. |
| `on` an actor, or `face` | The same, for the center of her chest or of her head. |
| `spot POINT` | The first surface that the seat sees in that direction. |

If the seat can't see that point, the cue is refused. That includes a seat that's level with the floor or the backdrop, or under or behind it.

## Several wants, and building on a cue

The sixth cue of examples/dream.show lights a face and the backdrop at once, and stays near the cue before it:

    cue "The lovers wake"
      from "Dawn"  within 20
      want #d08c50  face Hermia  weight 3
      want #989898  spot 0 3 4

Its entry on the sheet is:

    Cue 6: The lovers wake
      Levels    red 71, green 77, blue 51
      From      Cue 5: Dawn
      Wanted    #d08c50 on Hermia's face
      Achieved  #d08c50
      Miss      ΔE 0.2, reached
      Wanted    #989898 on backdrop
      Achieved  #aaa695
      Miss      ΔE 10.6, traded off
      Total     ΔE 11.1

With several wants, a spot or a weight belongs to the nearest `want` before it. With one, they may come in any order, the weight changes nothing and there's no Total. The levels are those with the smallest total, which is the sum of each miss times its weight. A lamp that lights none of the spots rests. On the card, each spot in view is ringed and numbered to match its swatches.

A miss over 2.3 is one of these:

| Verdict | Meaning |
|-|-|
| traded off | Levels that this cue allows would reach the color, if its other wants were ignored. More weight may help. |
| out of reach | No levels that this cue allows reach it. |
| not reached | The search found no such levels, but couldn't rule them out. |

If the search was cut short, a note after the Total says so. Even then, no change to a single lamp lowers the total by 0.05.

`from` means the nearest earlier cue with that name. Only the levels on its sheet carry over, and not its locks, wants, `scale` or `within`. `within` works with or without `from`, and a `lock` may move a lamp further.

## The same look, dimmer or brighter

The same show ends with its sixth cue at half, and a blackout:

    cue "The lovers leave"
      from "The lovers wake"  scale 50

    cue "Blackout"
      scale 0

The first of those is on the sheet as:

    Cue 8: The lovers leave
      Levels    red 36, green 39, blue 26
      From      Cue 6: The lovers wake
      Scale     50%

Levels are rounded to the nearest whole number, with a half rounded up. `scale` may go anywhere in a cue, with or without `from`. Wants are solved as usual, and `within` counts from the scaled level.

A locked lamp keeps its level, and any other stops at the end of its range. So `scale 0` leaves a lamp on if it's locked on, or if its range starts above 0.

## A costume's color

A costume's color is the average of the part that the seat can see. What scenery or another actor hides doesn't count, but if none of the costume shows, all of it does.

That color is within ΔE94 3 of the true average, and usually within 1. This holds even if only a strip shows or is lit, down to 1 cm wide, upright or level, on an actor of usual height. The limit is in proportion to her height. A thinner strip may be measured less well, or missed. The error can also be larger under a lamp that gives over 50 times the light that makes a white cloth fully white. The pictures' width makes no difference.

## When the search is cut short

There are usually too many mixes of levels to try them all. So the search works out a *lower bound* for a group of mixes, which is the least that any of them could total, and skips the group if that's no better than a mix that it has already found.

Even so, with more than about six lamps on one spot, or four of the same color, the search may be cut short, and with 24 it often is. With four wants that share twelve lamps, it nearly always is. The cue then says so, and how much closer any levels could be.

## How long it takes

These times are on four cores.

- examples/dream.show takes half a second.
- A show of 24 lamps, 30 actors and 20 cues takes 8 seconds and 170 MB. Twice the width takes three or four times as much of each.
- A costume that's just a sliver, or under a glaring lamp, adds a few tenths of a second.
- Sixty chained cues of four wants each, on twelve lamps, take up to about 30 seconds.

## What's proved

The compiler proves these rules for every show, in any run that doesn't crash. They rely on some jobs that are only tested, and the next section lists those.

**Filters**
- A filter, or a stack of them, never adds light to any band.
- A lamp's beam has no more in any band than its bulb gives, or than any one of its filters lets through.

**Ranges and locks**
- Each lamp has the range, level and lock that you typed, and each cue has its locks.
- Every level on the sheet is a whole number in its lamp's range.
- A lamp that's locked, for the show or for the cue, keeps its level. Only those lamps are marked as locked.
- In a cue that wants no color, the unlocked lamps rest.
- Once a cue has been read, it's refused only if its locks can't all hold.

**`from`, `within` and `scale`**
- `from` takes its levels from the nearest earlier cue with the name that you typed.
- An unlocked lamp is never further from its rest than your `within`. It doesn't move at all if it adds no light to any of the cue's spots.
- A cue has the scale that you typed, and none if you typed none.
- Each unlocked lamp rests at that percentage of where it otherwise would, with a half rounded up, as far as its range allows.
- `scale 100` gives the same levels as no scale.
- A scale can change another cue's levels only through `from`.

**The achieved colors**
- A cue wants the colors that you typed, in that order.
- Each achieved color and miss, and the total, are worked out from the levels on the sheet.
- "Reached" is said of every miss up to 2.3, and of no other.
- "Traded off" is said only if some levels that the cue allows would reach the color.

**The closest levels, so long as the search's lower bounds are right**
- No levels that the cue allows give a smaller total, or else the sheet says that the search was cut short. With one want, a gain under ΔE 0.05 needs no note.
- With several wants, changing one lamp can't gain more than 0.01, even if there's a note.
- "Out of reach" is said only if no levels that the cue allows would reach the color.

**Warnings**
- Every actor's costume is compared, at the cue's own levels.
- A cue warns about each pair whose measured colors are nearer than `alike`, and about no others. If there are three or more costumes and all are alike, it has just one warning.

**The sheet and the pictures**
- Each cue's levels, scale, achieved colors, misses, total and warnings are on the sheet, and are handed to the code that draws its card. Each level goes with its own lamp's name.
- A run that succeeds makes a picture for every cue and every lamp. The renderer is given the levels on the cue's sheet, or the one lamp at full.
- If the show is refused for a mistake, no file is written and no sheet is printed.

## What's only tested

These jobs aren't proved, so a fault in one of them could give a wrong answer despite the rules above.

- **Reading the rest of the file** is only tested. That means splitting it into entries and words, and reading the spectra, scenery, actors, seat, `full` and `alike`, and each lamp's position, beam, bulb and filters. It also means the usual values, the order and number of the cues, which spot and weight go with which want, and that a cue has no lock, `from` or `within` that you didn't type.
- **Finding mistakes** is only tested. So are their line numbers, and that good shows are accepted.
- **Light and color** are only tested. That means finding a spot, which lamps reach it, measuring a costume's color, and the formulas for light, color and ΔE.
- **The search's lower bounds** are only tested. If a bound were too high, or a bound or a miss weren't a number, the search could overlook better levels with no note, or wrongly say "out of reach".
- **The pictures** are only tested. That means rendering and saving them, putting each on the right card, and drawing the cards.
- **The rest of the sheet** is only tested. That means the cues' titles, the cue that a From line names, the Wanted lines, the number in the note that a search was cut short, and the remarks "beyond a screen" and "outside the picture". It also means the order of the lines after Levels, and that there are no extra lines.
- **That a scale leaves other cues alone** is only tested for the parts of their entries and cards other than the levels.

### What the tests try

- They compare the whole command with a plain model, on generated shows in which up to four lamps light a wall. The cues have up to four wants, with weights, `from`, `scale` and `within`. No allowed mix has a smaller total, the sheet has just the model's lines, each card says what the sheet does, and each pixel is within one step of the model's.
- They check the search's lower bounds by trying every mix, with up to five lamps.
- They compare a costume's color with its average in a close-up, with and without scenery in the way, and with the formula for a column. They also compare it with a fine average of what the seat sees, on generated stages with another actor in front, a strip of 1 or 2 cm in sight or lit, or a narrow beam.
- They check shadows, beams and the slant of surfaces, and compare the color formulas with published values.
- They check that `on floor` and `on backdrop` are judged at their middles, with the same light from every seat, and are refused if the seat can't see them.
- They check that commenting out the first line of a cue, lamp or actor hands no line to another entry.
- They try spots on edges and corners, flush surfaces, and lamps that only just reach a spot or miss it.
- They check that a card's words fit, in a font as wide as Arial Bold, and that eight spots' numbers stay clear of each other and of the rings.
- They check that damaged shows don't crash the command, and that other programs can read its SVG and PNG.

The command itself checks, on every run, that some part of each costume was measured, whether in sight or hidden.
