# Tensile Test Working

Two technicians can get different yield strengths from the same pull, because each picks a different stretch of the curve as straight. This page works a tensile test through from its raw readings, and shows whether the verdict depends on where you drew the line.

It runs in the browser with no server, and saves your work there. It's written in Stet, whose pages are experimental, and it has been tried only in Chromium.

    stet run --watch    # serves it, and shows each change that you save
    stet test           # needs Node 22.15 or later, and Chromium
    stet prove
    stet release        # writes the site to site/dist

## Using it

1. Open one of six invented tests, or **paste readings**: 5 to 20,000 lines of force and extension. Enter the dimensions and your limits.
2. **Select a result** in the top row, to see its arithmetic and light the readings behind it.
3. **Drag the gold window** by either end or by its middle, or use the slider under the chart. Escape abandons a drag, and Ctrl+Z undoes a change.
4. **Read the map.** Each cell is a plausible window, colored by its verdict. Click one to try it.
5. Exclude doubtful readings, pin interpretations, overlay sister specimens, and download the working.

### Units in headings

Force can be in N, kN, kgf, lbf or kip, and extension in mm, µm or in.

- If a chosen column's heading has one of its units in round or square brackets, that's its unit, until you pick another.
- If the brackets hold anything else, or nothing, or two pairs disagree, the page assumes no unit. It names the heading, and shows no preview and works nothing out until you pick the unit or another column.
- With no brackets, the first guess goes by the heading's words, or else is N and mm. Moving to such a column keeps the unit that's showing.
- The last two lines above the readings are headings. So is any line higher up that splits into one cell for each column, if it has two pairs of brackets, or has one and names both a force and an extension. Any other lone pair up there counts for its column, unless the last two lines give that column brackets of its own.
- Headings just above the readings that don't split into columns count as every column's, so you'll be asked for units. You're also asked about a column with no brackets, if a line that doesn't split has a known unit in brackets, or brackets where a unit would go, as in "Load (daN)".
- Other lines give no unit. Those are titles, such as "Bar 7 (annealed)", and settings with a number, such as "Gauge length (in): 2".

## How it works things out

- Stress and strain are engineering values. Stiffness is the least-squares slope through the window.
- Slack is the strain at which that line has no stress. The chart corrects for it by sliding the ruler, so the readings never move. Overlaid sisters are lined up by their own slack.
- Yield is the first place, from the window's start on, where the curve comes down onto the offset line. It's interpolated between two readings.
- The curve ends at the break, where the final fall begins. That fall would cut any offset line, so it doesn't count as a yield.
- One broken limit is a fail. Otherwise, a limit on a missing figure gives no verdict. A figure within one pascal of its limit meets it, so that a conversion can't settle an exact tie.
- Sisters share their limits, offset and standard of plausibility. A pin keeps a window and its exclusions, and is judged by the current dimensions, offset and limits. A specimen can have eight.
- An apparent slip in either direction, dropout or spike is pointed out, on the page and in the download. The warning changes no figure, and excludes nothing.

A window is **plausible** if it has at least five readings, ends by the knee, and meets a row of this table. The knee is the 0.2% yield of the curve's steepest straight stretch, or else its peak. This is the page's own yardstick, and isn't from a testing standard.

| Standard | Rise in stress, as a share of the knee's | R² |
|-|-|-|
| Lenient | 15% | 0.98 |
| Usual | 20% | 0.995 |
| Strict | 30% | 0.999 |

With up to 120 readings before the knee, every window is tried. With more, windows begin and end at up to 120 evenly spaced stresses, and the page says that they're sampled.

### The break

The **final fall** is one unbroken run of falling steps, among the readings that aren't excluded. A step belongs to it if it loses over 10% of the peak. Where the record ends under half of its peak, a step also belongs if the strain doesn't advance, or if the stress falls more steeply than 10% of the peak per 0.1% of strain. A final unloading meets this rule too, so the page says that the specimen broke or was unloaded.

It's the run in which the force goes under half of the peak for good. If necking takes the force there gently, it's the run in which it halves again, and so on, or else the run that ends the record. Gentler necking, a drop to a yield plateau and a dip that recovers stay on the curve.

The page can't recognize these breaks. Their falls can still pass for a yield, unless you exclude them:

- A fall in small steps that ends at half of the peak or more, because the logging stopped or the rest is excluded.
- A fall in small steps that's as gentle as necking, as in a slow tear, or when the gauge flies open.
- The part of a fall that comes before a pause, a repeated force or a bounce.

Nor can it tell a break from a sudden drop to a plateau that stays under half of the peak. That counts as a break.

### A forward slip

A step is a **forward slip** if the curve rises about as steeply on both sides of it, and the step is too long for that slope.

- A line is fitted on each side, through readings that rise by over 4% of the peak. The gentler has to be at least half as steep as the other, and as the whole pull up to that step.
- The step has to gain over 0.03% more strain than the gentler line accounts for, and so leave its reading over 4% of the peak under that line.

So the page misses a smaller jump, one that's spread over several readings, and one that hasn't 4% of the peak's worth of steep rise on each side: at the very start, at the knee, or once the curve has bent over. Noise that comes near 0.03% of strain can hide a slip, or pass for one.

## Its rules

| Rule | Proved | Only tested |
|-|-|-|
| Raw readings are never altered. | Every parsed row becomes a reading, in order and with the same numbers. No edit to the bench changes a reading. | Parsing the text, saving, undoing, and removing a whole specimen. |
| Excluded points stay visible and restorable. | Excluding or restoring affects just the readings named. An excluded reading isn't among the points that results are worked from, and the used, excluded and after-break points add up to the number of readings. | That the chart and the table show them. One that's out of view is drawn on the chart's edge. |
| If the offset line never meets the curve, there's no yield, and the page says why. | A curve that stays above the line gets no yield. Among the readings searched, a crossing is found exactly when there is one. It's the first, and its stress isn't outside those of its two readings. | Placing the line, choosing the readings to search, finding the break, and the explanation. |
| The fall at a break never gives a yield. | In any window, a yield lies between two readings of the curve that's left once the break is cut off. | Finding the break, which is tried on generated pulls that break in 1 to 150 steps. That pins and sisters use that curve, and that the readings after it are shown. |
| A slipped gauge is pointed out. | Nothing. | That a jump planted on a generated pull gets one warning, and that yielding, a plateau, slack, slight noise and a change in the rate of logging aren't called slips. |
| The page never puts its own unit in place of one in a heading's brackets. | A sheet is taken only once both of its columns have a unit, and it's recorded in just those units. | Reading a unit from a heading, following a change of column, and what the dialog shows. |
| Units and rounding never change a verdict. | Nothing, but no file in site/src/rules imports the display's settings. | That every choice of units and rounding leaves a hairline verdict and the saved work as they were. |
| A verdict follows from the limits. | Given the figures, it's a pass exactly when there's a limit, and every limited figure exists and meets its limit. No reading that counts is higher than the peak. | The arithmetic of stress, strain, slack, stiffness and yield, against answers worked out separately. |
| The map can be trusted. | Each surveyed window has just the figures that choosing it would give. A verdict "survives" exactly when there are such windows and all of them agree. | Which windows are plausible, that none is missed, and how they're drawn. |

The proofs are about calls that return. That nothing panics is only tested.

## The code

| In site/src | What it has |
|-|-|
| rules/ | The mechanics, the verdict and the parser, with their claims |
| samples/ | The invented tests |
| words/ | Units, rounding, and the working as text |
| drawing/ | The geometry of the chart, the map and the histogram |
| state/, views/ | What the page remembers, and what it draws |

It uses Stet's look, data table, undo, uploads, icons, dialog, toasts, tabs, popover, tooltips, shortcuts and range slider. These parts were left out:

- extra/zoomable scales a picture along with its labels, and takes drags for panning. The chart needs fresh rulers, and its drags move the window.
- extra/panes fills a parent of fixed size, where this page scrolls and reflows to one column.
- widgets/combobox would add nothing to lists as short as these.
