# Tensile Test Working

Two technicians can get different yield strengths from the same pull, because each picks a different stretch of the curve as straight. This page works a tensile test through from its raw readings, and shows whether the verdict depends on where you drew the line.

It runs in the browser with no server, and saves your work there. All its tabs share that work, and the open specimen too. If saved work can't be read, or has a limit that's out of range, or a window or a pin that ends beyond its readings, the page starts afresh and says so. It's written in Stet, whose pages are experimental, and it has been tried only in Chromium.

    stet run --watch    # serves it, and shows each change that you save
    stet test           # needs Node 22.15 or later, and Chromium
    stet prove
    stet release        # writes the site to site/dist

## Using it

1. Open one of six invented tests, or **paste readings**: 5 to 20,000 lines of force and extension. Enter the dimensions and your limits, and tick **Round before judging** if your specification says to.
2. **Select a result** in the top row, to see its arithmetic and light the readings behind it.
3. **Drag the gold window** by either end or by its middle, or use the slider under the chart. Escape abandons a drag, and Ctrl+Z undoes a change.
4. **Read the map.** Each cell is a plausible window, colored by its verdict. Click one to try it.
5. **Measure the broken pieces**, if you have them, and enter that under the dimensions.
6. Exclude suspect readings, pin interpretations, overlay sister specimens, and download the working.

In the paste dialog, each dimension of the chosen section and the gauge length has to be a length from 1 µm to 100 m. While one is blank or refused, the dialog keeps what you typed, names the field, shows no preview and adds nothing. Outside it, a refused field goes back to what it was. The broken pieces' fields take the same lengths, and can also be blank.

### What's read

A line that doesn't read like the others is refused, by its number. So is one just above the first reading that has a number in a cell, unless it begins with a word, as "Diameter,10" does. A first reading that's mistyped as "O,0" therefore passes for a setting.

A point is always a decimal mark, so "1.000" is one. A comma groups thousands if any reading has a point, and is otherwise a decimal mark. If every comma could be either, as in "1,500", the sheet is refused, unless semicolons part its columns.

### Units in headings

Force can be in N, kN, kgf, lbf or kip, and extension in mm, µm or in.

- A sheet of bare numbers starts at N and mm.
- Under any text, even a title, a chosen column gets a unit only if its heading gives one of these, with or without brackets, as "Load (kN)" and "Force in kN" do. That goes for the first guess, and for each change of column.
- If the heading gives none, or two that differ, you're asked. The page names the heading, and shows no preview and works nothing out until you pick the unit or another column. So it does if round or square brackets hold anything but the unit.
- Some words give no unit, but can contradict one: common units that the page doesn't take, such as daN, kg, cm and %, ratios such as N/mm², and names that are written out, such as "kilonewtons". Any other word outside brackets is passed over, even a factor, as in "Load N x10".
- The last two lines above the readings are headings. So is any line higher up that splits into one cell for each column, if it has two pairs of brackets, or names both a force and an extension. Any other lone pair up there counts for its column, unless the last two lines give that column brackets of its own. So a setting or a remark can pass for a heading: "Load cell (kN),Instron" gives kN to a column that names no other unit, and holds back one that's headed "N".
- Headings just above the readings that don't split into columns count as every column's, so you'll be asked for units. You're also asked about a column with no brackets, if a line that doesn't split has a known unit in brackets, or brackets where a unit would go, as in "Load (daN)".
- Other lines give no unit, and contradict none. Those are titles, such as "Bar 7 (annealed)", and settings with a number, such as "Gauge length (in): 2".

## How it works things out

- Stress and strain are engineering values. Stiffness is the least-squares slope through the window.
- Slack is the strain at which that line has no stress. The chart corrects for it by sliding the ruler, so the readings never move. Overlaid sisters are lined up by their own slack.
- Yield is the first place, from the window's start on, where the curve comes down onto the offset line. It's interpolated between two readings.
- The curve ends at the break, where the final fall begins. That fall would cut any offset line, so it doesn't count as a yield.
- One broken limit is a fail. Otherwise, a limit on a missing figure or a doubtful yield gives no verdict. A figure within one pascal of its limit meets it, so that a conversion can't settle an exact tie. A step's fall and a window's rise get the same allowance.
- Sisters share their limits, offset and standard of plausibility. A pin keeps a window and its exclusions, and is judged by the current dimensions, broken pieces, offset and limits. A specimen can have eight.
- An apparent slip in either direction, dropout or spike is pointed out, on the page and in the download. The warning excludes nothing and changes no figure, except that a slip or a spike leaves the curve with no elongation.

A window is **plausible** if it has at least five readings, ends by the knee, and meets a row of this table. The knee is the 0.2% yield of the curve's steepest straight stretch, or else its peak, and its stress is that of the highest reading up to there. This is the page's own yardstick, and isn't from a testing standard.

| Standard | Rise in stress, as a share of the knee's | R² |
|-|-|-|
| Lenient | 15% | 0.98 |
| Usual | 20% | 0.995 |
| Strict | 30% | 0.999 |

With up to 120 readings before the knee, every window is tried. With more, windows begin and end at up to 120 readings, which follow the load up and down through evenly spaced stresses. The page then speaks only of the sampled windows. It never says that a verdict survives on a sample.

### The break

The **final fall** is one unbroken run of falling steps, among the readings that aren't excluded. A step belongs to it if it loses over 10% of the peak. Where the record ends under half of its peak, a step also belongs if the strain doesn't advance, or if the stress falls more steeply than 10% of the peak per 0.1% of strain. A final unloading meets this rule too, so the page says that the specimen broke or was unloaded.

It's the run in which the force goes under half of the peak for good. If necking takes the force there gently, it's the run in which it halves again, and so on, or else the run that ends the record. The search stops once the force is under zero. Gentler necking, a drop to a yield plateau and a dip that recovers stay on the curve.

The page can't recognize these breaks, so their falls stay on the curve and can cut the offset line, unless you exclude them.

- A fall in small steps that ends at half of the peak or more, because the logging stopped or the rest is excluded.
- A fall in small steps that's as gentle as necking, as in a slow tear, or when the gauge flies open.
- The part of a fall that comes before a pause, a repeated force or a bounce.

Nor can it tell a break from a sudden drop to a plateau that stays under half of the peak. That counts as a break.

### A doubtful yield

A yield's working has a caution if the force is already down from its peak: the reading just after the yield comes after the peak, and is lower. Such a yield is **doubtful** unless the curve goes on. It goes on if a later reading, neither excluded nor after the break, has a strain at least 0.5 percentage points above that reading's. Exactly 0.5 is enough, in any recorded units.

A doubtful yield keeps its figure and its working, which says why it's doubtful. It's marked wherever the figure is shown, and in the download. Limits on yield treat it as missing, in every window, pin and sister.

These falls can still pass for a yield, and so give a verdict, unless you exclude them:

- One that the rule for the break misses, if the gauge then opens by another 0.5 points before the curve ends, as in a slow tear or when it flies open. It has the caution.
- One that comes before the highest reading, such as a dropout. It has no caution.
- A break in which the gauge jumps while the force still reads its peak. It has no caution either.

### A spike or a dropout

These are readings that stand over 10% of the peak clear of the reading on each side. One that lasts for 2 to 10 readings, or is so tall that it passes for the break, also needs two steady readings on each side. So the page misses a longer one, and one that's right at an end of the pull. A very coarsely logged peak can pass for a spike. Until it's excluded, a spike can move the knee, and so change which windows are plausible.

### A forward slip

A step is a **forward slip** if the curve rises about as steeply on both sides of it, and the step is too long for that slope.

- A line is fitted on each side, through readings that rise by over 4% of the peak. The gentler has to be at least half as steep as the other, and as the whole pull up to that step.
- The step has to gain over 0.03% more strain than the gentler line accounts for, and so leave its reading over 4% of the peak under that line.

So the page misses a smaller jump, one that's spread over several readings, and one that hasn't 4% of the peak's worth of steep rise on each side: at the very start, at the knee, or once the curve has bent over. Noise that comes near 0.03% of strain can hide a slip, or pass for one.

### Elongation from the curve

This is the permanent strain at the curve's last reading: its strain, less the slack, less its stress over the stiffness, and never under 0%. Each window, pin and sister has its own. There's none without a fitted line, or while that curve has a slip or a spike, even one that the warning only counts. A dropout doesn't matter.

It's only a **lower bound**, marked "at least", if the curve has no break or the gauge had stopped. The gauge had stopped if the curve's last reading is one of three in a row with the same extension, counting readings after the break and skipping excluded ones.

These can still mislead, and so give a wrong verdict. A final gauge length settles each of them.

- A final unloading passes for a break, so a bar that never broke gets a plain figure, and can fail.
- Crosshead travel passes for the gauge's extension, though it includes stretch from outside the gauge length.
- A removed gauge that jitters or drifts isn't seen to have stopped, and nor is one that repeats its extension only once. Its figure is plain, and too low.
- If the rule for the break misses all or part of a fall, the last reading is in that fall. A gauge that flew open then makes the figure too high, even as a lower bound.
- A slip that the page misses is counted as stretch.
- Excluding the readings just before the break ends the curve earlier, with a figure that's still plain.

### The broken pieces

These measurements belong to one specimen, and are saved and undone like its dimensions. Switching between round and flat clears the neck's.

- With a final gauge length, the elongation is its gain as a percentage of the gauge length, marked "measured". That replaces the curve's figure in every window, and the working shows both.
- **Reduction of area** is the area lost at the neck, as a percentage of the original area. It needs the final diameter, or both the final width and thickness, and never comes from the curve.
- Pieces that are shorter than the gauge length, or a neck with more than the original area, stay as you entered them and give no figure. The curve's isn't used in its place. A change within a millionth of a percentage point, either way, is 0%.

### Limits on ductility

"Elongation at least" takes 0.01% to 1000%, and "Reduction at least" takes 0.01% to 100%. A figure within a millionth of a percentage point meets its limit. A lower bound that reaches its limit meets it, and one that falls short counts as a missing figure. While elongation has a limit, pins, sisters and the map's readout show it too.

### Round before judging

This tick box starts clear. Sisters share it, and it's saved and undone like a limit. While it's ticked, each figure is rounded once, to the nearest step, and then held against its limit, in every window, pin and sister.

| Figure | Step |
|-|-|
| Yield and peak | 1 MPa, or 0.1 ksi against a limit in ksi |
| Elongation | 0.5% |
| Reduction of area | 1% |

- Stiffness isn't rounded, and nor is any limit.
- A figure within one pascal of halfway, or a millionth of a percentage point, goes to the even number of steps. Rounding can fail a specimen as well as pass one.
- A lower bound is rounded too, and stays a lower bound. A doubtful yield stays doubtful.
- **A limit is in ksi if it was entered in US units**, with up to six decimals. Any other is in MPa, as those of the invented tests are. Each limit goes by its own unit, and the units on show have no say, since switching them never changes a verdict. To change a step, enter the limit again in the other units. The page tells the unit from the saved limit itself, which is then exactly such a figure in ksi, so this holds for earlier work too.
- The results and the histogram's bars keep their figures as found. The verdict is marked "rounded", and its working gives each figure as found and as rounded, with its step. The map is dim where a rounded figure is near its limit.

## Its rules

| Rule | Proved | Only tested |
|-|-|-|
| Raw readings are never altered. | From the first reading down, every line that has cells becomes a row, and every row a reading, in order and with the row's numbers. No edit to the bench changes a reading. Removing a specimen takes just that one, and leaves the others as they were. | Finding the first reading, splitting a line into cells and reading their numbers, saving, and undoing. |
| Excluded points stay visible and restorable. | Excluding or restoring affects just the readings named, and nothing else does either, but recalling a pin. No edit reaches another specimen. Each reading is just once, and in order, among the used, excluded or after-break points, with its own stress and strain. An excluded one is never used. | That the chart and the table show them. One that's out of view is drawn on the chart's edge. |
| Yield is where the offset line first meets the curve. If it never does, there's no yield, and the page says why. | There's a line exactly when the window's readings have a rising least-squares fit, and it's that fit, moved by the offset. There's a yield exactly when the curve comes down onto it, from the window's start on. It's the first such place, interpolated between two readings. | The explanation, and that rounding errors stay small, against answers worked out separately. |
| The fall at a break never gives a yield. | The curve ends just where "The break" says, and in any window a yield lies between two readings before that. Whatever the rule, the stress never comes back to where it broke, and a last step from half of the peak to nothing is a break, for a peak of 1 kPa or more. | That the rule finds real breaks, on generated pulls that break in 1 to 150 steps. That pins and sisters use that curve, that the readings after it are shown, and that a fall which the rule misses gets the caution. |
| A doubtful yield never passes or fails a specimen. | In any window, a yield is doubtful just when "A doubtful yield" says so. The verdict is then the one that no yield would give, and any other yield is held against its limits. Whatever the rule, a yield after the peak meets and breaks no limit if all the rest of the curve is lower than the peak and at its strain. | That pins and sisters are judged by their own curves, that exactly 0.5 is enough in each unit, and the marks and the explanation. |
| The curve's elongation follows its rule. | It's the permanent strain at the last reading, by the window's own fit, and never under 0%. There's none just when there's no line, or a slip or a spike was found. It's a lower bound just when there's no break, or the last reading is one of three in a row with the same strain. | Finding the slips and spikes. The working, its marks and advice, and the line on the chart. |
| An elongation that's only a lower bound never fails a specimen. | With a lower bound, a specimen fails just if it would with no elongation. Any other elongation or reduction that's short of its limit, after any rounding, fails it. Whatever the rule, a curve's figure breaks no limit if the curve has no break, or if the gauge stands still from its last two readings on. | That pins and sisters are judged by their own curves. |
| Once a final gauge length is entered, no window or exclusion changes the elongation that's judged. | It then depends on the dimensions and the pieces alone, as the reduction of area always does. Both are as "The broken pieces" says, and pieces that are too short don't fall back on the curve. | That pins and the map are given the current measurements. |
| Measuring the pieces changes no reading, stiffness, yield or peak, and no other specimen. | It changes nothing else that's kept for that specimen, or for another. Only a switch between round and flat changes the measurements, and that clears just the neck's. | That the stiffness, yield and peak then come out the same. What the fields take and refuse, saving, and undoing. |
| A slipped gauge is pointed out. | Nothing. | That a jump planted on a generated pull gets one warning, and that yielding, a plateau, slack, slight noise and a change in the rate of logging aren't called slips. That a planted spike or dropout gets one, and the least slip, dropout and spike that do. |
| Under any text, a column's unit is one that its heading gives without contradiction, or one that you picked. | Brackets in a cell over a column count, however high they stand, apart from those in a setting, and a lone pair over a column that has its own. The column gets a unit exactly when all that count spell it, or with no brackets one of its words does, and none of its words is another unit. That holds at the first guess and on each change of column. Bare numbers start at N and mm. A known unit in brackets on a line that doesn't split, and isn't a setting, holds back a column with no brackets. A sheet is taken only once both columns have a unit, and it's recorded in just those. | Splitting a line into cells, and telling a setting or a lone pair from headings. That an unknown unit on a line that doesn't split stops a guess too. Splitting a heading into words, and telling which are ratios, other units or written-out names. The guess of columns, and what the dialog does and shows. |
| A specimen is added only with the dimensions that you left in the dialog. | It goes on the bench with the dimensions that the dialog hands over. | That those are what the fields show, in either units, and that a blank or refused one holds the specimen back. |
| A pin never ends beyond its specimen's readings. | No edit or removal leaves such a pin on the bench. A specimen that's added is checked as the page runs. | That saved work with one is reported as unreadable, and that sound work from earlier releases still opens. |
| Switching units or the display's rounding never changes a verdict. | The verdict's working has the same verdict, and the same finding on each limit, under any units and number of figures, with "Round before judging" ticked or clear. A typed limit or length is converted by its unit's true size, and with the box clear an exact tie passes in either system. The compiler checks that the rules and the work can't read the display's settings (package.stet), and that their controls save nothing else. | That the page shows a hairline verdict unchanged, on the pins and in the map's count too. That a pull gets the same verdicts in any units that it's recorded in, and the same break and map in lbf as in kip. The digits shown, and the download. |
| A verdict follows from the limits. | It's a pass exactly when there's a limit, and every limited figure exists, isn't doubtful and meets its limit, after rounding if the box is ticked. Those figures are the fit's slope, the crossing's stress, the highest reading that counts, the elongation and the reduction of area. No yield is over the peak. Without a limit on ductility, neither of its figures has a say. A batch keeps its limits, tick box and offset as they were set, and a specimen its dimensions, window and pins. | That each control's change reaches the right specimen, and that the page judges it, its pins and its sisters by the current settings. |
| Figures are rounded before judging only while the box is ticked. | With it clear, a limit is met or broken by the figure as found. With it ticked, each figure but the stiffness is rounded once, by its own step, and no limit is. For a figure of up to 10,000 GPa or 10,000,000%, that moves it by half a step at most, give or take about the allowance for a tie. So it changes a finding only within half a megapascal or half a point of the limit, or a quarter for elongation, with the same allowance. The rules above on doubtful yields and lower bounds hold either way, as does the map's count. Ticking changes no specimen, limit, offset or standard, and no other test's box. A new test's box is clear. | That a figure lands on a whole step, and from halfway on an even one, against a model in whole numbers. Telling a limit in ksi from one in MPa, on generated limits in ksi and on every limit of up to 5000 MPa with two decimals. That the page then shows the same figures and plausible windows, and judges pins, sisters and the map's cells as it does the open window. The working, the mark, saving and undoing. |
| The map can be trusted. | The knee follows its rule. A sample has as many levels of stress as fit in 120 readings, and every reading of the rise is within six levels of a sampled one before it. The map has every plausible window between the readings that it tries, once, and no other, each with the figures that choosing it would give. A verdict "survives" exactly when the map isn't sampled, there are such windows, and all of them agree. If the finding is that it survives, that no plausible window agrees or that none is plausible, no window at all shows otherwise. | That a sample's levels are fine enough, the words for each finding, how the windows are drawn, and which is suggested. |

The proofs stop here:

- They're about calls that return. That nothing panics is only tested, and the ranges of readings, dimensions, limits and windows are checked as the page runs.
- They follow the formulas as a computer rounds them, and don't say how far a figure is from what exact arithmetic would give.
- On a sampled map, a plausible window that begins or ends between the sampled readings isn't tried, and could disagree.
- None says what the page draws.

## The code

| In site/src | What it has |
|-|-|
| rules/ | The mechanics, the verdict and the parser, with their claims. final_fall.stet and least_squares.stet only state rules for the proofs, and never run |
| samples/ | The invented tests |
| words/ | Units, rounding, and the working as text |
| drawing/ | The geometry of the chart, the map and the histogram |
| state/, views/ | What the page remembers, and what it draws |

It uses Stet's look, data table, undo, editing, uploads, icons, dialog, toasts, tabs, popover, tooltips, shortcuts and range slider. These parts were left out:

- extra/zoomable scales a picture along with its labels, and takes drags for panning. The chart needs fresh rulers, and its drags move the window.
- extra/panes fills a parent of fixed size, where this page scrolls and reflows to one column.
- widgets/combobox would add nothing to lists as short as these.
