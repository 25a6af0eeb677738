# Tensile Test Working

Two technicians can get different yield strengths from the same pull, because each picks a different stretch of the curve as straight. This page works a tensile test through from its raw readings, and shows whether the verdict depends on where you drew the line.

It runs in the browser with no server, and saves your work there. All its tabs share that work, and the open specimen too. If saved work can't be read, or has a limit that's out of range, or a window or a pin that ends beyond its readings, the page starts afresh and says so. It's written in Stet, whose pages are experimental, and it has been tried only in Chromium.

    stet run --watch    # serves it, and shows each change that you save
    stet test           # needs Node 22.15 or later, and Chromium
    stet prove
    stet release        # writes the site to site/dist

## Using it

1. Open one of six invented tests, or **paste readings**: 5 to 20,000 lines of force and extension. Enter the dimensions and your limits, and tick **Round before judging** if your specification says to.
2. **Select a result** in the top row, to see its arithmetic and light the readings behind it.
3. **Drag the gold window** by either end or by its middle, or use the slider under the chart. Escape abandons a drag, and Ctrl+Z undoes a change.
4. **Read the map.** Each cell is a plausible window, colored by its verdict. Click one to try it.
5. **Measure the broken pieces**, if you have them, and enter that under the dimensions.
6. Exclude suspect readings, pin interpretations, overlay sister specimens, and download the working.

In the paste dialog, each dimension of the chosen section and the gauge length has to be a length from 1 µm to 100 m. While one is blank or refused, the dialog keeps what you typed, names the field, shows no preview and adds nothing. Outside it, a refused field goes back to what it was. The broken pieces' fields take the same lengths, and can also be blank.

### What's read

A line that doesn't read like the others is refused, by its number. So is one just above the first reading that has a number in a cell, unless it begins with a word, as "Diameter,10" does. A first reading that's mistyped as "O,0" therefore passes for a setting.

From the first reading down, a line that begins with a word or an empty cell is refused too, unless over half of those lines do. That keeps out a summary such as "Total,46996,80.135", and still takes a column of clock times or specimen names. Under a column of names, or with a number or a dash for its label, a summary still passes for a reading.

A point is always a decimal mark, so "1.000" is one. A comma groups thousands if any reading has a point, and is otherwise a decimal mark. If every comma could be either, as in "1,500", the sheet is refused, unless semicolons part its columns. A sheet whose readings would need both marks as decimal marks, as "1.200;0,0600" does, is refused at a line. Points between thousands still pass for decimal marks if no comma gives them away, as in "1.200;60".

Tension is positive. A sheet is refused if its chosen force column adds up to less than zero, and no sign is ever flipped. A few negative readings are fine. Specimens that are already saved still open, whatever their sheets were like.

### Units in headings

Force can be in N, kN, kgf, lbf or kip, and extension in mm, µm or in.

- A sheet of bare numbers starts at N and mm.
- Under any text, even a title, a chosen column gets a unit only if its heading gives one of these, with or without brackets, as "Load (kN)" and "Force in kN" do. That goes for the first guess, and for each change of column.
- If the heading gives none, or two that differ, you're asked. The page names the heading, and shows no preview and works nothing out until you pick the unit or another column. So it does if round or square brackets hold anything but the unit.
- Some words give no unit, but can contradict one: common units that the page doesn't take, such as daN, kg, cm and %, ratios such as N/mm², and names that are written out, such as "kilonewtons". Any other word outside brackets is passed over, even a factor, as in "Load N x10".
- The last two lines above the readings are headings. So is any line higher up that splits into one cell for each column, if it has two pairs of brackets, or names both a force and an extension. Any other lone pair up there counts for its column, unless the last two lines give that column brackets of its own. So a setting or a remark can pass for a heading: "Load cell (kN),Instron" gives kN to a column that names no other unit, and holds back one that's headed "N".
- Headings just above the readings that don't split into columns count as every column's, so you'll be asked for units. You're also asked about a column with no brackets, if a line that doesn't split has a known unit in brackets, or brackets where a unit would go, as in "Load (daN)".
- Other lines give no unit, and contradict none. Those are titles, such as "Bar 7 (annealed)", and settings with a number, such as "Gauge length (in): 2".

## How it works things out

- Stress and strain are engineering values. Stiffness is the least-squares slope through the window.
- Slack is the strain at which that line has no stress. The chart corrects for it by sliding the ruler, so the readings never move. Overlaid sisters are lined up by their own slack.
- Yield is the first place, from the window's start on, where the curve comes down onto the offset line. It's interpolated between two readings.
- The curve ends at the break, where the final fall begins. That fall would cut any offset line, so it doesn't count as a yield.
- One broken limit is a fail. Otherwise, a limit on a missing figure or a doubtful yield gives no verdict. A figure within one pascal of its limit meets it, so that a conversion can't settle an exact tie. A step's fall and a window's rise get the same allowance.
- Sisters share their limits, offset and standard of plausibility. A pin keeps a window and its exclusions, and is judged by the current dimensions, broken pieces, offset and limits. A specimen can have eight.
- An apparent slip in either direction, dropout or spike is pointed out, on the page and in the download. The warning excludes nothing and changes no figure, except that a slip or a spike leaves the curve with no elongation.

A window is **plausible** if it has at least five readings, ends by the knee, and meets a row of this table. The knee is the 0.2% yield of the curve's first rise or its steepest straight stretch, whichever is steeper, or else its peak. Its stress is that of the highest reading up to there. This is the page's own yardstick, and isn't from a testing standard.

| Standard | Rise in stress, as a share of the knee's | R² |
|-|-|-|
| Lenient | 15% | 0.98 |
| Usual | 20% | 0.995 |
| Strict | 30% | 0.999 |

With up to 120 readings before the knee, every window is tried. With more, windows begin and end at up to 120 readings, which follow the load up and down through evenly spaced stresses. The page then speaks only of the sampled windows. It never says that a verdict survives on a sample.

### The first rise

The **first rise** begins at the last reading before the force reaches a tenth of the peak. Pivot a ruler 0.2% of strain to the left of that reading, and swing it down onto the curve. The first rise ends where it touches, counting only readings that stretch further than all before them.

It needn't be straight or have five readings, so a rough or short rise still sets the knee, and the hardening lies beyond that. A new specimen opens on the plausible window whose slope is surest. If there's none, the page says so, and opens on the first rise of the readings up to the knee.

The limit is that the ruler has to touch the elastic rise. That takes a yield of over a tenth of the peak, slack that's taken up by then, a reading near the top of the rise, no slip on it, and a gauge that's out by far less than 0.2% of strain. It's tested up to 0.01%, which is a gauge that reads to 0.01 mm over 50 mm. On a curve that bends gradually, a window in the bend before the knee can still be plausible, and gives a higher yield.

### The break

The **final fall** is one unbroken run of falling steps, among the readings that aren't excluded. A step belongs to it if it loses over 10% of the peak. Where the record ends under half of its peak, a step also belongs if the strain doesn't advance, or if the stress falls more steeply than 10% of the peak per 0.1% of strain. A final unloading meets this rule too, so the page says that the specimen broke or was unloaded.

It's the run in which the force goes under half of the peak for good. If necking takes the force there gently, it's the run in which it halves again, and so on, or else the run that ends the record. The search stops once the force is under zero. Gentler necking, a drop to a yield plateau and a dip that recovers stay on the curve.

The page can't recognize these breaks, so their falls stay on the curve and can cut the offset line, unless you exclude them.

- A fall in small steps that ends at half of the peak or more, because the logging stopped or the rest is excluded.
- A fall in small steps that's as gentle as necking, as in a slow tear, or when the gauge flies open.
- The part of a fall that comes before a pause, a repeated force or a bounce.

Nor can it tell a break from a sudden drop to a plateau that stays under half of the peak. That counts as a break.

### A doubtful yield

A yield's working has a caution if the force is already down from its peak: the reading just after the yield comes after the peak, and is lower. Such a yield is **doubtful** unless the curve goes on. It goes on if a later reading, neither excluded nor after the break, has a strain at least 0.5 percentage points above that reading's. Exactly 0.5 is enough, in any recorded units.

A doubtful yield keeps its figure and its working, which says why it's doubtful. It's marked wherever the figure is shown, and in the download. Limits on yield treat it as missing, in every window, pin and sister.

These falls can still pass for a yield, and so give a verdict, unless you exclude them:

- One that the rule for the break misses, if the gauge then opens by another 0.5 points before the curve ends, as in a slow tear or when it flies open. It has the caution.
- One that comes before the highest reading, such as a dropout. It has no caution.
- A break in which the gauge jumps while the force still reads its peak. It has no caution either.

### A spike or a dropout

These are readings that stand over 10% of the peak clear of the reading on each side. One that lasts for 2 to 10 readings, or is so tall that it passes for the break, also needs two steady readings on each side. So the page misses a longer one, and one that's right at an end of the pull. A very coarsely logged peak can pass for a spike. Until it's excluded, a spike can move the knee, and so change which windows are plausible.

### A backward slip

A step is a **backward slip** if its strain goes back further than noise and springing back can account for together. That holds anywhere on the curve, up to its last reading. Both are measured on the rise, which here is all the readings up to the knee.

- Noise is five of the rise's ordinary steps, or 2% of its whole strain if that's more. An ordinary step is the median of those in which the gauge moves. If a tenth of them, and at least three, go back by more than that, it's how far they all go.
- Springing back is five times the rise's strain, times the share of its load that the step loses. A load under 10% of the peak counts as 10%.

A jump back can itself pass for the start of the final fall. So that fall's first step counts too, if it loses no more than 10% of the peak and the next step isn't another such jump. Nothing else after the break counts.

So the page misses a smaller jump, one that's spread over many readings, and one that comes as the force lets go. A rise with few readings or much slack hides longer jumps, and noise that's far worse than the rise's can pass for one. One wild extension is pointed out by the jump back from it, so the reading to exclude is then the one before. It's missed if the specimen snaps straight after it.

### A forward slip

A step is a **forward slip** if the curve rises about as steeply on both sides of it, and the step is too long for that slope.

- A line is fitted on each side, through readings that rise by over 4% of the peak. The gentler has to be at least half as steep as the other, and as the whole pull up to that step.
- The step has to gain over 0.03% more strain than the gentler line accounts for, and so leave its reading over 4% of the peak under that line.

So the page misses a smaller jump, one that's spread over several readings, and one that hasn't 4% of the peak's worth of steep rise on each side: at the very start, at the knee, or once the curve has bent over. Noise that comes near 0.03% of strain can hide a slip, or pass for one.

### Elongation from the curve

This is the permanent strain at the curve's last reading: its strain, less the slack, less its stress over the stiffness, and never under 0%. Each window, pin and sister has its own. There's none without a fitted line, or while that curve has a slip or a spike, even one that the warning only counts. A dropout doesn't matter.

It's only a **lower bound**, marked "at least", if the curve has no break or the gauge had stopped. The gauge had stopped if the curve's last reading is one of three in a row with the same extension, counting readings after the break and skipping excluded ones.

These can still mislead, and so give a wrong verdict. A final gauge length settles each of them.

- A final unloading passes for a break, so a bar that never broke gets a plain figure, and can fail.
- Crosshead travel passes for the gauge's extension, though it includes stretch from outside the gauge length.
- A removed gauge that jitters or drifts isn't seen to have stopped, and nor is one that repeats its extension only once. Its figure is plain, and too low.
- If the rule for the break misses all or part of a fall, the last reading is in that fall. A gauge that flew open then makes the figure too high, even as a lower bound.
- A slip that the page misses is counted as stretch.
- Excluding the readings just before the break ends the curve earlier, with a figure that's still plain.

### The broken pieces

These measurements belong to one specimen, and are saved and undone like its dimensions. Switching between round and flat clears the neck's.

- With a final gauge length, the elongation is its gain as a percentage of the gauge length, marked "measured". That replaces the curve's figure in every window, and the working shows both.
- **Reduction of area** is the area lost at the neck, as a percentage of the original area. It needs the final diameter, or both the final width and thickness, and never comes from the curve.
- Pieces that are shorter than the gauge length, or a neck with more than the original area, stay as you entered them and give no figure. The curve's isn't used in its place. A change within a millionth of a percentage point, either way, is 0%.

### Limits on ductility

"Elongation at least" takes 0.01% to 1000%, and "Reduction at least" takes 0.01% to 100%. A figure within a millionth of a percentage point meets its limit. A lower bound that reaches its limit meets it, and one that falls short counts as a missing figure. While elongation has a limit, pins, sisters and the map's readout show it too.

### Round before judging

This tick box starts clear. Sisters share it, and it's saved and undone like a limit. While it's ticked, each figure is rounded once, to the nearest step, and then held against its limit, in every window, pin and sister.

| Figure | Step |
|-|-|
| Yield and peak | 1 MPa, or 0.1 ksi against a limit in ksi |
| Elongation | 0.5% |
| Reduction of area | 1% |

- Stiffness isn't rounded, and nor is any limit.
- A figure within one pascal of halfway, or a millionth of a percentage point, goes to the even number of steps. Rounding can fail a specimen as well as pass one.
- A lower bound is rounded too, and stays a lower bound. A doubtful yield stays doubtful.
- **A limit is in ksi if it was entered in US units**, with up to six decimals. Any other is in MPa, as those of the invented tests are. Each limit goes by its own unit, and the units on show have no say, since switching them never changes a verdict. To change a step, enter the limit again in the other units. The page tells the unit from the saved limit itself, which is then exactly such a figure in ksi, so this holds for earlier work too.
- The results and the histogram's bars keep their figures as found. The verdict is marked "rounded", and its working gives each figure as found and as rounded, with its step. The map is dim where a rounded figure is near its limit.

## Other limits

These can give a wrong verdict, with no warning:

- A pull that stops while the force is still rising can fail on its peak. Only the peak's working says that the specimen may be stronger.
- A load cell that wasn't zeroed, or that tops out, is taken at its word.
- A column headed "Crosshead extension" can be chosen over an "Extensometer" one. The dialog shows which it took.

These can lose work, or change it unawares:

- After an interrupted touch on the window's slider, the page shows and downloads the new window, but pins and saves the earlier one.
- Scrolling a phone from the slider moves the window, and saves it.
- A change in another tab, even opening a test, clears the undo history, so a removed specimen can't then be brought back. Opening a test also clears Redo, which loses a pasted specimen that was undone.
- Saved work that can't be read is all set aside, with no way back to it.
- Ctrl+Z in a field undoes only its text, and not the limit or dimension, until the focus leaves.
- Entering a limit again changes its step of rounding only if the digits differ from those shown.
- Choosing Round and then Flat replaces the thickness with the width.
- Ticks in the table of readings are dropped when another list is shown.
- A UTF-16 file is refused as having too few lines. Of several files that are dropped together, only the last is read.

## Its rules

Each rule says which part of it is proved for every input, and which is only tested. These limits apply to them all:

- **No proof says that the readings are sound.** A wrong line in a sheet, or a break or a fault that the page misses, can give a wrong verdict that every window agrees with. REVIEWS.md has examples.
- **The page around the rules is only tested.** That covers what it draws, explains and downloads, saving and undoing, and what its fields take. It also covers that a control's change is made to the right specimen, and that pins, sisters and the map are given their own curves and the current settings.
- The proofs follow the formulas as a computer rounds them. That the figures are close to exact arithmetic is only tested, against answers worked out separately.
- That the page never crashes is only tested. The ranges of readings, dimensions, limits and windows are checked as it runs.

### Readings and saved work

| Rule | Proved | Only tested |
|-|-|-|
| Raw readings are never altered. | If a sheet is taken, every line with cells, from the first reading down, becomes a reading, in order. Either most of those lines were found to begin with a word or an empty cell, or none was. No later edit changes a reading. Removing a specimen leaves the others as they were. | Finding the first reading, splitting a line into cells, reading their numbers, and telling which begin with a word or an empty cell. That a sheet in mixed number formats is refused, or read whole with one decimal mark. Only the two chosen columns have to hold numbers. |
| Excluded points stay visible and restorable. | Excluding or restoring affects just the readings named. Nothing else changes the exclusions, apart from recalling a pin, and no edit reaches another specimen. Each reading is either used, excluded or after the break, and has its own stress and strain. An excluded one is never used. | That the chart and the table show them. One that's out of view is drawn on the chart's edge. |
| In a sheet with headings or a title, a column's unit is one that its heading gives without contradiction, or one that you picked. | A column gets a unit just when all its brackets give that unit, or with no brackets one of its words does, and no word names another. That holds on each change of column too. Brackets count however far above the readings they are, with the exceptions in "Units in headings". A known unit in brackets on a line that doesn't split, and isn't a setting, makes the page ask about a column with no brackets. Bare numbers start at N and mm. A sheet is taken only once both columns have a unit, and is recorded in those. | Telling headings from titles, settings and remarks. Splitting a heading into words, and telling which name other units. That an unknown unit on a line that doesn't split makes it ask too. The guess of columns. |
| A pull with negative signs is refused. | A sheet that has two columns, their units and all of their numbers is taken just when its force doesn't add up to less than zero. | That the dialog says why. |
| A specimen is added only with the dimensions that you left in the dialog. | It's added with the dimensions that the dialog hands over. | That those are what the fields show, in either units, and that a blank or refused one holds the specimen back. |
| A pin never ends beyond its specimen's readings. | No edit or removal leaves such a pin. A specimen that's added is checked as the page runs. | That saved work with one is reported as unreadable, and that sound work from earlier releases still opens. |

### Figures

| Rule | Proved | Only tested |
|-|-|-|
| Yield is where the offset line first meets the curve. If it never does, there's no yield, and the page says why. | There's a line just when the window's least-squares fit rises, and it's that fit, moved by the offset. There's a yield just when the curve comes down onto it, from the window's start on. It's at the first such place, between two readings, and is never over the peak. | The explanation. |
| The fall at a break never gives a yield. | This is proved only for the breaks that the page recognizes. The curve ends just where "The break" says, and every yield comes before that. The stress never climbs back to where the curve ended. A last step from half of the peak or more to nothing is always a break, for a peak of 1 kPa or more. | That it recognizes real breaks, on generated pulls that break in 1 to 150 steps. Those that it misses can give a yield, and "A doubtful yield" lists the ones that can give a verdict too. |
| A slipped gauge is pointed out. | Nothing. | That a jump either way on the straight rise of a generated pull gets one warning, as a spike or a dropout does. That a jump back of 2% of strain or more is pointed out anywhere from the yield to the break. That yielding, a plateau, slack, slight noise, a coarse gauge, unloading, a change in the rate of logging and whatever follows a snap aren't taken for slips. A forward slip can be missed once the curve has bent over. |
| The curve's elongation follows its rule. | It's the permanent strain at the curve's last reading, by the window's own fit, and never under 0%. There's none just when there's no line, or a slip or a spike was found. It's a lower bound just when no break was found, or the last reading is one of three in a row with the same extension. | Finding the slips and spikes. |
| Once a final gauge length is entered, no window or exclusion changes the elongation that's judged. | It then depends on the dimensions and the pieces alone, as the reduction of area always does. Both are as "The broken pieces" says, and pieces that are too short don't fall back on the curve. | |
| Measuring the pieces changes no reading, stiffness, yield or peak, and no other specimen. | It changes nothing else that's kept for any specimen. The only other edit that changes the measurements is a switch between round and flat, which clears just the neck's. | That the stiffness, yield and peak then come out the same. |

### Verdicts

| Rule | Proved | Only tested |
|-|-|-|
| A verdict follows from the limits. | It's a pass just when there's a limit, and every figure with a limit exists, isn't doubtful and meets it. One broken limit is a fail. The figures judged are those worked out above, with the highest reading that isn't excluded as the peak. Elongation and reduction of area have no say without a limit on one of them. Limits, the tick box, the offset, dimensions, windows and pins stay as you set them. | |
| A doubtful yield never passes or fails a specimen. | A yield is doubtful just when "A doubtful yield" says so, and the verdict is then the same as with no yield. Any other yield is judged. If the force only falls after the peak, and the specimen stretches no further, a yield in that fall meets and breaks no limit. | That exactly 0.5 points of further strain is enough in each unit. |
| An elongation that's only a lower bound never fails a specimen. | With a lower bound, a specimen fails only if it would with no elongation. So the curve's figure fails nothing if no break was found, or if the gauge stands still from the curve's last two readings on. An elongation that isn't a lower bound, or a reduction of area, fails if it's short of its limit after any rounding. | |
| Switching units or the display's rounding never changes a verdict. | The verdict, and the finding on each limit, are the same in any units and to any number of figures, with "Round before judging" ticked or clear. US units are converted by their true sizes. With the box clear, a figure that equals its limit passes in either system. The compiler also checks that the rules and the saved work can't read the display's settings, and that their controls save nothing else. | That each field converts by the right unit. That a pull gets the same verdicts in any units that it's recorded in, and the same break and map in lbf as in kip. |
| Figures are rounded before judging only while the box is ticked. | With it clear, figures are judged as found. With it ticked, no limit or stiffness is rounded, and any other figure moves by at most half of its step. So the box can only change a finding that's within 0.5 MPa of its limit, or 0.25 points for elongation, or 0.5 for reduction of area. Those bounds hold up to 10,000 GPa or 10,000,000%, give or take 0.00001. The other rules here hold either way. Ticking changes no specimen, limit, offset or standard, and no other test's box. A new test's box is clear. | The rounding itself: that a figure lands on the nearest step, and from halfway on the even one. Telling a limit in ksi from one in MPa, on generated limits in ksi and on every limit of up to 5000 MPa with two decimals. That ticking leaves the figures and plausible windows on the page as they were. |
| The map shows what each plausible window would give. | It has every plausible window between the readings that it tries, once, and no other. Each has the figures that choosing it would give, and their verdicts are counted correctly. A verdict "survives" just when the map isn't sampled, has windows, and they all agree, and no plausible window can then give another verdict. "No plausible window agrees" and "No window is plausible" are as certain. The knee comes from the steepest of the first rise and a fixed set of straight stretches. A sample follows the load through as many levels of stress as fit in 120 readings. | That a sample is fine enough. A plausible window that begins or ends between the sampled readings isn't tried, and could disagree. Which window is suggested. |
| A rough or short elastic rise doesn't make the hardening plausible. | No plausible window ends beyond the knee, and the knee never comes from a line that's gentler than the first rise's. | Finding the first rise. That on generated pulls within its limit, with 3 to 61 readings on the rise, the knee and every window that's offered end before the hardening, and the opening yield is within 10% of the true one. |

## The code

| In site/src | What it has |
|-|-|
| rules/ | The mechanics, the verdict and the parser, with their claims. final_fall.stet and least_squares.stet only state rules for the proofs, and never run |
| samples/ | The invented tests |
| words/ | Units, rounding, and the working as text |
| drawing/ | The geometry of the chart, the map and the histogram |
| state/, views/ | What the page remembers, and what it draws |

It uses Stet's look, data table, undo, editing, uploads, icons, dialog, toasts, tabs, popover, tooltips, shortcuts and range slider. These parts were left out:

- extra/zoomable scales a picture along with its labels, and takes drags for panning. The chart needs fresh rulers, and its drags move the window.
- extra/panes fills a parent of fixed size, where this page scrolls and reflows to one column.
- widgets/combobox would add nothing to lists as short as these.
