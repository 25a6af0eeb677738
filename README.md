# Tensile Test Working

This page turns a tensile test's raw readings into stiffness, yield, peak strength and ductility, and holds them against your limits. Two technicians can get different yields from the same pull, because each picks a different stretch of the curve as straight. The page calls that stretch the **window**. It shows every step of its working, and whether the verdict would survive somebody else's window.

It runs in the browser with no server, and saves your work there. It's written in Stet, whose pages are experimental, and it has been tried only in Chromium.

## Start it

You need Stet, and Node 22.15 or later. Run this in the project's folder, and open the address that it prints:

    stet run --watch

The page opens on the first of six invented tests, each of which is awkward in its own way.

## Judge a specimen

1. Click **Paste readings**, and paste these lines.

   ```
   Force (N),Extension (mm)
   0,0
   300,0.015
   600,0.03
   900,0.045
   1200,0.06
   1500,0.075
   1800,0.09
   2100,0.105
   2400,0.12
   2700,0.135
   3000,0.15
   3548,0.3
   3548,0.6
   4600,5
   5000,12
   4600,18
   4200,20.01
   0,23
   ```

2. Choose **Flat**, and enter a width of 5 mm, a thickness of 2 mm and a gauge length of 100 mm. Click **Work it out**.
3. Type 350 in the field **Yield at least**, and press Enter.

The page picks readings 1–11 as the window, and the top row shows these results.

| Stiffness | Offset yield | Peak strength | Elongation | Verdict |
|-|-|-|-|-|
| 200.0 GPa | 354.8 MPa | 500.0 MPa | 19.80% | Pass |

The map beside the curve says "The pass survives", because all 28 plausible windows pass too. With a limit of 355, the specimen fails. Tick **Round before judging**, and it passes again, since 354.8 MPa rounds to 355.

From there, you can look further:

- **Select a result** to see its arithmetic and light the readings behind it.
- **Drag the gold window** by either end or by its middle, or use the slider under the chart. Escape abandons a drag, and Ctrl+Z undoes a change.
- **Click a cell of the map** to try that window. Each cell is a plausible window, colored by its verdict. The invented "Borderline stainless" has both passes and fails.
- **Enter the broken pieces' measurements** under the dimensions, if you have them.
- You can also exclude suspect readings, pin interpretations, overlay sister specimens, and download the working.

## What you can rely on

These things are **proved** for every input:

- No edit alters a raw reading, and an excluded reading is never used.
- The yield is where the offset line first meets the curve. If it never does, there's no yield.
- A specimen passes just when it has a limit, and every figure with a limit exists, isn't doubtful and meets it.
- Switching the units or the display's rounding never changes a verdict.
- If the map says that a verdict survives, no plausible window gives another.

These things are **only tested**:

- The page reads the numbers in your sheet correctly, and tells its headings from other text.
- It recognizes real breaks, and finds the elastic rise, slips, spikes and dropouts.
- Its figures are close to exact arithmetic, and are rounded to the nearest step when you ask for that.
- It draws, explains, downloads, saves and undoes what it should, and doesn't crash.

No proof says that your readings are sound, so read the next section before you rely on a verdict. [The full rules](#the-full-rules) come after that, and then [what's proved, rule by rule](#whats-proved-rule-by-rule).

## What can give a wrong verdict

Every window can agree on a verdict that's wrong for one of these reasons. The page gives no warning of them, unless that's said below.

**The sheet can be misread.** Check the dialog's preview, columns and units.

- A summary passes for a reading under a column of names, or with a number or a dash for its label.
- A first reading that's mistyped as "O,0" passes for a setting, and is dropped.
- Points between thousands pass for decimal marks if no comma gives them away, as in "1.200;60".
- A factor outside brackets is passed over, so "Load N x10" is read as N, and "Extension 0.001 in" as inches.
- A setting or a remark can pass for a heading. "Load cell (kN),Instron" gives kN to a column that names no other unit, and holds back one that's headed "N".
- "Crosshead extension" can be chosen over "Extensometer". Crosshead travel is always taken for the gauge's extension, though it includes stretch from outside the gauge length.

**The force can be wrong.**

- A load cell that wasn't zeroed, or that tops out, is taken at its word.
- A pull that stops while the force is still rising can fail on its peak. Only the peak's working says that the specimen may be stronger.
- A spike or a dropout is missed if it lasts over 10 readings, or lasts several with no steady load around them, or is right at an end of the pull. A high last reading then becomes the peak, and the break before it is called a dropout.
- A spike that's pointed out still counts until you exclude it. It can be the peak, and can move the knee, which changes the plausible windows. A very coarsely logged peak can pass for a spike.

**A fall can pass for a yield.** Exclude its readings.

- The page misses a break in small steps that ends at half of the peak or more, because the logging stopped or the rest is excluded. It misses one that's as gentle as necking, as in a slow tear or when the gauge flies open. It also misses the part of a fall before a pause, a repeated force or a bounce.
- A yield in such a fall is usually marked doubtful. But if the gauge opens by another 0.5% of strain before the curve ends, that yield is judged, with only a caution in its working.
- There's no caution for a fall before the highest reading, such as a dropout, or for a break in which the gauge jumps while the force still reads its peak.

**A slip can be missed,** and then counts as strain.

- The page misses a slip that's too small for [its rule](#faults), or is spread over several readings.
- It misses a jump back as the force lets go, and so a wild extension straight before the snap. Few readings or much slack before the knee hide longer jumps.
- It misses a jump forward at the very start, at the knee, or once the curve has bent over.
- Noise can hide a slip or pass for one, if it comes near 0.03% of strain or is far worse after the knee than before it.

**The curve's elongation can be wrong.** A final gauge length settles each of these.

- A final unloading passes for a break, and so does a sudden drop to a plateau that stays under half of the peak. The curve ends there, so a bar that hadn't broken gets a plain figure, and can fail.
- A removed gauge that jitters, drifts or repeats its extension only once isn't seen to have stopped. Its figure is plain, and too low.
- If a break is missed, the curve's last reading is in its fall. A gauge that flew open then makes the figure too high, even as a lower bound.
- Excluding the readings just before the break ends the curve earlier, with a figure that's still plain.

**The map can mislead.**

- The hardening can pass for the elastic line if [the first rise](#plausible-windows) isn't found. Finding it takes a yield of over a tenth of the peak, slack that's taken up by then, a reading near the top of the rise, and no slip on it. The gauge has to be out by far less than 0.2% of strain. That's tested up to 0.01%, which is a gauge that reads to 0.01 mm over 50 mm.
- On a curve that bends gradually, a window in the bend before the knee can be plausible, and gives a higher yield.
- A sampled map says that it's a sample. A plausible window between its samples isn't tried, and could disagree.

**The page can hold something other than what you meant.**

- After an interrupted touch on the window's slider, the page shows and downloads the new window, but pins and saves the earlier one.
- Scrolling a phone from the slider moves the window, and saves it.
- Ctrl+Z in a field undoes only its text, and not the limit or dimension, until the focus leaves.
- Entering a limit again changes its step of rounding only if the digits differ from those shown.
- Choosing Round and then Flat replaces the thickness with the width.
- Ticks in the table of readings are dropped when another list is shown.
- Of several files that are dropped together, only the last is read.

## Other limits

- A change in another tab, even opening a test, clears the undo history, so a removed specimen can't then be brought back. Opening a test also clears Redo, which loses a pasted specimen that was undone.
- Saved work that can't be read is all set aside, with no way back to it.
- A UTF-16 file is refused as having too few lines.
- A number with both a typeset minus sign and commas between thousands, such as "−1,234.5", is refused. It's read if it has a hyphen.

## The full rules

### Your work

All of the browser's tabs share the work, and the open specimen too. If saved work can't be read, or has a limit that's out of range, or a window or a pin that ends beyond its readings, the page starts afresh and says so. A specimen that's already saved still opens, whatever its sheet was like.

Sister specimens share their limits, offset, standard of plausibility and "Round before judging". Each has its own dimensions, broken pieces, window and exclusions. All of these are saved, and can be undone.

A **pin** keeps a window and its exclusions, and is judged by the current dimensions, broken pieces, offset and limits. A specimen can have eight. Pins, sisters and the map's windows follow all the rules below, just as the open window does.

Each dimension, and each measurement of the broken pieces, is a length from 1 µm to 100 m. Only the pieces' can be blank. A refused field goes back to what it was, except in the paste dialog. That keeps what you typed, names the field, shows no preview and adds nothing until it's mended.

### Reading a sheet

A sheet has 5 to 20,000 readings, and only its two chosen columns have to hold numbers. These lines are refused, by their number:

- A line that doesn't read like the others.
- A line just above the first reading that has a number in a cell, unless it begins with a word, as "Diameter,10" does.
- From the first reading down, a line that begins with a word or an empty cell, unless over half of those lines do. That keeps out a summary such as "Total,46996,80.135", and still takes a column of clock times or specimen names.

A point is always a decimal mark, so "1.000" is one. A comma groups thousands if any reading has a point, and is otherwise a decimal mark. If every comma could be either, as in "1,500", the sheet is refused, unless semicolons part its columns. A sheet that would need both as decimal marks, as "1.200;0,0600" does, is refused at a line.

Tension is positive, and no sign is ever flipped. A few negative readings are fine, but a sheet is refused if its chosen force column adds up to less than zero.

### Units in headings

Force can be in N, kN, kgf, lbf or kip, and extension in mm, µm or in. A sheet of bare numbers starts at N and mm.

Under any text, even a title, a chosen column gets a unit only if its heading gives one of those, as "Load (kN)" and "Force in kN" do. That goes for the first guess, and for each change of column. You're asked if the heading gives none, or two that differ, or if round or square brackets hold anything but the unit. The page then names the heading, and shows no preview and works nothing out until you pick the unit or another column.

Some words give no unit, but can contradict one. Those are common units that the page doesn't take, such as daN, kg, cm and %, ratios such as N/mm², and names that are written out, such as "kilonewtons". Any other word outside brackets is passed over.

- The last two lines above the readings are headings. So is any line higher up that splits into one cell for each column, if it has two pairs of brackets, or names both a force and an extension. Any other lone pair up there counts for its column, unless the last two lines give that column brackets of its own.
- Headings just above the readings that don't split into columns count as every column's, so you'll be asked for units. You're also asked about a column with no brackets, if a line that doesn't split has a known unit in brackets, or brackets where a unit would go, as in "Load (daN)".
- Other lines give no unit, and contradict none. Those are titles, such as "Bar 7 (annealed)", and settings with a number, such as "Gauge length (in): 2".

### Stiffness and yield

Stress and strain are engineering values. Stiffness is the least-squares slope through the window. Slack is the strain at which that line has no stress. The chart corrects for it by sliding the ruler, so the readings never move, and it lines up overlaid sisters by their own slack.

Yield is the first place, from the window's start on, where the curve comes down onto the offset line. It's interpolated between two readings.

A yield's working has a caution if the reading just after the yield comes after the peak, and is lower. Such a yield is **doubtful** unless a later reading on the curve has a strain at least 0.5 percentage points above that reading's. Exactly 0.5 is enough, in any recorded units. A doubtful yield keeps its figure and its working, which says why. It's marked wherever it's shown, and in the download.

### The break

The curve is the readings that aren't excluded, up to where the **final fall** begins. That fall would cut any offset line, so it doesn't count as a yield.

The final fall is one unbroken run of falling steps. A step belongs to it if it loses over 10% of the peak. Where the record ends under half of its peak, a step also belongs if the strain doesn't advance, or if the stress falls more steeply than 10% of the peak per 0.1% of strain. A final unloading meets this rule too, so the page says that the specimen broke or was unloaded.

It's the run in which the force goes under half of the peak for good. If necking takes the force there gently, it's the run in which it halves again, and so on, or else the run that ends the record. The search stops once the force is under zero. Gentler necking, a drop to a yield plateau and a dip that recovers stay on the curve.

### Plausible windows

A window is **plausible** if it has at least five readings, ends by the knee, and meets the chosen row of this table. This is the page's own yardstick, and isn't from a testing standard.

| Standard | Rise in stress, as a share of the knee's | R² |
|-|-|-|
| Lenient | 15% | 0.98 |
| Usual | 20% | 0.995 |
| Strict | 30% | 0.999 |

The **knee** is the 0.2% yield of the curve's first rise or its steepest straight stretch, whichever is steeper, or else its peak. Its stress is that of the highest reading up to there.

The **first rise** begins at the last reading before the force reaches a tenth of the peak. Pivot a ruler 0.2% of strain to the left of that reading, and swing it down onto the curve. The first rise ends where it touches, counting only readings that stretch further than all before them. It needn't be straight or have five readings, so a rough or short rise still sets the knee.

With up to 120 readings before the knee, the map tries every window. With more, windows begin and end at up to 120 readings, which follow the load up and down through evenly spaced stresses. The page then speaks only of the sampled windows, and never says that a verdict survives.

A new specimen opens on the plausible window whose slope is surest. If there's none, the page says so, and opens on the first rise of the readings up to the knee.

### Faults

The page points out an apparent spike, dropout or slip, and so does the download. The warning names the first, and counts the rest. It excludes nothing, and changes no figure but the curve's elongation.

A **spike** or a **dropout** stands over 10% of the peak clear of the reading on each side. One that lasts for 2 to 10 readings, or is so tall that it passes for the break, also needs two steady readings on each side.

A step is a **backward slip** if its strain goes back further than noise and springing back can account for together. Both are measured on the readings up to the knee.

- Noise is five of their ordinary steps, or 2% of their whole strain if that's more. An ordinary step is the median of those in which the gauge moves. If a tenth of them, and at least three, go back by more than that, it's how far they all go.
- Springing back is five times their whole strain, times the share of its load that the step loses. A load under 10% of the peak counts as 10%.

That holds anywhere on the curve. A jump back can itself pass for the start of the final fall, so that fall's first step counts too, if it loses no more than 10% of the peak and the next step isn't another such jump. Nothing else after the break counts. One wild extension is pointed out by the jump back from it, so the reading to exclude is then the one before.

A step is a **forward slip** if the curve rises about as steeply on both sides of it, and the step is too long for that slope.

- A line is fitted on each side, through readings that rise by over 4% of the peak. The gentler has to be at least half as steep as the other, and as the whole pull up to that step.
- The step has to gain over 0.03% more strain than the gentler line accounts for, and so leave its reading over 4% of the peak under that line.

### Elongation and reduction of area

The **curve's elongation** is the permanent strain at its last reading. That's its strain, less the slack, less its stress over the stiffness, and never under 0%. There's none without a fitted line, or while the curve has a slip or a spike, even one that the warning only counts. A dropout doesn't matter.

It's only a **lower bound**, marked "at least", if the curve has no break or the gauge had stopped. The gauge had stopped if the curve's last reading is one of three in a row with the same extension, counting readings after the break and skipping excluded ones.

With a final gauge length from the **broken pieces**, the elongation is its gain as a percentage of the gauge length, marked "measured". That replaces the curve's figure in every window, and the working shows both.

**Reduction of area** is the area lost at the neck, as a percentage of the original area. It needs the final diameter, or both the final width and thickness, and never comes from the curve. Switching between round and flat clears the neck's measurements.

Pieces that are shorter than the gauge length, or a neck with more than the original area, stay as you entered them and give no figure. The curve's isn't used in its place.

### The verdict

One broken limit is a fail. Otherwise, there's no verdict if there are no limits, or if a figure with a limit is missing. A doubtful yield counts as missing, and so does a lower bound that falls short of its limit. Anything else is a pass.

"Elongation at least" takes 0.01% to 1000%, and "Reduction at least" takes 0.01% to 100%. The other limits take 1 kPa to 10,000 GPa. While elongation has a limit, pins, sisters and the map's readout show it too.

So that a conversion can't settle an exact **tie**, two figures count as equal within one pascal, or a millionth of a percentage point. That goes for a figure and its limit, halfway between two steps of rounding, a step's fall, a window's rise, and a change of 0% in the broken pieces.

**Round before judging** starts clear. While it's ticked, each figure is rounded once, to the nearest step, and then held against its limit. From halfway it goes to the even number of steps. Rounding can fail a specimen as well as pass one.

| Figure | Step |
|-|-|
| Yield and peak | 1 MPa, or 0.1 ksi against a limit in ksi |
| Elongation | 0.5% |
| Reduction of area | 1% |

- Stiffness isn't rounded, and nor is any limit. A rounded lower bound stays a lower bound, and a doubtful yield stays doubtful.
- A limit is in ksi if it was entered in US units, with up to six decimals. Any other is in MPa, as those of the invented tests are. The units on show have no say, so to change a step, enter the limit again in the other units. The page tells the unit from the saved limit itself, so this holds for earlier work too.
- The results and the histogram's bars keep their figures as found. The verdict is marked "rounded", and its working gives each figure as found and as rounded, with its step. The map is dim where a rounded figure is near its limit.

## What's proved, rule by rule

The proofs follow the formulas as a computer rounds them, and the tests compare the figures with answers that were worked out separately. The page around the rules is only tested. That includes what its fields take, that a control changes the right specimen, and that pins, sisters and the map are given their own curves and the current settings. The ranges of readings, dimensions, limits and windows are checked as it runs.

| Rule | Proved | Only tested |
|-|-|-|
| Raw readings | If a sheet is taken, every line with cells, from the first reading down, becomes a reading, in order. Either most of them were found to begin with a word or an empty cell, or none was. No later edit changes a reading. Removing a specimen leaves the others as they were. | Finding the first reading, splitting lines, reading numbers, and telling which lines begin with a word. That a sheet in mixed number formats is refused, or read whole with one decimal mark. |
| Units in headings | A column gets a unit just when all its brackets give that unit, or with no brackets one of its words does, and no word names another. Brackets count at any height, with the exceptions above. A known unit in brackets on a line that doesn't split, and isn't a setting, makes the page ask about a column with no brackets. Bare numbers start at N and mm. | Telling headings from other lines, splitting them into words, and telling which words name other units. That an unknown unit on a line that doesn't split makes it ask too. The guess of columns. |
| Adding a specimen | A sheet with two columns and all of their numbers is taken just when both have a unit and its force doesn't add up to less than zero. It's recorded in those units, and added with the dimensions that the dialog hands over. | That those are what the fields show, that a blank or refused one holds the specimen back, and that the dialog says why. |
| Exclusions | Excluding or restoring affects just the readings named. Nothing else changes the exclusions, apart from recalling a pin. Each reading is either used, excluded or after the break, and has its own stress and strain. | That the chart and the table show them. One that's out of view is drawn on the chart's edge. |
| Edits | No edit reaches another specimen. Limits, the tick box, the offset, dimensions, windows and pins stay as you set them, and a new test's box is clear. Measuring the pieces changes nothing else, and the only other edit that touches them is a switch of section, which clears just the neck's. No edit leaves a pin beyond its readings, and a new specimen is checked for that as it's added. | That the pieces and the tick box leave the stiffness, yield and peak as they were, and the box the plausible windows. That damaged work is reported, and that work from earlier releases opens. |
| Yield | There's a line just when the window's least-squares fit rises, and it's that fit, moved by the offset. The yield follows its rule, lies between two readings, and is never over the peak. | The explanation when there's none. |
| The break | The curve ends just where its rule says, and every yield comes before that. The stress never climbs back to where the curve ended. A last step from half of the peak or more to nothing is always a break, for a peak of 1 kPa or more. | That the rule recognizes real breaks, on generated pulls that break in 1 to 150 steps. |
| A doubtful yield | A yield is doubtful just when its rule says so, and the verdict is then the same as with no yield. Any other yield is judged. If the force only falls after the peak, and the specimen stretches no further, a yield in that fall meets and breaks no limit. | That exactly 0.5 points of further strain is enough in each unit. |
| Faults | Nothing is proved. | That a slip on the straight rise of a generated pull gets one warning, as a spike or a dropout does. That a jump back of 2% of strain is pointed out anywhere from the yield to the break. That yielding, a plateau, slack, slight noise, a coarse gauge, unloading, a change in the rate of logging and whatever follows a snap aren't slips. |
| Ductility | The curve's elongation follows its rule, given the faults and the break that were found. The measured elongation and the reduction of area follow theirs, and depend on the dimensions and the pieces alone. | Finding the slips and spikes. |
| The verdict | It follows its rule, for the figures worked out above, with the highest reading that isn't excluded as the peak. Ductility has no say without a limit on it. A lower bound never fails a specimen, so the curve's figure fails nothing if no break was found, or if the gauge stands still from the curve's last two readings on. | |
| Units and the display | The verdict, and the finding on each limit, are the same in any units and to any number of figures. US units are converted by their true sizes. With the box clear, a figure that equals its limit passes in either system. The compiler also checks that the rules and the saved work can't read the display's settings, and that their controls save nothing else. | That each field converts by the right unit. That a pull gets the same verdicts in any units that it's recorded in, and the same break and map in lbf as in kip. |
| Round before judging | With the box clear, figures are judged as found. With it ticked, no limit or stiffness is rounded, and any other figure moves by at most half of its step. So it can only change a finding that's within 0.5 MPa of its limit, or 0.25 points for elongation, or 0.5 for reduction of area. Those bounds hold up to 10,000 GPa or 10,000,000%, give or take 0.00001. The other rows hold either way. | That a figure lands on the nearest step, and from halfway on the even one. Telling a limit in ksi from one in MPa, on generated limits in ksi and on every limit of up to 5000 MPa with two decimals. |
| The map | It has every plausible window between the readings that it tries, once, and no other. Each has the figures that choosing it would give, and their verdicts are counted correctly. A verdict "survives" just when the map isn't sampled, has windows, and they all agree. No other window can belie that, or "No plausible window agrees", or "No window is plausible". A sample follows the load through as many levels of stress as fit in 120 readings. | That a sample is fine enough. Which window is suggested. |
| The knee | It comes from the steepest of the first rise and a fixed set of straight stretches, and no plausible window ends beyond it. | Finding the first rise. That on generated pulls with 3 to 61 readings on the rise, the knee and every window that's offered end before the hardening, and the opening yield is within 10% of the true one. |

## The code

    stet test       # needs Chromium too
    stet prove
    stet release    # writes the site to site/dist

| In site/src | What it has |
|-|-|
| sheets/ | Reading pasted text as a recording. Start at sheet.stet, and at columns.stet for the headings and units |
| rules/ | The mechanics, the map and the verdict. Start at worked.stet, which takes a specimen to its figures, and verdict.stet, which judges them. bench.stet is what's saved |
| samples/ | The invented tests |
| words/ | The display's units and rounding, and the working as text |
| drawing/ | The geometry of the chart, the map and the histogram |
| state/ | What the page remembers, and what it works out from that |
| views/, app.stet | What the page draws. The page tests are here too, by subject, and share views/helpers.tests |

Claims stand beside the code that they're about. A `spec fn` that restates a rule is a check on that code, so keep the two independent, however alike they look. rules/final_fall.stet, rules/least_squares.stet, rules/verdict_proofs.stet and sheets/spellings.stet are only for the proofs, and never run.

The page uses Stet's look, data table, undo, editing, uploads, icons, dialog, toasts, tabs, popover, tooltips, shortcuts and range slider. These parts were left out:

- extra/zoomable scales a picture along with its labels, and takes drags for panning. The chart needs fresh rulers, and its drags move the window.
- extra/panes fills a parent of fixed size, where this page scrolls and reflows to one column.
- widgets/combobox would add nothing to lists as short as these.
