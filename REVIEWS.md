# Reviews

## 2027-01-08, of 070e037

I pasted sheets with settings, footers, local number formats and the same pull twice, and pulls with faults at each stage. I also tried mistyped limits, undo, two tabs, full and cut-short storage, a phone, and two noisy pulls of 20,000 readings. Eight generated pulls, in assorted units, gave the same map counts and extreme yields as a separate Python model, with "Round before judging" clear and ticked. 4,000 odd pulls gave no panic in the working. I found no bug in the rounding, and none that belies a claim.

Each case below is a flat specimen, 5 mm by 2 mm, with a gauge length of 100 mm. "The pull" has 18 readings in (N, mm): (0, 0), (300, 0.015), … (3000, 0.15), and then (3548, 0.3), (3548, 0.6), (4600, 5), (5000, 12), (4600, 18), (4200, 20.01) and (0, 23). Its peak is 500.0 MPa and its elongation 19.80%.

### Bugs, worst first

**1. A summary or a setting is taken for a reading, and turns a fail into a pass.**

Paste the pull under `Time (s),Force (N),Extension (mm)`, as `0,0,0`, `1,300,0.015` and so on. It fails both limits below, as it should. Then add one line.

| Line | Limit | What the page did |
|-|-|-|
| `Maximum,5000,23` at the end | Elongation at least 22 | "At least 22.75%", Pass, and "The pass survives". It calls the real break a dropout. |
| `Total,46996,80.135` at the end | Peak at least 510 | 4700 MPa, Pass, and "The pass survives", with no warning. |
| `Range,10000,25` just under the headings | Peak at least 510 | 1000 MPa and Pass, though it says that no window is plausible. |

The right answer is to refuse the line by its number, or to pass over the last one as a setting. README.md says that a line which doesn't read like the others is refused, and these have a word where every other line has a time. The dialog says "Found 19 readings" instead. The readings table has no time column, so the word is never seen again. Under two columns, `Maximum,5000` is refused.

**2. A gauge that jumps back late in the pull gets no warning, and fails a good specimen.**

With "Elongation at least 19", which the pull passes:

- Make the last three readings (4600, 8), (4200, 10.01) and (0, 13), so that the extension goes back from 12 mm to 8 mm at 92% of the peak load. The page gives a plain 9.800%, Fail, and "The fail survives".
- Or end the pull with (4200, 20.01), (4200, 0) and (0, 0), as when the gauge drops off just before the break. The page gives a plain 0%, Fail, and "The fail survives".

The right answer is a warning, no elongation and no verdict. README.md says that an apparent slip in either direction is pointed out and leaves no elongation, and it lists misses only for forward slips. The page does just that if the same 10 mm slip comes one reading earlier, or if the second case has (4200, 0.01) before its last reading.

**3. Points between thousands, beside decimal commas, divide the larger forces by 1,000.**

Paste the pull under `Force (N);Extension (mm)` as a German spreadsheet writes it, with four decimals: `0;0,0000`, … `900;0,0450`, `1.200;0,0600`, … `5.000;12,0000`, … `0;23,0000`. Enter "Peak at least 470". Tabs give the same result.

The right answer is 500.0 MPa and a pass, or else a refusal. README.md says that "1.000" is one, but also that a comma groups thousands if any reading has a point, so `0,0600` can't be read. The page takes both marks as decimal marks on the same line. It finds 18 readings, has the specimen break after reading 4, and gives 90.00 MPa, no yield and Fail. With three decimals, the same sheet is refused.

### For the owner to decide

README.md names these gaps, and each could mislead a technician. Unless it says otherwise, a verdict below comes with "The pass survives" or "The fail survives", and no warning.

- **A brittle break can pass on yield.** After reading 11, (3000, 0.9) and (0, 1) give a yield of 300.0 MPa, which meets 290. A slow tear, (2800, 0.4), (2600, 0.7), (2400, 1), (2200, 1.3) and (0, 1.4), gives 284.6 MPa, which meets 280, with a caution only in the yield's working.
- **Elongation can pass wrongly.** Adding 5 mm from reading 14 on gives 24.80%. A gauge that flies open after reading 17, at (3900, 25), (3900, 26) and (0, 27), gives 25.81%. Both meet 22. A column headed "Crosshead travel (mm)" is taken for the gauge.
- **Elongation can fail wrongly.** Unloading after reading 14 gives a plain 4.770%, and a gauge that jitters by 1 µm from there gives 4.751%. Excluding reading 17 gives a plain 17.77%. A drop after reading 11 to a plateau at 1400 N, out to 20 mm, gives 0%.
- **A missed glitch can settle the verdict.** (1000, 0.2) and (900, 0.26) after reading 11 give a yield of 92.31 MPa, which fails 350. A last reading of (6000, 23) meets "Peak at least 510", and the only warning calls the break a dropout.
- **A heading can give the wrong scale.** "Load N x10" is read as N, and "Extension 0.001 in" as inches. `Load cell (kN),Instron` above `Load,Extension mm` gives kN. The dialog shows the units that it took, and asks nothing. A first reading of `O,0` is dropped.
- **A sampled map misses a little.** On the tests' `finely_logged` pull, its highest yield is 245.97 MPa, and readings 109–162 give 246.04. The page does say that it's a sample.
- **Work can be lost.** Saved work that's cut short is all set aside, and the page says so but offers no way back to it.

README.md doesn't name these:

- **A removed specimen can't be brought back once another tab opens a different test,** since that clears the undo history.
- **A pull that stops while the force is still rising fails on its peak.** Readings 1–14 fail "Peak at least 470" at 460.0 MPa, and "The fail survives". Only the peak's working says that the specimen may be stronger. An elongation that's cut short gives no verdict.
- **Ctrl+Z in a field undoes only its text, until the focus leaves.** In "Borderline stainless", enter 230 for "Yield at least", and press Enter and Ctrl+Z. The field reads 240, and the yield of 239.8 MPa still passes.
- **Entering a limit again changes its step only if the digits differ from those shown.** In "Borderline stainless" in US units, typing 34.80906 over 34.80906 keeps steps of 1 MPa.

## 2027-01-08, of 143a298

I looked where the review above didn't: how the knee is found on coarse or noisy pulls, touch and interrupted drags, fields in English and German, ticks in the table, files, and pulls with holds, loops and odd tails. I didn't try its three bugs again, and the code hasn't changed since.

These were sound: dragging straight after typing a limit, Ctrl+Z in the paste dialog, an unloading loop, readings after the break, and a tab that comes back by Back or from being frozen after another has saved. With seven sisters of 20,000 readings, no step took much over two seconds. Six of them fit in storage, and the page says when it can't save.

The specimen and "the pull" are as above.

### Bugs, worst first

**1. The hardening after yield is taken for the elastic line, and a weak specimen's pass "survives".**

Paste one of the rises below, then (2500, 0.3), then (2500 + 150k − 2k², k) for k = 1 to 35, and then (5000, 38) and (0, 39). Enter "Yield at least 300". Every rise is the same 200 GPa line up to (2400, 0.12), so the yield is about 250 MPa, and fails.

| The rise | What the page did |
|-|-|
| 49 readings, (0, 0), (50, 0.0025), … (2400, 0.12) | 200.0 GPa, 250.5 MPa and "The fail survives", which is right. |
| The same, with each extension rounded to 0.01 mm, halves up | It picks readings 51–57, from 1% to 7% of strain, and calls them "Plausible". It gives 1.340 GPa, **359.0 MPa, Pass, and "The pass survives"**, with no warning. |
| The same, unrounded, but 3 µm under and over by turns | The same wrong pass. |
| 4 even readings | The same wrong pass, from readings 6–12. |
| 6 even readings | 250.5 MPa and Fail, but "It depends on the line", with 6 of 9 windows passing. With 7 readings, the fail survives. |

On the second row, setting the window to readings 1–49 by hand gives 250.6 MPa and Fail, and the page answers "No plausible window agrees". The window that it picks also gives an elongation of 19.52% for 37.75%, which fails "Elongation at least 30".

The right answer is a fail, with "No window is plausible" where the rise is too rough or too short. No technician would fit a line that starts beyond the yield. README.md says that a plausible window ends by the knee, which is "the 0.2% yield of the curve's steepest straight stretch". On the last row, readings 1–6 are exactly straight, and the page itself calls them plausible, yet it puts the knee at reading 15 and 357.2 MPa. A smooth pull of 329 readings, like annealed stainless, also passed wrongly, with a gauge that reads to 0.01 mm or has 2 µm of random noise.

**2. After an interrupted touch on the slider, the page shows one window, and pins and saves another.**

On a touch screen, open "Borderline stainless", whose window is 9–40 and fails. Drag the slider's "Last reading" to 61, and have the touch interrupted, as an incoming call does (`tab.cancel_touch()`).

The page stays at 9–61, 242.5 MPa and Pass, even a minute later, and the download says so too. But Undo is disabled, and a reload gives 9–40 and Fail. "Pin this one" pins "9–40, 239.8 MPa, Fail", and the pass vanishes.

The right answer is to abandon the drag, as the chart and the map do, or else to keep it. A pin should be of the window that's on show.

### For the owner to decide

Unless it says otherwise, a verdict below comes with "The pass survives" or "The fail survives", and no warning.

- **One wild extension near the break passes on elongation.** Put (4400, 50) after the pull's reading 16. The page gives a plain 49.78%, which meets 22, though the next reading is back at 20.01 mm. README.md says that late slips can be missed.
- **The crosshead can be chosen over the extensometer.** Under `Time (s),Crosshead extension (mm),Load (N),Extensometer (mm)`, with the crosshead 1 mm further for each 5000 N, the pull's stiffness is 40.00 GPa, and fails 190. The dialog shows the column that it took, and asks nothing.
- **A load cell that wasn't zeroed, or that tops out, settles the verdict.** With 400 N added to every reading, even the first and the last, the pull meets "Peak at least 510" at 540.0 MPa. With four readings in a row capped at 4600 N, it fails 470.
- **A pasted specimen is lost by one Undo too many,** if another test is then opened, since that clears Redo.
- **Scrolling a phone from the slider moves the window, and saves it.** In "Borderline stainless", one upward swipe changed 9–40 and Fail to 9–87 and Pass. It's marked "Not straight", and can be undone.
- **Round and then Flat replaces the thickness with the width.** The pull's 5 by 2 becomes 5 by 5, and its peak 200.0 MPa. The paste dialog does the same.
- **Ticks are dropped when another list is shown.** Tick readings 3 and 12, and choose "Behind this result". "Exclude ticked" then excludes just one, and going back to "All" instead shows 3 clear.
- **Files.** A UTF-16 file, such as a spreadsheet's "Unicode text", is refused with "This needs at least 5 lines". Of two files that are dropped together, only the last is read, and the page doesn't say so.
