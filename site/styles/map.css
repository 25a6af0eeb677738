/* The second opinion, and its map of windows. */
.second-opinion { gap: 8px; }
.inked { color: var(--ink); }

.opinion { min-height: 68px; }
.opinion strong { color: var(--ink); font-size: 19px; text-shadow: 0 0 18px color-mix(in srgb, var(--ink) 50%, transparent); }
.opinion p { font-size: 13px; line-height: 1.45; }
.standing-contested, .standing-overruled, .standing-sample_disagrees { --ink: var(--fit); }
.standing-unopposed, .standing-sample_is_empty { --ink: var(--undecided); }

.fault { padding: 5px 9px; border-left: 3px solid var(--fit); background: #ffc75a14; font-size: 12.5px; line-height: 1.4; }

.votes { display: flex; gap: 3px; margin: 0; padding: 0; list-style: none; }
.votes li { flex-basis: 0; margin: 0; padding: 3px 6px 0 0; border-top: 5px solid; color: var(--ink); font: 12px var(--mono); white-space: nowrap; }

/* Its height is fixed, so that it holds still under a drag while the words around it change. */
.map {
  display: grid;
  grid-template:
    "left plot" clamp(280px, 100dvh - 522px, min(680px, 85vw))
    ". bottom" 36px / 48px minmax(0, 1fr);
}

.cells { overflow: clip; overflow-clip-margin: 7px; background: var(--screen); cursor: crosshair; touch-action: none; }
.cells path { fill: var(--ink); }
.cells .is-undecided { fill-opacity: 0.6; }
.shade-0 { opacity: calc(0.5 + var(--lift, 0)); }
.shade-1 { opacity: calc(0.66 + var(--lift, 0)); }
.shade-2 { opacity: calc(0.83 + var(--lift, 0)); }

/* A failing cell is smaller too, for anyone who can't tell it by its color. */
.cells .is-failed { --lift: 0.22; stroke: var(--screen); stroke-width: 0.14; }

.sight {
  position: absolute;
  width: 17px;
  height: 17px;
  border: 2.5px solid var(--bright);
  border-radius: 50%;
  box-shadow: 0 0 0 2px var(--screen), 0 0 14px 2px var(--bright);
  translate: -50% -50%;
  pointer-events: none;
}

.sight.off { border-style: dotted; }
.sight::before, .sight::after { content: ""; position: absolute; background: #ffffff40; }
.sight::before { inset: calc(50% - 0.5px) -100vmax; }
.sight::after { inset: -100vmax calc(50% - 0.5px); }

.map-key { position: absolute; right: 8px; bottom: 6px; margin: 0; padding: 0; color: var(--dim); font-size: 11px; pointer-events: none; }
.map-key li { display: flex; align-items: center; gap: 6px; margin: 0; }
.map-key li::before { content: ""; width: 10px; height: 10px; }
.map-key .yours::before { border: 2px solid var(--bright); border-radius: 50%; }
.map-key .near::before { background: linear-gradient(90deg, var(--fail) 50%, var(--pass) 0); opacity: 0.5; }
.map-key .blank::before { border: 1px solid #3a4d62; }
.readout { overflow: hidden; text-align: center; text-overflow: ellipsis; white-space: nowrap; }
.readout.long { min-height: 2lh; white-space: normal; }

.spread { display: grid; gap: 6px; margin-top: 4px; }
.histogram { position: relative; height: 64px; margin-bottom: 14px; padding-top: 16px; border-bottom: 1px solid #3a4d62; }
.histogram svg { display: block; width: 100%; height: 100%; }
.histogram path { fill: var(--ink); opacity: 0.85; }
.rule { position: absolute; inset-block: 0; border-left: 1px dashed; color: var(--dim); font: 11px / 14px var(--mono); }
.rule span { position: absolute; left: 4px; white-space: nowrap; }
.rule.flipped span { right: 5px; left: auto; }

/* A second limit's label gets a row of its own, since the two can be close. */
.histogram:has(.limit + .limit) { margin-top: 14px; }
.rule.limit + .limit { top: -14px; }

.rule.own { inset-block: 16px -15px; border-left: 2px solid; color: var(--bright); }
.rule.own span { bottom: 0; }
.extremes { display: flex; flex-wrap: wrap; justify-content: space-between; gap: 4px; }

.plausibility { --popover-width: 23rem; font-size: 13px; }
.plausibility .segmented { margin-bottom: 10px; }
.plausibility ul { margin: 6px 0; padding-left: 18px; list-style: disc; }
