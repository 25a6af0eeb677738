/* The fitting window, on the chart and under it. */
.grips { position: absolute; inset: 0; overflow: clip; cursor: crosshair; }
.window-box, .grip { position: absolute; cursor: grab; touch-action: none; }

.window-box {
  margin: 0 -14px;
  border: 1px solid #ffc75a55;
  border-radius: 3px;
  background: #ffc75a14;
}

.window-box:hover { background: #ffc75a24; }

.grip {
  width: 17px;
  height: 17px;
  border: 2.5px solid var(--fit);
  border-radius: 50%;
  background: #04080d88;
  box-shadow: 0 0 10px var(--fit);
  translate: -50% -50%;
}

/* This gives a finger more to hit. */
.grip::before { content: ""; position: absolute; inset: -10px; }

.grip span {
  position: absolute;
  top: -4px;
  left: 26px;
  padding: 0 7px;
  border: 1px solid #ffc75a66;
  border-radius: 10px;
  background: #1d1809;
  color: var(--fit);
  font: 11px / 18px var(--mono);
  white-space: nowrap;
}

.grip.flipped span { right: 26px; left: auto; }
.grip:hover span { background: #3a2f10; }

.window-bar { display: flex; flex-wrap: wrap; align-items: center; gap: 2px 10px; }
.window-slider { flex: 1 0 100%; }
.window-span { color: var(--fit); font: 12.5px var(--mono); }
.straightness { color: var(--dim); font: 12.5px var(--mono); }
