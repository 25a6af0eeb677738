/* Plots, with their rulers, traces and markers. */
.chart {
  display: grid;
  grid-template:
    ". top ." 34px
    "left plot right" clamp(270px, 100dvh - 566px, min(640px, 85vw))
    ". bottom ." 36px / 54px minmax(0, 1fr) 50px;
}

.plot, .grid { grid-area: plot; }
.plot { position: relative; border: 1px solid var(--edge); user-select: none; }
.plot > svg { position: absolute; inset: 0; width: 100%; height: 100%; overflow: hidden; }
.grid { width: 100%; height: 0; min-height: 100%; background: radial-gradient(at 40% 40%, #08151f, var(--screen)); }
.grid path { stroke: #13212f; vector-effect: non-scaling-stroke; }

.haze, .halo, .core, .dots {
  fill: none;
  stroke: var(--ink);
  stroke-linecap: round;
  stroke-linejoin: round;
  vector-effect: non-scaling-stroke;
}

.haze { stroke-width: 13; opacity: 0.06; }
.halo { stroke-width: 6; opacity: 0.15; }
.core { stroke-width: 1.4; }
.dots { stroke-width: 3.4; }
.dots.fit { stroke-width: 5; }
.lit, .lit-halo { --ink: var(--bright); }
.dots.lit { stroke-width: 5.5; }
.dots.lit-halo { stroke-width: 15; opacity: 0.2; }
.dots.excluded { --ink: var(--fail); stroke-width: 10; }
.dots.hollow { --ink: var(--screen); stroke-width: 6; }
.after-break { --ink: #61758a; stroke-width: 5; }

.axis { position: relative; color: var(--dim); font-size: 11px; line-height: 1.2; }
.axis > span { position: absolute; white-space: nowrap; }
.tick { font-family: var(--mono); font-size: 10.5px; }
.axis-left { grid-area: left; }
.axis-right { grid-area: right; }
.axis-top { grid-area: top; }
.axis-bottom { grid-area: bottom; }
.axis-top, .axis-right { color: #70869c; }
:is(.axis-left, .axis-right) .tick { bottom: var(--at); translate: 0 50%; }
:is(.axis-top, .axis-bottom) .tick { left: var(--at); translate: -50%; }
:is(.axis-left, .axis-right) .axis-title { top: 50%; translate: 0 -50%; writing-mode: vertical-rl; }
:is(.axis-top, .axis-bottom) .axis-title { left: 50%; translate: -50%; }
.axis-left .tick { right: 6px; }
.axis-right .tick { left: 6px; }
.axis-top .tick { bottom: 4px; }
.axis-bottom .tick { top: 5px; }
.axis-left .axis-title { left: 0; rotate: 180deg; }
.axis-right .axis-title { right: 0; }
.axis-bottom .axis-title { bottom: 0; }

.marker {
  position: absolute;
  z-index: 1;
  width: 16px;
  height: 16px;
  border: 2px solid var(--ink);
  border-radius: 50%;
  box-shadow: 0 0 12px var(--ink);
  translate: -50% -50%;
  pointer-events: none;
}

.marker span {
  position: absolute;
  top: calc(24px + var(--drop, 0px));
  left: -2px;
  padding: 1px 5px;
  border-radius: 4px;
  background: #04080dcc;
  color: var(--ink);
  font: 12px var(--mono);
  white-space: nowrap;
}

.marker:is(.above, .flipped) span { top: -22px; }
.marker.below span { top: max(28px, 24px + var(--drop, 0px)); }
.marker.flipped span { right: 12px; left: auto; }

/* The yield's label drops under the limits' if it's on their side, or if the chart is narrow. */
.chart .plot { container-type: size; }
.limit-line.far ~ .marker.flipped span { --drop: calc(var(--clearance, 0) * 1cqh); }

@container (max-width: 520px) {
  .marker span { --drop: calc(var(--clearance, 0) * 1cqh); }
}

.guide { position: absolute; color: var(--dim); font: 10.5px / 16px var(--mono); }
.guide span { position: absolute; white-space: nowrap; }
.guide.across { inset-inline: 0; border-top: 1px dashed; }
.guide.down { inset-block: 0; border-left: 1px dashed; }
.guide.reading { color: var(--bright); }
.guide.limit-line { border-color: #8da2b877; }
.limit-line span { z-index: 1; bottom: 1px; left: 6px; -webkit-text-stroke: 4px var(--screen); paint-order: stroke; pointer-events: none; }
.limit-line.far span { right: 6px; left: auto; }
.limit-line .under { top: 0; }
.slack-band { inset-block: 0; border-inline: 1px solid #ffc75a66; background: #ffc75a1c; color: var(--fit); }
.slack-band span { top: 2px; left: calc(100% + 5px); }

.sister { opacity: 0.55; }
.sister .core { stroke-width: 1; }
.pinned { --ink: var(--offset); stroke-width: 1; stroke-dasharray: 3 5; opacity: 0.8; }

.flag {
  display: inline-block;
  width: 15px;
  border-radius: 4px;
  background: var(--offset);
  color: var(--screen);
  font: 700 11px / 15px var(--mono);
  text-align: center;
}

.plot .flag { position: absolute; box-shadow: 0 0 0 2px var(--screen); translate: -50% -50%; pointer-events: none; }

.legend { display: flex; flex: 1; flex-wrap: wrap; gap: 0 12px; margin: 0; padding: 0; font-size: 12px; }
.legend li { display: flex; align-items: center; gap: 6px; margin: 0; color: var(--dim); }
.legend li::before { content: ""; width: 14px; height: 2px; background: var(--ink); }
.legend .lit::before { width: 6px; height: 6px; border-radius: 50%; box-shadow: 0 0 6px 1px; }
.legend .excluded::before { width: 10px; height: 10px; border: 2px solid var(--fail); border-radius: 50%; }
.legend .after-break::before { width: 6px; height: 6px; border-radius: 50%; }

@media (max-width: 560px) {
  .chart { grid-template-columns: 44px minmax(0, 1fr) 0; }
  .axis-right { display: none; }
  .legend { flex-basis: 100%; order: 1; }
}
