/* The row of results, and their arithmetic. */
.step-stress, .step-strain, .step-peak { --ink: var(--curve); }
.step-slack, .step-stiffness { --ink: var(--fit); }
.step-offset_yield { --ink: var(--offset); }
.step-elongation, .step-reduction { --ink: var(--ductility); }

.steps {
  display: grid;
  grid-template-columns: repeat(7, minmax(0, 1fr)) repeat(2, minmax(0, 1.25fr));
  gap: 10px;
  width: auto;
  height: auto;
  padding: 0;
  border: 0;
  background: none;
  box-shadow: none;
  overflow: visible;
  counter-reset: step;
}

.steps [role="tab"] { display: block; height: auto; margin: 0; padding: 0; border: 0; border-radius: 10px; box-shadow: none; counter-increment: step; }
.steps [role="tab"]::after { content: none; }

.step {
  position: relative;
  display: grid;
  padding: 7px 12px;
  border: 1px solid var(--edge);
  border-radius: 10px;
  background: var(--panel);
  line-height: 1.35;
  text-align: left;
  container-type: inline-size;
  transition: border-color 0.15s, box-shadow 0.15s;
}

.step > * { min-width: 0; }
.step:hover { border-color: color-mix(in srgb, var(--ink) 50%, var(--edge)); }
.step-name { color: var(--dim); font-size: 12px; }
.step-name::before { content: counter(step) " › "; font-family: var(--mono); font-size: 11px; }

/* A long figure shrinks to fit, so that the row keeps its height during a drag. */
.step strong {
  color: var(--ink);
  font: 600 min(20px, 160cqw / max(var(--characters), 9)) / 27px var(--mono);
  text-shadow: 0 0 14px color-mix(in srgb, var(--ink) 55%, transparent);
}

.step small { overflow: hidden; color: var(--dim); font-size: 11.5px; font-weight: 400; text-overflow: ellipsis; }
.step .doubt { color: var(--fit); font-weight: 600; }
.step .basis { color: var(--ink); font-weight: 600; }
.step .rounded { position: absolute; top: 7px; right: 8px; color: var(--ink); font-size: 11.5px; font-weight: 600; }

[aria-selected="true"] > .step {
  border-color: var(--ink);
  background: color-mix(in srgb, var(--ink) 9%, var(--panel));
  box-shadow: 0 0 16px -5px var(--ink);
}

.arithmetic { gap: 6px; margin: 0; container-type: inline-size; }
.story { font-size: 13px; line-height: 1.45; }
.sums { display: grid; grid-template-columns: auto auto 1fr auto; gap: 0 14px; margin: 0; }
.sums > div { display: grid; grid-column: 1 / -1; grid-template-columns: subgrid; align-items: baseline; padding: 4px 0; border-top: 1px solid var(--edge); }
.sums dt { color: var(--dim); font-size: 12.5px; }
.sums dd { margin: 0; font-size: 12.5px; font-variant-numeric: tabular-nums; }
.sums .formula { color: var(--dim); }
.sums .answer { font-family: var(--mono); text-align: right; }
.sums > :last-child .answer, .step-verdict .answer { color: var(--ink); font-weight: 600; }

@container (max-width: 600px) {
  .sums { grid-template-columns: 1fr auto; }
  .sums .formula { text-align: right; }
}

@media (max-width: 1379px) {
  .steps { gap: 6px; }
  .step { padding-inline: 8px; }
}

@media (max-width: 1259px) {
  .step-name::before { display: none; }
}

@media (800px <= width < 1000px) {
  .steps { grid-template-columns: repeat(5, minmax(0, 1fr)); }
  .steps > :last-child { grid-column: span 2; }
}

@media (max-width: 799px) {
  .steps { grid-template-columns: repeat(3, minmax(0, 1fr)); gap: 5px; }
  .step { padding: 5px 7px; }
  .step-name { font-size: 11px; }
  .step small { display: none; }
  .step .rounded { top: 5px; right: 5px; font-size: 11px; }

  /* These captions have to stay. They sit on the card's edge, so the row keeps its height. */
  .step :is(.doubt, .basis) { display: block; position: absolute; bottom: -6px; left: 4px; padding-inline: 3px; border-radius: 4px; background: var(--panel); line-height: 1.1; }
}
