/* The console's colors, its frame and its panels. */
:root {
  color-scheme: dark;
  --font-size: 14px;
  --spacing: 3.5px;
  --radius: 7px;
  --mono: ui-monospace, "SF Mono", "Cascadia Mono", "DejaVu Sans Mono", monospace;
  --console: #05090f;
  --panel: #0b121c;
  --screen: #04080d;
  --edge: #1b2a3b;
  --dim: #8da2b8;
  --bright: #f2faff;
  --curve: #45d4ff;
  --fit: #ffc75a;
  --offset: #d79bff;
  --ductility: #ffab7a;
  --pass: #35e0a6;
  --fail: #ff6a5f;
  --undecided: #a3b1e0;

  /* These tint the controls that Stet's look draws, which wants a light color for each too. */
  --background: light-dark(#fff, #05090f);
  --card: light-dark(#fff, #0b121c);
  --popover: light-dark(#fff, #101a27);
  --muted: light-dark(#f5f7f9, #142030);
  --secondary: light-dark(#f5f7f9, #142030);
  --accent: light-dark(#f5f7f9, #182739);
  --muted-foreground: light-dark(#4a5a6a, #8da2b8);
  --border: light-dark(#dde3e9, #1b2a3b);
  --input: light-dark(#5b7189, #667d96);
}

/* Each of these sets the ink for an element and all that's in it. */
.curve { --ink: var(--curve); }
.fit { --ink: var(--fit); }
.offset { --ink: var(--offset); }
.unloading { --ink: var(--ductility); }
.sister-0 { --ink: #7f9dff; }
.sister-1 { --ink: #c3e86b; }
.sister-2 { --ink: #ff94c8; }
.sister-3 { --ink: #e0b896; }
.sister-4 { --ink: #d5dee8; }
.is-pass { --ink: var(--pass); }
.is-failed { --ink: var(--fail); }
.is-undecided { --ink: var(--undecided); }

.console { max-width: 120rem; margin: auto; padding: 0 14px 24px; }

.console main {
  display: grid;
  grid-template:
    "steps steps steps" auto
    "setup chart opinion" auto
    "setup arithmetic opinion" minmax(218px, 1fr)
    "readings readings readings" auto / 274px minmax(0, 1.8fr) minmax(340px, 1fr);
  gap: 10px;
}

.setup { grid-area: setup; }
.steps { grid-area: steps; }
.arithmetic { grid-area: arithmetic; }
.second-opinion { grid-area: opinion; }
.readings { grid-area: readings; }
.chart-panel { grid-area: chart; }

.top-bar { display: flex; flex-wrap: wrap; align-items: center; gap: 10px; padding: 10px 0; }
.top-bar h1 { display: flex; align-items: center; gap: 8px; margin: 0 12px 0 0; font-size: 17px; }
.top-bar h1 svg { color: var(--curve); filter: drop-shadow(0 0 5px var(--curve)); }
.tagline { margin: 0; }
.top-bar select { width: auto; max-width: 16rem; }

.panel {
  display: flex;
  flex-direction: column;
  gap: 10px;
  min-width: 0;
  padding: 12px 14px;
  border: 1px solid var(--edge);
  border-radius: 10px;
  background: var(--panel);
}

.panel > header { display: flex; flex-wrap: wrap; align-items: center; gap: 6px 14px; }
.panel > header > :last-child:not(h2) { margin-left: auto; }
.panel p { margin: 0; }

.panel h2 {
  margin: 0;
  color: var(--dim);
  font-size: 11.5px;
  letter-spacing: 0.1em;
  text-transform: uppercase;
}

/* Where there's room, the results stay in sight while the readings are worked on. */
@media (min-width: 900px) and (min-height: 600px) {
  :root { scroll-padding-top: 96px; }
  .console .steps { position: sticky; top: 6px; z-index: 5; background: var(--console); box-shadow: 0 0 0 6px var(--console); }
}

/* Here the results take two rows. */
@media (900px <= width < 1000px) and (min-height: 600px) {
  :root { scroll-padding-top: 176px; }
}

@media (max-width: 1379px) {
  .tagline { display: none; }
}

@media (max-width: 1179px) {
  .console main {
    grid-template:
      "steps steps" auto
      "chart opinion" auto
      "arithmetic opinion" 1fr
      "setup setup" auto
      "readings readings" auto / minmax(0, 1.6fr) minmax(320px, 1fr);
  }

  .console .setup { display: grid; grid-template-columns: repeat(auto-fit, minmax(max(240px, 40%), 1fr)); }
}

@media (max-width: 799px) {
  .console { padding-inline: 8px; }
  .console main { grid-template: "steps" "chart" "arithmetic" "opinion" "setup" "readings" / minmax(0, 1fr); }
  .top-bar h1 { flex-basis: 100%; }
  .top-bar > select { flex: 1; max-width: none; min-width: 0; }
  .panel { padding-inline: 10px; }
}
