/* The table of readings. */
.readings > :last-child { max-height: 26rem; }
.readings td { height: 30px; padding-block: 0; font: 12.5px var(--mono); }
.readings tr > :first-child { padding-left: 10px; }
.readings td .link { color: var(--curve); font: inherit; text-decoration: none; }
.readings td .link:hover { text-decoration: underline; }
.readings .use, .readings td .ghost { font-family: var(--font-sans); }
.readings .use { color: var(--ink, var(--dim)); }
.readings tr.is-lit { --row-background: #1f3346; }
.readings tr.is-lit > :first-child { box-shadow: inset 3px 0 var(--bright); }
.readings tr.is-excluded { color: var(--dim); font-style: italic; }
.readings tr.is-excluded .use { color: var(--fail); }
