/* The specimens, and the fields for what a technician enters. */
.setup { display: flex; flex-direction: column; gap: 10px; }
.setup .panel { gap: 6px; }
.setup .field + h2 { margin-top: 6px; }
.setup .panel:last-child { flex: 1; }
.note { color: var(--dim); font-size: 12.5px; line-height: 1.45; }

.field { display: grid; grid-template-columns: 1fr 122px; align-items: center; gap: 6px; font-size: 13px; font-weight: 400; }
.field > * { grid-column: auto; }
.field .input input { min-width: 0; padding-inline: 0; font: 12.5px var(--mono); text-align: right; }
.field .input { gap: 4px; padding-inline: 6px; }
.field .muted { flex: none; font-size: 11.5px; }
.field .segmented { width: 100%; }
.field .segmented button { flex: 1; padding-inline: 0; }
.tick-box { margin-top: 4px; font-size: 13px; font-weight: 400; }

.choices { display: grid; gap: 2px; margin: 0; padding: 0; }
.choices li { display: flex; align-items: center; gap: 4px; min-width: 0; margin: 0; }

.choices .plain {
  display: flex;
  flex: 1;
  flex-wrap: wrap;
  align-items: baseline;
  justify-content: start;
  gap: 0 6px;
  padding: 4px 6px;
  border-radius: 6px;
  font-size: 13px;
  overflow-wrap: anywhere;
}

.choices .plain:hover { background: var(--muted); }
.choices .plain[aria-pressed="true"] { background: #45d4ff1c; color: var(--curve); }
.outcome { margin-left: auto; color: var(--foreground); font: 11.5px var(--mono); text-align: right; }
.outcome b { white-space: nowrap; }
.specimens input { flex: none; }
.specimens input:checked { border-color: var(--ink); background-color: var(--ink); }
.specimens input:disabled { --ink: var(--curve); }
