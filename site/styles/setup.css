/* The specimens, and the fields for what a technician enters. */
.setup { display: flex; flex-direction: column; gap: 10px; }
.setup .panel { gap: 6px; }
.setup .panel:last-child { flex: 1; }
.note { color: var(--dim); font-size: 12.5px; line-height: 1.45; }

.field { display: grid; grid-template-columns: 1fr 122px; align-items: center; gap: 6px; font-size: 13px; font-weight: 400; }
.field > * { grid-column: auto; }
.field input { min-width: 0; padding-inline: 0; font: 12.5px var(--mono); text-align: right; }
.field .input { gap: 4px; padding-inline: 6px; }
.field .muted { flex: none; font-size: 11.5px; }
.field .segmented { width: 100%; }
.field .segmented button { flex: 1; padding-inline: 0; }

.specimens { display: grid; gap: 2px; margin: 0; padding: 0; }
.specimens li { display: flex; align-items: center; gap: 8px; min-width: 0; margin: 0; }
.specimens .plain { flex: 1; padding: 4px 8px; border-radius: 6px; overflow-wrap: anywhere; }
.specimens .plain:hover { background: var(--muted); }
.specimens .plain[aria-pressed="true"] { background: #45d4ff1c; color: var(--curve); }
