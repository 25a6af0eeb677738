/* The dialog for pasted readings. */
dialog.paste { width: min(56rem, 100vw - 20px); max-width: none; }
.paste-columns { display: grid; grid-template-columns: minmax(0, 1fr) 320px; gap: 18px; }
.paste .paste-text { display: flex; flex-direction: column; align-items: stretch; gap: 8px; padding: 0; border: 0; }
.paste textarea { flex: 1; min-height: 16rem; max-height: none; font: 12.5px/1.5 var(--mono); field-sizing: fixed; white-space: pre; resize: none; }
.paste-details { display: flex; flex-direction: column; gap: 6px; }
.paste .field { grid-template-columns: 1fr 190px; }
.paste .input:has([aria-invalid="true"]) { border-color: var(--fail); }
.column-choice { display: grid; grid-template-columns: auto minmax(0, 1fr) 74px; align-items: center; gap: 6px; font-size: 13px; }
.column-choice select { width: 100%; }
.preview { height: 130px; margin: 4px 0 0; background: var(--screen); }
.preview figcaption { position: absolute; right: 8px; bottom: 6px; font: 12px var(--mono); }

@media (max-width: 720px) {
  .paste-columns { grid-template-columns: minmax(0, 1fr); }
  .paste textarea { min-height: 9rem; }
}
