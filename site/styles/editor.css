/* The screen that edits the own line. */

.editor { display: grid; grid-template-columns: minmax(0, 1fr); gap: 10px; padding: 12px 14px }
.editor.panel > header { padding: 0 }
.editor.panel .alert { display: block; margin: 0 }
.editor textarea { field-sizing: fixed; width: 100%; font-family: var(--font-mono, monospace); white-space: pre; overflow: auto }
.paste-faults { margin: 4px 0 0 }
.paste-faults li { margin: 0 }

/* What a refused field allows is said under its whole row, where there's room. */
.fields { display: flex; flex: 1; flex-wrap: wrap; align-items: end; gap: 6px; min-width: 0 }
.fields label { flex: 0 1 5.6em; gap: 1px; min-width: 0 }
.fields label > span { font-size: 0.75rem; font-weight: normal; color: var(--muted-foreground); white-space: nowrap }
.fields :is(input, select) { width: 100%; min-width: 0; padding-inline-start: 7px }
.fields input { padding-inline-end: 4px }
.fields label:has(select) { flex-basis: 6.4em }
.fields .column-title { flex: 0 1 26em }
.fields .refused { flex-basis: 100%; order: 1; margin: 0; font-size: 0.85rem; color: var(--bad); overflow-wrap: anywhere }
.entries { margin: 0; padding: 0; list-style: none }
.entries .column-title { flex-basis: 11em }
