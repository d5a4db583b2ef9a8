/* The screen that edits the own line. */

.editor { display: grid; grid-template-columns: minmax(0, 1fr); gap: 10px; padding: 12px 14px; container-type: inline-size }
.editor.panel > header { padding: 0 }
.editor.panel .alert { display: block; margin: 0 }
.editor textarea { field-sizing: fixed; width: 100%; font-family: var(--font-mono, monospace); white-space: pre; overflow: auto }
.paste-faults { margin: 4px 0 0 }
.paste-faults li { margin: 0 }

/* What a refused field allows is said across the whole row, just under it. */
.fields { display: grid; flex: 1; grid-auto-flow: dense; grid-template-columns: repeat(6, minmax(0, 1fr)); gap: 4px 8px; min-width: 0 }
.fields label { gap: 1px; min-width: 0 }
.fields label > span { font-size: 0.75rem; font-weight: normal; color: var(--muted-foreground); white-space: nowrap }
.fields :is(input, select) { width: 100%; min-width: 0; padding-inline-start: 7px }
.fields input { padding-inline-end: 4px }
.fields .column-title { grid-column: span 3 }
.fields .refused { grid-column: 1 / -1; margin: 0; font-size: 0.85rem; color: var(--bad); overflow-wrap: anywhere }
.entry { display: flex; flex: 1; align-items: center; gap: 6px; min-width: 0; padding-block: 2px 4px }
.entry > strong { min-width: 1.3em; text-align: center }

@container (max-width: 720px) {
  .fields { grid-template-columns: repeat(2, minmax(0, 1fr)) }
  .fields .column-title { grid-column: span 2 }
}
