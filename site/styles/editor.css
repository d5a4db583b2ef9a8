/* The screen that edits the own line. */

.editor { display: grid; grid-template-columns: minmax(0, 1fr); gap: 10px; padding: 12px 14px }
.editor.panel > header { padding: 0 }
.editor.panel .alert { display: block; margin: 0 }
.editor textarea { field-sizing: fixed; width: 100%; font-family: var(--font-mono, monospace); white-space: pre; overflow: auto }
.paste-faults { margin: 4px 0 0 }
.paste-faults li { margin: 0 }
