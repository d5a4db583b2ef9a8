/* The controls down the side. */

.app aside { min-width: 0; background: var(--panel); border-inline-end: 1px solid var(--border) }
.app aside section { display: grid; gap: 8px; padding: 12px 20px 14px; border-bottom: 1px solid var(--border) }
.app aside section > header { display: flex; align-items: center; justify-content: space-between; gap: 8px }
.app aside h2 { margin: 0; font-size: 0.8rem; letter-spacing: 0.08em; text-transform: uppercase; color: var(--primary-text) }

.slider { gap: 0; min-width: 0 }
.slider > span { display: flex; justify-content: space-between; gap: 8px; font-weight: normal }
.slider input { width: 100%; min-height: 24px; height: 24px; margin: 0 }

/* The padding is half of a slider's thumb, so that the chart's cursor hangs under it. */
.spacing-chart { box-sizing: border-box; margin-top: -6px; padding: 0 8px; overflow: visible }
.spacing-chart path { fill: none; stroke: var(--line); stroke-width: 2 }
.spacing-chart .short { fill: var(--bad-wash) }
.spacing-chart .window { fill: var(--good); opacity: 0.28 }
.spacing-chart .zero { stroke: var(--bad); stroke-width: 0.7 }
.spacing-chart .cursor { stroke: var(--ink); stroke-width: 1.2 }
.spacing-chart text { fill: var(--muted-foreground); font-size: 10px }
:is(.spacing-chart, .legend) .middle { --line: light-dark(#1f6fa8, #6db6ea) }
:is(.spacing-chart, .legend) .ends { --line: light-dark(#b06a00, #f2b544) }
.spacing-chart .ends { stroke-dasharray: 5 2 }
.legend { display: flex; gap: 10px }
.legend span::before { content: ""; display: inline-block; width: 16px; margin-inline-end: 4px; vertical-align: middle; border-top: 2px solid var(--line) }
.legend .ends::before { border-top-style: dashed }

.advice { display: flex; align-items: center; justify-content: space-between; gap: 10px }
.advice .hint { color: var(--foreground) }
.advice button { flex: none }

.swatch {
  display: grid; flex: none; place-items: center; width: 20px; height: 20px; border-radius: 4px;
  background: var(--paint); box-shadow: inset 0 0 0 1px #00000033; color: #0d161b; font-size: 0.8rem; font-weight: 700;
}
.container-row { display: grid; grid-template-columns: auto 1fr auto auto auto; align-items: center }
.container-row .slider { margin: 0 6px 0 8px; font-size: 0.9rem }
.container-row button { width: 26px; min-width: 0; padding: 0 }
.palette { display: grid; grid-template-columns: 1fr 1fr; gap: 5px }
.palette button { justify-content: start; padding-inline: 6px 2px; white-space: nowrap }
