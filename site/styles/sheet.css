/* The offer sheet, on the screen and on paper. */

.sheet { display: grid; grid-template-columns: minmax(0, 1fr); gap: 16px; padding: 22px 28px; border-top: 5px solid var(--primary) }
.sheet.panel > header { padding: 0 }
.sheet.panel h2 { font-size: 1.5rem }
.sheet h3 { margin: 0 0 4px; font-size: 0.8rem; letter-spacing: 0.08em; text-transform: uppercase; color: var(--primary-text) }
.sheet p { margin: 0 }
.sheet .standing { font-weight: 600; color: var(--tone) }
.sheet .fails { font-weight: 600; color: var(--bad) }
.sheet .side-view { max-width: 760px; margin-inline: auto }

.sheet-columns { display: grid; grid-template-columns: repeat(auto-fit, minmax(200px, 1fr)); gap: 16px 32px }
.sheet section { font-size: 0.93rem }
.sheet-columns .facts { gap: 0; padding: 0 }
.sheet .figure { font-size: 2.6rem; font-weight: 700; line-height: 1.15 }
.sheet ul { margin: 0; padding: 0; list-style: none }
.sheet.panel .refusals { display: block; margin: 0 }
.ranges li, .refusals li { margin: 0 }
.sheet .ranges .hint { margin-top: 4px }
.exclusions li { margin: 0 0 4px }
.exclusions strong { color: var(--bad) }

.sheet tr { --row-background: var(--panel) }
.sheet :is(th, td) { white-space: nowrap }
.sheet :is(th, td):first-child { text-align: start }

/* An own line's names can be long, with nowhere to break. */
.sheet :is(h2, p, li) { overflow-wrap: anywhere }
.sheet.own td:first-child { min-width: 9em; white-space: normal; overflow-wrap: anywhere }
.entered { display: grid; grid-template-columns: minmax(0, 1fr); gap: 6px }
.sheet .entered th, .sheet .entered th * { white-space: normal }

@media print {
  :root, body { color-scheme: light; background: white }
  .app { display: block; min-height: 0 }
  .app :is(.top-bar, aside, .main-bar, .sheet-buttons) { display: none }
  .app main { padding: 0 }
  .sheet.panel { padding: 0; border: none; background: none; overflow: visible; font-size: 12px }
  .sheet .side-view { print-color-adjust: exact }

  /* Printers leave out backgrounds. */
  .sheet.panel .refusals { border: 2px solid }

  /* One page has to hold four containers, and every section excluded for several reasons. */
  .sheet { gap: 10px }
  .sheet :is(section, dt, dd, .hint) { font-size: 12px }
  .sheet :is(th, td) { height: auto; padding: 3px 8px }

  /* An own line's sheet runs on over the pages, and splits no row between two. */
  .sheet.own :is(th, td) { padding-inline: 4px; font-size: 11px }
  .sheet.own :is(tr, li) { break-inside: avoid }
  .entered :is(h3, .hint) { break-after: avoid }
}
