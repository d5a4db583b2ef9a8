/* Tablets and phones. The controls go under the main drawing, and the close-ups under those. */

@media screen and (max-width: 1150px) {
  .top-bar .pitch { flex-basis: 100%; order: 2 }
  .section-strip { grid-template-columns: repeat(4, minmax(0, 1fr)) }
  .close-ups { grid-template-columns: 1fr 1fr }
  .section-card { grid-column: 1 / -1 }
}

@media screen and (max-width: 860px) {
  .app { display: flex; flex-direction: column }
  .app aside { order: 1; margin-top: 12px; border-inline-end: none; border-top: 1px solid var(--border) }
  .app :is(main, .main-bar, .screen) { display: contents }
  .app .screen > * { margin: 10px 12px 0 }
  .app .screen > :is(.close-ups, .hint) { order: 2; margin-bottom: 10px }

  /* The verdict stays in sight while the controls are used. */
  .summary {
    position: sticky; top: 0; z-index: 2; flex: none; justify-content: space-between; gap: 4px 12px;
    height: 56px; padding: 0 12px; background: var(--paper); border-bottom: 1px solid var(--border);
  }
  .app :is(aside, .screen) :is(button, input, select, textarea) { scroll-margin-top: 64px }
  .main-bar [role=tablist] { padding-inline: 12px }
}

@media screen and (max-width: 560px) {
  .top-bar { gap: 6px; padding: 8px 12px }
  .top-bar .segmented { order: 1; display: grid; grid-template-columns: repeat(2, minmax(0, 1fr)); width: 100% }
  .top-bar .segmented button { padding-inline: 4px; font-size: 0.88rem }
  .summary .headline { flex: 1; min-width: 0; font-size: 1rem; line-height: 1.2 }
  .main-bar [role=tablist] { justify-content: space-between; gap: 4px }
  .summary dl { gap: 12px }
  .summary dd { font-size: 1.1rem }
  .section-strip { gap: 4px }
  .section-strip.own { grid-template-columns: repeat(3, minmax(0, 1fr)) }
  .section-strip button { padding: 4px; font-size: 0.8rem }
  .section-strip .verdict { gap: 0; white-space: nowrap }
  .top-view { aspect-ratio: 3.2 }
  .top-view.deep { aspect-ratio: 32 / 13 }
  .callout > g > * { scale: 1.6 }
  .signpost { position: static; padding: 8px 12px 0 }
  .close-ups { gap: 8px }
  .end-view figcaption { padding-inline: 8px; font-size: 0.85rem }
  .bars { grid-template-columns: fit-content(50%) 1fr auto; column-gap: 8px }
  .bars .muted { display: none }
  .loading-plan .axle-load, .mounts text { font-size: 680px }
  .sheet { padding: 16px 14px }
  .container-row button { width: 36px }
}

/* A phone that's held upright has room to keep the view from above in sight too. */
@media screen and (max-width: 560px) and (min-height: 700px) {
  .stage { position: sticky; top: 56px; z-index: 1 }

  /* The focus stops below the drawing, and the verdict, signpost and run bar around it. */
  .app:has(.stage) aside :is(button, input) { scroll-margin-top: calc(100vw / 3.2 + 210px) }

  /* An own line's drawing is deeper, and a section's name can take two lines more. */
  .app:has(.stage.own) aside :is(button, input) { scroll-margin-top: calc(100vw * 13 / 32 + 260px) }
}
