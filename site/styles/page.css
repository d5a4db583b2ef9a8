/* The frame of the page, and the controls of the trial run. */

:root, body { background: var(--paper); font-variant-numeric: tabular-nums }

.app { display: grid; grid-template: auto 1fr / 330px minmax(0, 1fr); min-height: 100dvh }

.top-bar {
  grid-column: 1 / -1;
  display: flex; flex-wrap: wrap; align-items: center; gap: 8px 24px;
  padding: 10px 20px; background: var(--bar); color: white;
}
.top-bar h1 { display: flex; align-items: center; gap: 10px; margin: 0; font-size: 1.15rem; color: inherit }
.top-bar h1 svg { color: #f2b544 }
.top-bar .segmented { background: #ffffff1a; border-color: transparent }
.top-bar button { color: #dbe7ec }
.top-bar button[aria-pressed=true] { background: white; color: var(--bar) }
.top-bar .own span { max-width: 10em; overflow: hidden; text-overflow: ellipsis; white-space: nowrap }

.top-bar .pitch { flex: 1 1 300px; margin: 0; font-size: 0.85rem; line-height: 1.25; color: #c3d5dd }
.top-bar .history { display: flex; margin-inline-start: auto }
.top-bar .history button:hover { background: #ffffff26 }

.main-bar { display: flex; flex-wrap: wrap; align-items: center; gap: 8px 24px }
.summary { display: flex; flex: 1; flex-wrap: wrap; align-items: center; gap: 4px 24px }
.summary .headline { display: flex; align-items: center; gap: 8px; min-width: 14.5em; margin: 0; font-size: 1.3rem; font-weight: 700; color: var(--tone) }
.summary dl { display: flex; gap: 24px; margin: 0 }
.summary dt { font-size: 0.78rem; font-weight: normal; line-height: 1.2; color: var(--muted-foreground) }
.summary dd { margin: 0; font-size: 1.3rem; font-weight: 700; line-height: 1.15 }
.summary dd.fails { color: var(--bad) }

.hint { margin: 0; font-size: 0.85rem; line-height: 1.35; color: var(--muted-foreground) }

/* An own line's names can be long, with nowhere to break. */
.section-strip .name, .signpost strong, .section-card h2, .bars li > :first-child, .fleet-title h2 { overflow-wrap: anywhere }

.stage { position: relative }
.signpost { position: absolute; top: 8px; left: 8px; display: flex; flex-wrap: wrap; gap: 4px; margin: 0; font-size: 0.85rem }
.signpost > * { padding: 2px 9px; border-radius: 5px; background: var(--bar); color: white }
.signpost .fault { background: #c22f22 }
.stage.own .signpost { position: static; padding: 8px 12px 0 } /* A long name would hide a wall or a figure. */

.app main { display: grid; gap: 12px; align-content: start; min-width: 0; padding: 14px 20px 32px }

.panel { min-width: 0; background: var(--panel); border: 1px solid var(--border); border-radius: 10px; overflow: hidden }

.panel > header { display: flex; flex-wrap: wrap; align-items: center; justify-content: space-between; gap: 8px; padding: 10px 14px }
.panel h2 { margin: 0; font-size: 1rem }
.panel .alert { margin: 10px 14px }
.screen { display: grid; grid-template-columns: minmax(0, 1fr); gap: 12px; padding: 0 }

.section-strip {
  display: grid; grid-template-columns: repeat(auto-fit, minmax(104px, 1fr)); gap: 6px;
  margin: 0; padding: 0; list-style: none;
}
.section-strip.own { grid-template-columns: repeat(auto-fit, minmax(118px, 1fr)) }
.section-strip li { display: grid; margin: 0 }
.section-strip button {
  display: grid; align-content: space-between; justify-content: start; gap: 1px; padding: 6px 8px; text-align: start;
  background: var(--panel); border: 1px solid var(--border); border-top: 3px solid var(--tone); border-radius: 6px;
}
.section-strip button:hover, .section-strip button.fails { background: var(--wash) }
.section-strip button[aria-current=true] { box-shadow: 0 0 0 2px var(--ink) }
.section-strip button > :first-child { font-size: 0.82rem; line-height: 1.25 }

/* A long line's names are cut short here, and are whole on the signpost. */
.section-strip:has(li:nth-child(13)) button > :first-child { overflow: hidden; text-overflow: ellipsis; white-space: nowrap }
.section-strip .verdict { display: flex; align-items: center; gap: 3px; font-weight: 650; color: var(--tone) }

.run-bar { display: flex; align-items: center; gap: 14px; padding: 8px 12px }
.run-bar button { min-width: 9.2em }
.run-bar input { flex: 1; min-width: 0 }
.milepost { color: var(--muted-foreground); white-space: nowrap }

.close-ups { display: grid; grid-template-columns: 1fr 1fr 1.1fr; gap: 12px }
.end-view { display: grid; grid-template-rows: auto 1fr; margin: 0 }
.end-view figcaption, .panel.section-card header {
  display: flex; align-items: baseline; justify-content: space-between; gap: 8px; margin: 0; padding: 7px 12px;
  font-size: 1rem; font-weight: 600; color: var(--foreground);
}
.end-view figcaption strong, .section-card header strong { color: var(--tone); white-space: nowrap }
.section-card { display: grid; grid-template-rows: auto 1fr auto }

.facts { display: grid; gap: 3px; margin: 0; padding: 8px 12px; font-size: 0.9rem }
.facts > div { display: flex; justify-content: space-between; gap: 12px }
.facts dt { color: var(--muted-foreground); font-weight: normal }
.facts dd { margin: 0; font-weight: 600; text-align: end }
.facts dd.fails { color: var(--bad) }

.bars { display: grid; grid-template-columns: fit-content(40%) auto 1fr auto; gap: 0 16px; margin: 0; padding: 0 14px 14px; list-style: none }
.bars li { display: grid; grid-column: 1 / -1; grid-template-columns: subgrid; align-items: center; margin: 0 }
.bars strong { text-align: end; color: var(--tone) }
.bars .bar { position: relative; height: 30px }
.bars .allowed { position: absolute; inset-block: 6px; border-radius: 3px; background: var(--tone); opacity: 0.55 }
.bars .on-board { position: absolute; inset-block: 0; border-left: 2px solid var(--ink) }

.fleet-title h2 { margin: 4px 0 0; font-size: 1.1rem }
.fleet { display: grid; grid-template-columns: repeat(auto-fill, minmax(min(100%, 420px), 1fr)); gap: 12px; margin: 0; padding: 0; list-style: none }
.fleet li { margin: 0 }
.fleet h3 { margin: 0; font-size: 1.1rem }
.fleet .ticks { display: flex; gap: 3px; padding: 10px 14px 0 }
.fleet .ticks span { flex: 1; height: 8px; border-radius: 2px; background: var(--tone) }
.fleet .outcome { display: flex; justify-content: space-between; gap: 8px; margin: 0; padding: 6px 14px 12px }
.fleet .outcome strong { color: var(--tone) }
