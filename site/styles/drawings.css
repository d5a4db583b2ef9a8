/* The drawings. Their unit is a millimeter, so a stroke of 50 is 5 cm wide. */

.patterns { position: absolute; width: 0; height: 0 }
.drawing { display: block; width: 100%; user-select: none }
.drawing text { text-anchor: middle; font-weight: 600 }

.scenery-tunnel { --beyond: light-dark(#a39787, #4a443d); --face: light-dark(#5b5148, #867a6d); --floor: light-dark(#e4dccb, #24221f); --grain: url(#hatch) }
.scenery-cutting { --beyond: light-dark(#c9bc9c, #4f4937); --face: light-dark(#7d7465, #8f8675); --floor: light-dark(#e4dccb, #2e2c27); --grain: url(#hatch) }
.scenery-platform { --beyond: light-dark(#d8d5ce, #494a4a); --face: #e5bd45; --floor: light-dark(#b5ad9e, #2e2c27); --grain: url(#paving) }
.scenery-overbridge { --beyond: light-dark(#b9aca2, #4b4441); --face: #96604d; --floor: light-dark(#8b847a, #24221f); --grain: url(#paving) }
.scenery-viaduct { --beyond: light-dark(#8fbfd3, #24495c); --face: light-dark(#3f6158, #6f998d); --floor: light-dark(#8d8577, #2e2c27); --grain: url(#ripples) }
.scenery-shed { --beyond: light-dark(#c7a08c, #553c31); --face: light-dark(#80483a, #a56a59); --floor: light-dark(#cfc9be, #2e2c27); --grain: url(#paving) }

.drawing .beyond { fill: var(--beyond) }
.drawing .grain { fill: var(--grain) }
.drawing .floor { fill: var(--floor) }
.drawing .face { fill: var(--face) }
.drawing .shadow { fill: #00000024 }
.drawing .deck { fill: light-dark(#44525b, #5d6d78) }
.drawing .ribs { fill: url(#ribs) }
.drawing .container { fill: var(--paint); stroke: #00000059; stroke-width: 24 }
.drawing .corrugation { fill: url(#corrugation) }

/* From above */

.top-view { aspect-ratio: 4; background: light-dark(#c5d3a6, #26332a) }
.top-view.deep { aspect-ratio: 40 / 13 }
.top-view .shade-0 { fill: light-dark(#7fa168, #33503a) }
.top-view .shade-1 { fill: light-dark(#6a9161, #2d4636) }
.top-view .shade-2 { fill: light-dark(#97b273, #3e5b3d) }
.top-view :is(.ballast, .sleepers, .rail, .center-line) { fill: none }
.top-view .ballast { stroke: light-dark(#c2baa9, #45423c); stroke-width: 2800 } /* It has to fit between the nearest walls. */
.top-view .sleepers { stroke: light-dark(#9d8f79, #5f574b); stroke-width: 250 }
.top-view .rail { stroke: light-dark(#4a4f54, #a3aab0); stroke-width: 80 }
.top-view .overhang { fill: light-dark(#5b5148, #867a6d); opacity: 0.8 }
.top-view .center-line { stroke: #ffe07a; stroke-width: 60; stroke-dasharray: 420 260 }
.top-view .axis { stroke: white; stroke-width: 45 }
.bogie-plan { fill: #10202a66; stroke: #ffffffcc; stroke-width: 40 }
.bogie-plan .wheel { stroke: white; stroke-width: 150; stroke-linecap: round }
.bogie-plan circle { fill: white; stroke: none }

.callouts { transition: opacity 0.25s }
.callouts.away { opacity: 0 }
.callout { color-scheme: light; fill: var(--tone) }
.callout path { stroke: var(--tone); stroke-width: 60 }
.callout circle { stroke: white; stroke-width: 50 }
.callout .halo { opacity: 0.35; stroke: none }
.callout text { fill: white; font-size: 540px }

/* End on */

.end-view .drawing { height: 100% }
.end-view .sky { fill: light-dark(#e6f0f3, #202c34) }
.end-view .solid { fill: var(--beyond); stroke: var(--face); stroke-width: 14 }
.end-view .scenery-viaduct { --beyond: light-dark(#7fa196, #3f6158); --grain: url(#hatch) }
.end-view .ground { fill: light-dark(#b3aa98, #45423c) }
.end-view .sleeper { fill: #85765f }
.end-view .steel { fill: light-dark(#2b3338, #77828a) }
.end-view .wheel { fill: light-dark(#626d75, #a3aab0) }
.end-view .buffer { fill: #8b979e }
.end-view .container { stroke: none }
.end-view .seam { fill: none; stroke: #0000002e; stroke-width: 30 }
.end-view .limit { fill: none; stroke: var(--tone); stroke-width: 14; stroke-dasharray: 56 34 }
.end-view .plumb { stroke: #c9a227; stroke-width: 22; stroke-dasharray: 160 100 }
.end-view :is(.rim, .leader) { fill: none; stroke: var(--tone); stroke-width: 44 }
.too-tall { fill: var(--tone) }
.too-tall rect { opacity: 0.75 }
.too-tall text { font-size: 360px; stroke: var(--panel); stroke-width: 110; stroke-linejoin: round; paint-order: stroke }
.end-view :is(.works, .limit, .lens, .too-tall, strong) { transition: opacity 0.25s }
.end-view.away :is(.works, strong) { opacity: 0.3 }
.end-view.away :is(.limit, .lens, .too-tall) { opacity: 0 }

/* The map */

.route-map { height: 100%; min-height: 120px; contain: size; background: light-dark(#edf0e0, #1f2922) }
.route-map path { fill: none; stroke: var(--tone); stroke-width: 4.5 }
.route-map .bed { stroke: var(--panel); stroke-width: 10; stroke-linecap: round }
.route-map .stop { cursor: pointer }
.route-map .stop circle { fill: var(--panel); stroke: var(--tone) }
.route-map text { fill: var(--tone); font-size: 10px }
.route-map .here { fill: #f2b544; stroke: #16303d; stroke-width: 2; pointer-events: none }

/* From the side */

.side-view .track { fill: light-dark(#8d8577, #5f574b) }
.side-view .steel { fill: light-dark(#2b3338, #77828a) }
.side-view .wheel { fill: light-dark(#a9b2b8, #3d474d); stroke: #626d75; stroke-width: 60 }
.side-view .hub { fill: #f2b544 }
.side-view .cage { fill: none; stroke: #44525b; stroke-width: 120 }
.side-view .load text { fill: #0d161b; font-size: 480px }
.side-view .load .weight { font-size: 600px; font-weight: 700 }

.loading-plan { background: linear-gradient(light-dark(#e6f0f3, #202c34) 54.2%, transparent 0); touch-action: pan-y }
.loading-plan .load { cursor: grab }
.loading-plan:has(.held) :is(.load, .in-use) { transition: transform 0.15s }
.loading-plan .held { cursor: grabbing }
.loading-plan .held .container { stroke: var(--ink); stroke-width: 90 }
.loading-plan .axle-load { fill: var(--tone); font-size: 400px }
.mounts text { fill: var(--muted-foreground); font-size: 350px; font-weight: normal; text-anchor: start }
.mounts .lane { stroke: var(--border); stroke-width: 30 }
.mounts .mount { fill: var(--panel); stroke: var(--muted-foreground); stroke-width: 45 }
.mounts .in-use path { fill: none; stroke: color-mix(in oklab, var(--paint) 80%, black); stroke-width: 90 }
.mounts .in-use circle { fill: var(--paint); stroke: #00000059; stroke-width: 40 }
