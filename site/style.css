@import "stet/look";

@palette { color: #eebf5c; gray: warm }

:root {
  --font-heading: "Iowan Old Style", "Palatino Linotype", Georgia, "Liberation Serif", serif;
  --radius: 10px;
  --cocoa: #1c100d;
  --panel: #2b1a15;
  --seam: #4a3026;
  --cream: #fbf0dd;
  --faint: #bfa78f;
  --gold: #eebf5c;
  --mint: #7fdcb4;
  --raspberry: #ff5c7c;
}

html, body { background: var(--cocoa) }

.factory {
  display: grid;
  grid-template-columns: minmax(0, 1fr);
  gap: 10px;
  max-width: 1560px;
  margin: 0 auto;
  padding: 12px 20px 6px;
  background: none;
  color: var(--cream);
}

.factory > header { display: flex; flex-wrap: wrap; align-items: center; gap: 2px 20px }
.factory > header p { flex: 1; color: var(--faint) }
h1, h2, p { margin: 0 }
h1 { font-size: 1.9rem; font-weight: 600; line-height: 1.15 }
.factory h2 { font: 600 1.5rem var(--font-heading) }
h1 em { color: var(--gold) }

/* The row of chocolates */
.picker { display: flex; gap: 6px; overflow-x: auto; border: 0; box-shadow: none }
.picker canvas { flex: none; width: 36px; height: 36px }

.picker [role=tab] {
  flex: 1 0 auto;
  justify-content: start;
  gap: 8px;
  height: auto;
  margin: 0;
  padding: 4px 12px 4px 4px;
  border: 1px solid transparent;
  border-radius: 24px;
  background: var(--panel);
  color: var(--faint);
}

.picker [role=tab][aria-selected=true] { border-color: var(--gold); box-shadow: none; color: var(--cream) }
.medal { display: flex; margin-inline-start: auto; color: #cfd3d8 }
.medal.gold { color: var(--gold) }
.medal.gold svg { fill: currentColor }

/* The cards down the side */
.workshop { display: grid; grid-template-columns: 250px minmax(0, 1fr); gap: 12px; padding: 0 }
.workshop > aside { position: sticky; top: 12px; display: flex; flex-direction: column; align-self: start; gap: 12px }
.workshop > aside > section { padding: 14px 16px; border-radius: 14px; background: var(--panel) }
.order canvas { display: block; width: 190px; aspect-ratio: 1; margin: 0 auto 6px }
.order header { display: flex; align-items: center; justify-content: space-between; gap: 8px }
.order button { width: 100%; margin-top: 8px }
.order p { margin-top: 4px; color: var(--faint) }
.tally { display: grid; gap: 10px; outline: none }
.tally dl { display: grid; grid-template-columns: repeat(3, 1fr); gap: 0; margin: 0; text-align: center }
.tally dl > div { display: block }
.tally dt { color: var(--faint); font-size: 0.8rem }
.tally dd { margin: 0; font-size: 1.7rem; font-weight: 700; line-height: 1.1 }
.verdict { min-height: 2lh; color: var(--faint) }
.last-time { white-space: nowrap }
.tools { display: grid; grid-template-columns: 1fr 1fr; gap: 0 8px; outline: none }
.hint { display: flex; grid-column: 1 / -1; align-items: center; justify-content: space-between; gap: 8px }
.hint:has(p) { margin-top: 10px }
.hint button { flex: none }
.factory button:not(.primary, .ghost, .plain, [role=tab]) { background: #43291f }
.factory button:not(.primary, .ghost, .plain, [role=tab], :disabled):hover { background: #563528 }

/* The dialogs */
dialog { background: var(--panel) }
.help { width: min(600px, 100vw - 24px); max-width: none }
.help h2 { outline: none }
.help p { margin-top: 12px }
.help strong { color: var(--gold) }
.kitchen { width: min(700px, 100vw - 24px); max-width: none }
.kitchen footer { align-items: center }
.kitchen footer p { flex: 1 1 240px; align-content: center; min-height: 2lh; color: var(--gold) }
.counter { display: flex; flex-wrap: wrap; align-items: center; justify-content: center; gap: 20px; margin-top: 14px }
#worktop { width: min(330px, 66vw); aspect-ratio: 1; cursor: grab; touch-action: none }
.sliders { display: grid; flex: 1 1 240px; grid-template-columns: repeat(2, minmax(0, 1fr)); gap: 4px 16px }
.sliders label { grid-template-columns: 1fr auto; column-gap: 4px; white-space: nowrap }
.sliders input { grid-column: 1 / -1 }
.reading { color: var(--gold); font-variant-numeric: tabular-nums }

/* The belt, its controls and the braid line up, so these columns match scene/floor.stet. */
.bench {
  display: grid;
  grid-template-columns: minmax(880px, 1fr);
  align-self: start;
  container-type: inline-size;
  overflow-x: auto;
  border-radius: 14px;
  background: var(--panel);
}

.bench canvas { display: block; width: 100%; max-width: none }

/* A full box adds a button above the belt, so a scroll leaves room for that if the screen has it. */
.belt { aspect-ratio: 1280 / 448; scroll-margin-bottom: clamp(0px, 100dvh - 308px, 48px) }
.in-reach { cursor: grab }
.held { cursor: grabbing }
.instruction { display: none; position: sticky; left: 0; width: 100cqw; padding: 6px 14px; text-align: center }

@container (width < 880px) {
  .instruction { display: block }
}

.stations {
  display: grid;
  grid-template-columns: 85fr repeat(5, minmax(0, 190fr)) minmax(0, 245fr);
  border-block: 1px solid var(--seam);
}

.stations::before { content: "" }

.station {
  display: grid;
  grid-template-columns: 1fr auto;
  grid-template-rows: auto auto 24px;
  height: 82px;
  padding: 4px 8px 2px;
  border-inline-end: 1px solid var(--seam);
  outline: none;
}

.station:first-child { border-inline-start: 1px solid var(--seam) }
.station input { grid-column: 1 / -1; width: 100%; min-width: 0; height: 24px; margin: 0 }
.add-fence { grid-area: 1 / 1 / 3 / -1; align-self: center }
.open-chart { grid-area: 3 / 1 / auto / -1; min-height: 0; height: 24px; color: var(--faint) }
.open-chart[aria-expanded=true] { background: var(--gold); color: var(--cocoa) }
.flip { gap: 3px; padding-inline: 3px; white-space: nowrap; font-variant-numeric: tabular-nums }
.trial { grid-template-rows: auto auto; align-content: center; align-items: center; border: 0; color: var(--faint); font-size: 0.8rem; white-space: nowrap }

#braid { aspect-ratio: 1280 / 300 }
.exception { padding: 5px 14px 1px; color: var(--faint) }
.exception strong { color: var(--cream) }
.preview { position: sticky; left: 0; width: 100cqw; padding: 5px 14px 0; color: var(--faint); white-space: nowrap }
.preview strong { color: var(--gold) }
.factory .good { color: var(--mint) }
.factory .bad { color: var(--raspberry) }

/* The chart stays put as the bench scrolls, and scrolls by itself. */
.chart { position: sticky; left: 0; width: 100cqw; padding: 6px 10px 8px; border-top: 1px solid var(--seam); outline: none }
.chart header { display: flex; flex-wrap: wrap; align-items: baseline; gap: 0 14px; margin: 0 4px 4px }
.chart h3 { margin: 0; font: 600 1.05rem var(--font-heading) }
.chart header p { color: var(--faint); font-size: 0.8rem }
.chart .grid { position: relative; overflow-x: auto; overscroll-behavior-x: contain; scroll-padding-inline-start: 76px }
.chart table { width: 100%; min-width: 860px; margin: 0; table-layout: fixed; border-collapse: separate; border-spacing: 0 }
.chart tr { background: none }

.chart :is(th, td) {
  height: auto;
  padding: 0;
  border: 0;
  color: var(--cream);
  font-size: 0.8rem;
  font-variant-numeric: tabular-nums;
  line-height: 1.15;
  text-align: center;
  vertical-align: middle;
  white-space: nowrap;
}

.chart small { color: var(--faint); font-size: 0.7rem; font-weight: 400 }
.chart td > div { align-content: center; height: 23px; cursor: pointer }
.chart th > div { border-radius: 6px }
.chart button { display: block; width: 100%; padding: 1px 0; border-radius: 6px; outline-offset: -2px; text-align: center }
.chart button small { display: block; color: inherit }
.chart .stub { position: sticky; left: 0; z-index: 1; width: 76px; padding: 0 6px 0 4px; background: var(--panel); text-align: start }
.chart tbody .stub small { float: inline-end; color: inherit; font-size: inherit }

/* Cells with one letter run together, and a gap shows where the piece tips to another side. */
.chart tbody div {
  border-block: 1px solid var(--panel);
  background: color-mix(in srgb, var(--dye) 32%, var(--panel));
  font-weight: 600;
}

.chart tbody .band-start { border-inline-start: 4px solid var(--panel) }
.chart td svg { width: 12px; height: 12px; stroke-width: 4; vertical-align: -1px }
.chart .dimmed :is(th, div) { color: var(--faint); font-style: italic; font-weight: 400 }
.chart .dimmed div { background: color-mix(in srgb, var(--dye) 11%, var(--panel)) }
.chart tfoot strong { padding: 2px; border-radius: 5px; background: var(--mint); color: var(--cocoa) }
.chart .previewed > * { box-shadow: inset 0 0 0 40px rgb(251 240 221 / 0.18) }
.chart td.present { position: relative }
.chart td.present::after { content: ""; position: absolute; inset: 0; border: solid var(--gold); border-width: 0 2px; pointer-events: none }
.chart thead .present { border-radius: 6px 6px 0 0; background: var(--gold); color: var(--cocoa) }
.chart .present button { outline-color: var(--cocoa) }
.chart .packed .present::after { border-bottom-width: 2px }

.swipe-note { display: none; color: var(--faint); font-size: 0.8rem; text-align: center }

@media (max-width: 1180px) {
  .workshop { grid-template-columns: repeat(2, minmax(0, 1fr)) }
  .workshop > aside { display: contents }
  .order { display: flex; align-items: center; gap: 14px }
  .order canvas { flex: none; width: 116px; margin: 0 }
  .order header { flex-wrap: wrap; justify-content: start }
  .bench { grid-area: 2 / 1 / auto / -1 }
  .tools { grid-column: 1 / -1 }
}

@media (max-width: 920px) {
  .factory { padding-inline: 10px }
  h1 { font-size: 1.5rem }
  .workshop { grid-template-columns: minmax(0, 1fr) }
  .swipe-note { display: block; grid-row: 3 }
  .bench { grid-row: 4 }
  .exception { position: sticky; left: 0; max-width: calc(100vw - 20px); min-height: 3lh }
  .preview + .exception { min-height: calc(3lh + 6px) }
}

@media (max-width: 360px) {
  .preview + .exception { min-height: calc(4lh + 6px) }
}
