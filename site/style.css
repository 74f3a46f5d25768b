@import "stet/look";
@palette { color: #d9a866; gray: warm }

html, body { margin: 0; height: 100%; overflow: hidden; background: #1b130e; }
main { display: grid; grid-template: minmax(0, 1fr) auto / minmax(0, 1fr); height: 100dvh; color: #f4e8d2; }

.tint-poppy { --tint: #ff6a50; }
.tint-barley { --tint: #e9bb5a; }
.tint-cornflower { --tint: #8ba3ff; }
.tint-water { --tint: #58c4ff; }
.tint-nitrogen { --tint: #e4dc4e; }
.tint-phosphorus { --tint: #ff78b9; }
.tint-sprout { --tint: #8fdc7a; }
.tint-straw { --tint: #d9b98a; }
svg { color: var(--tint, inherit); }

.bed { position: relative; overflow: clip; }
.bed canvas { position: absolute; inset: 0; width: 100%; height: 100%; touch-action: none; cursor: crosshair; }
.bed canvas.looking { cursor: grab; }
canvas:focus-visible { outline-offset: -3px; }
.ring { position: absolute; width: 20px; height: 20px; translate: -50% -50%; border: 2px solid #fff; border-radius: 50%; box-shadow: 0 0 0 2px #000a; pointer-events: none; }
canvas:not(:focus) + .ring { display: none; }
.notice { position: absolute; inset: 45% 0 auto; text-align: center; }
.toasts { --toasts-inset: 1rem 1rem auto auto; }

/* The sill's height mustn't depend on what it says, or the bed would jump about. */
.sill {
  display: grid;
  grid-template-columns: minmax(0, 1fr) auto;
  gap: 8px 24px;
  align-items: center;
  padding: 8px 18px 10px;
  border-top: 7px solid #85603d;
  background: linear-gradient(#150e0a, #261a12 12px, #21170f);
  user-select: none;
}
.sill :is(h1, h2, p) { white-space: nowrap; }
.sill hgroup { display: block; }
.sill h1 { margin: 0; font: italic 20px/24px Georgia, serif; }
.sill p { margin: 0; overflow: hidden; font-size: 13px; line-height: 18px; color: #c4ae90; text-overflow: ellipsis; }

.strings { position: absolute; inset: 0; width: 100%; height: 100%; pointer-events: none; filter: drop-shadow(0 0 1px #000); }
.strings line { stroke: var(--tint); stroke-width: 2; stroke-linecap: round; }
.tag {
  position: absolute;
  gap: 4px;
  min-height: 0;
  padding: 0;
  border: 1px solid color-mix(in srgb, var(--tint) 55%, transparent);
  border-radius: 11px;
  background: #1b130e;
  color: var(--tint);
  font-size: 12px;
  white-space: nowrap;
}
.tag[aria-current=true] { background: var(--tint); color: #1b130e; }
.tag[aria-pressed=true] { border: 2px solid #fff; }
.tag svg { color: inherit; }
.tag svg, .gauge svg { width: 12px; height: 12px; }

.readout { display: flex; gap: 16px; align-items: center; justify-content: center; height: 42px; text-align: right; font-variant-numeric: tabular-nums; }
.readout h2 { margin: 0; font-size: 15px; line-height: 24px; }
.readout small { margin-left: 6px; font-size: 13px; font-weight: normal; color: #c4ae90; }
.readout button { height: 34px; min-height: 0; padding: 0 11px; border: 0; border-radius: 8px; background: #ffffff14; box-shadow: none; color: inherit; white-space: nowrap; }
.readout button:hover { background: #fff2; }
.gauge { display: flex; gap: 5px; align-items: center; height: 14px; }
.gauge > div { width: clamp(28px, 7vw, 110px); border-radius: 3px; background: #0008; }
.gauge > div > div { height: 6px; border-radius: 3px; background: var(--tint); }

.toolbar { grid-column: 1 / -1; display: flex; flex-wrap: wrap; gap: 6px 14px; }
.toolbar > div { display: flex; gap: 2px; padding: 2px; border-radius: 10px; background: #0005; }
.toolbar > :last-child { margin-left: auto; }
.toolbar button { height: 34px; min-height: 0; padding: 0 11px; border: 0; border-radius: 8px; background: none; box-shadow: none; color: inherit; }
.toolbar button:hover { background: #fff1; }
.toolbar button[aria-pressed=true] { background: #ffffff1c; box-shadow: inset 0 0 0 1.5px var(--tint, #f4e8d2); }
.toolbar svg { width: 18px; height: 18px; }

.help h2 { outline: 0; }
.help p { color: inherit; }
.help b { color: var(--tint); }

/* Here notices would reach the help. A tall pile of them scrolls, to leave room for its beginning. */
@media (width < 1136px) {
  .help { top: var(--notices-height); max-height: calc(100% - 34px - var(--notices-height)); }
  .help .toasts { max-height: calc(100dvh - 190px) !important; overflow-y: auto; }
}

.herbarium { --margin: clamp(6px, 2vw, 24px); display: flex; flex-direction: column; gap: 0; width: 100vw; max-width: none; height: 100dvh; max-height: none; margin: 0; padding: 0; border: 0; border-radius: 0; background: #21170f; color: #f4e8d2; }
.herbarium > header { display: flex; flex: none; gap: 8px; align-items: center; justify-content: space-between; margin: 0; padding: 6px var(--margin); }
.herbarium > * { margin-block: 0; }
.herbarium h2 { margin: 0; font: italic 22px/32px Georgia, serif; }
.paper { border-radius: 2px; background: #f7f0de; box-shadow: inset 0 0 40px #c9a86a33, 0 2px 8px #0009; color: #33271a; font-family: Georgia, serif; }

.collection { flex: 1; padding: 0 var(--margin) var(--margin); overflow-y: auto; outline: 0; }
.collection > p { margin: 0 0 12px; color: #c4ae90; }
.collection > .empty { max-width: 36rem; margin: 15vh auto 0; color: inherit; }
.collection ul { display: grid; grid-template-columns: repeat(auto-fill, minmax(min(200px, 44vw), 1fr)); gap: 16px var(--margin); margin: 0; padding: 0; list-style: none; }
.collection li { margin: 0; }
.collection svg { position: absolute; top: 6px; right: 6px; rotate: 35deg; }
.collection .paper { position: relative; display: block; width: 100%; padding: 8px 8px 10px; text-align: center; }
.collection canvas { display: block; width: 100%; height: auto; }
.collection b { display: block; font-size: 17px; font-style: italic; font-weight: normal; }
.collection small { color: #6b5a44; }
.actions { display: flex; flex-wrap: wrap; justify-content: space-between; margin-top: 4px; }
.actions button { padding-inline: clamp(2px, 0.5vw, 6px); font-size: min(13px, 3.75vw); }
.actions [aria-pressed=true] { background: #d9a866; color: #1b130e; }
.prompt { flex: none; margin: 0; background: #d9a866; color: #1b130e; line-height: 32px; text-align: center; }

.study { display: flex; flex: 1; flex-direction: column; gap: 6px; min-height: 0; padding: 0 var(--margin) 8px; }
.sheets { display: grid; flex: 1; grid-auto-columns: minmax(0, 1fr); grid-auto-flow: column; grid-template-rows: minmax(140px, 1fr) auto; gap: 0 6px; min-height: 0; overflow-y: auto; }
.sheets article { display: grid; grid-row: span 2; grid-template: subgrid / minmax(0, 1fr); padding: clamp(4px, 1.6vw, 22px); outline: 1px solid #7d6d5866; outline-offset: calc(clamp(4px, 1.6vw, 22px) / -2); }
.plate { position: relative; color-scheme: light; }
.plate canvas { position: absolute; left: 30px; width: calc(100% - 30px); height: 100%; touch-action: none; cursor: grab; }
.plate button { border: 1px solid #7d6d5866; background: #f7f0deee; color: inherit; }
.ruler { position: absolute; width: 30px; height: 100%; border-right: 1px solid; box-sizing: border-box; color: #6b5a44; }
.ruler line { stroke: currentColor; }
.ruler text { fill: currentColor; font-size: 11px; text-anchor: end; dominant-baseline: middle; }
.plate > small { position: absolute; top: 0; left: 34px; font-size: 11px; font-style: italic; line-height: 1; color: #6b5a44; }

/* Its height mustn't depend on the figures, or the picture would jump about. */
.caption { display: flex; gap: 8px; justify-content: space-between; align-items: end; margin-top: 6px; padding: 4px 4px 0; border-top: 3px double #7d6d58; font-size: 13px; line-height: 16px; font-variant-numeric: lining-nums tabular-nums; white-space: nowrap; }
.label :is(h3, p) { margin: 0; color: inherit; font: inherit; }
.label h3 { font-size: 20px; font-style: italic; line-height: 24px; }
.label .ending { margin-bottom: 3px; color: #6b5a44; }
.label span { display: block; }
.key { margin: 0; padding: 0; list-style: none; }
.key li { margin: 0; }
.key i { display: inline-block; width: 14px; height: 4px; margin-right: 5px; border-radius: 2px; vertical-align: middle; }

.timeline { display: flex; flex: none; flex-wrap: wrap; gap: 0 8px; align-items: center; padding: 5px clamp(6px, 1.6vw, 22px); color-scheme: light; }
.timeline button { width: 72px; padding: 0; border: 0; background: #33271a; color: #f7f0de; }

/* A band runs between the middles of the slider's thumb at its two ends. */
.track { display: grid; flex: 1; gap: 2px; min-width: 0; }
.band { width: calc(100% - 16px); height: 9px; margin-inline: 8px; shape-rendering: crispEdges; }
.track input { width: 100%; height: 24px; min-height: 0; margin: 0; }

.timeline .key { display: flex; flex-wrap: wrap; gap: 0 10px; justify-content: center; width: 100%; margin-bottom: 4px; font-size: clamp(11px, 1.4vw, 14px); line-height: 1.3; }

@media (min-width: 760px) {
  .study:not(.alone) .label { display: grid; flex: 1; grid-template: auto auto auto / 1fr 1fr auto; grid-auto-flow: column; align-items: end; font-size: clamp(13px, 1.2vw, 16px); line-height: 1.35; }
  .study:not(.alone) :is(.sugar, .extent) { grid-row: span 3; }
}

/* One sheet in a wide window has its caption at the side, which scrolls if the window is short. */
@media (min-width: 560px) and (min-aspect-ratio: 1) {
  .alone { width: min(100%, 130dvh + 200px); margin-inline: auto; }
  .alone article { grid-template: minmax(0, 1fr) / minmax(0, 1fr) 14em; column-gap: 12px; font-size: clamp(12px, 2dvh, 16px); }
  .alone .caption { flex-direction: column; align-items: stretch; align-self: end; max-height: 100%; margin: 0; padding: 0.9em 1em; overflow-y: auto; border: 3px double #7d6d58; font-size: 1em; line-height: 1.4; scrollbar-width: thin; }
  .alone h3 { font-size: 1.9em; line-height: 1.2; }
  .alone .label p { margin-bottom: 0.6em; }
}

@media (max-width: 1270px) {
  .toolbar .tint-herbarium span { display: none; }
}

@media (max-width: 1220px) {
  .toolbar span { display: none; }
}

@media (720px < width <= 1000px) {
  .readout button span { display: none; }
}

/* A narrow window's sill is a column, unless that would leave the bed under 60% of the height. */
@media (560px <= width <= 720px) and (height < 520px) {
  .sill { grid-template-columns: minmax(0, 1fr); row-gap: 4px; padding: 2px 10px 6px; }
  .sill hgroup, .readout button span { display: none; }
  .toolbar { column-gap: 6px; }
  .toolbar button { width: 5.7vw; padding: 0; }
}

@media (width < 560px), (width <= 720px) and (height >= 520px) {
  .sill { grid-template-columns: minmax(0, 1fr); row-gap: 4px; padding: 2px 10px 10px; text-align: center; }
  .sill h1 { line-height: 22px; }
  .sill p { font-size: min(11.5px, 3.4vw); }
  .readout { flex-wrap: wrap; gap: 0 12px; height: 58px; text-align: center; }
  .readout > :first-child { width: 100%; }
  .readout button { height: 22px; padding: 0 8px; font-size: 12px; }
  .readout button svg { display: none; }
  .readout h2 { font-size: 14px; line-height: 18px; }
  .readout small { font-size: 12px; line-height: 1; }
  .gauges { display: flex; gap: 12px; }
  .gauge > div { width: min(60px, 12vw); }
  .toolbar { justify-content: center; }
  .toolbar > :last-child { margin-left: 0; }
}

@media (max-width: 345px) {
  .toolbar button { width: 32px; padding: 0; }
}
