@import "stet/look";
@palette { color: #d9a866; gray: warm }

html, body { margin: 0; height: 100%; overflow: hidden; background: #1b130e; }
main { display: grid; grid-template: minmax(0, 1fr) auto / minmax(0, 1fr); height: 100dvh; color: #f4e8d2; }

.tint-poppy { --tint: #ff6a50; }
.tint-barley { --tint: #e9bb5a; }
.tint-cornflower { --tint: #8ba3ff; }
.tint-water { --tint: #58c4ff; }
.tint-nitrogen { --tint: #e4dc4e; }
.tint-phosphorus { --tint: #ff78b9; }
svg { color: var(--tint, inherit); }

.bed { position: relative; overflow: clip; }
canvas { position: absolute; inset: 0; width: 100%; height: 100%; touch-action: none; cursor: crosshair; }
.notice { position: absolute; inset: 45% 0 auto; text-align: center; }
.toasts { --toasts-inset: 1rem 1rem auto auto; }

/* The sill's height mustn't depend on what it says, or the bed would jump about. */
.sill {
  display: grid;
  grid-template-columns: minmax(0, 1fr) auto;
  gap: 8px 24px;
  align-items: center;
  padding: 8px 18px 10px;
  border-top: 7px solid #85603d;
  background: linear-gradient(#150e0a, #261a12 12px, #21170f);
  white-space: nowrap;
  user-select: none;
}
.sill hgroup { display: block; }
.sill h1 { margin: 0; font: italic 20px/24px Georgia, serif; }
.sill p { margin: 0; overflow: hidden; font-size: 13px; line-height: 18px; color: #c4ae90; text-overflow: ellipsis; }

.toolbar { grid-column: 1 / -1; display: flex; flex-wrap: wrap; gap: 6px 14px; }
.toolbar > div { display: flex; gap: 2px; padding: 2px; border-radius: 10px; background: #0005; }
.toolbar > :last-child { margin-left: auto; }
.toolbar button { height: 34px; min-height: 0; padding: 0 11px; border: 0; border-radius: 8px; background: none; box-shadow: none; color: inherit; }
.toolbar button:hover { background: #fff1; }
.toolbar button[aria-pressed=true] { background: #ffffff1c; box-shadow: inset 0 0 0 1.5px var(--tint, #f4e8d2); }
.toolbar svg { width: 18px; height: 18px; }

@media (max-width: 1220px) {
  .toolbar span { display: none; }
}

@media (max-width: 720px) {
  .sill { grid-template-columns: minmax(0, 1fr); padding-inline: 10px; text-align: center; }
  .toolbar { justify-content: center; }
  .toolbar > :last-child { margin-left: 0; }
}
