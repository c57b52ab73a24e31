@import "stet/look";

@palette { color: #f08c2e; gray: warm }

:root {
  --font-size: 14px;
  --font-heading: "Iowan Old Style", Palatino, Georgia, serif;
  --steel: #aab3ba;
  --water: #58b0ea;
  --oil: #ecc535;
  --sauce: #e5553b;
  --towel: #f0e9d8;
}

html, body { background: #171312; }

/* The counter is as wide as it can be while the whole page still fits in the window. */
main {
  display: grid;
  gap: 8px;
  width: min(100%, max(1070px, (100dvh - 256px) * 226 / 101));
  margin: auto;
  padding: 0 14px 10px;
  background: none;
}

main > header { display: flex; gap: 16px; align-items: center; min-width: 0; padding-top: 10px; }
.corner { display: flex; }
.corner button:not(:hover) { background: none; }
h1 { margin: 0; max-width: 6.6em; color: #f7e8d4; font-size: 22px; font-style: italic; line-height: 1.05; }
[role="tabpanel"] { margin: 0; padding: 0; }

.deck { display: grid; grid-template-columns: 1.15fr 1.1fr 1.05fr 1fr; gap: 10px; }
.panel { padding: 10px 12px; border-radius: 10px; background: #241e1c; font-size: 13px; min-width: 0; }
.panel h2 { margin: 0; color: #d9b48f; font: 600 11px/1.5 var(--font-sans); letter-spacing: 0.08em; text-transform: uppercase; }
.deck button[aria-pressed="true"] { background: #f08c2e26; box-shadow: inset 0 0 0 1px var(--primary); }

@media (max-width: 1060px) {
  main > header { flex-wrap: wrap; gap: 0; padding-top: 2px; }
  main > header [role="tablist"] { order: 1; min-width: 100%; }
  h1 { flex: 1; max-width: none; }
  .deck { grid-template-columns: 1fr 1fr; }
}

@media (max-width: 600px) {
  main { gap: 6px; padding-inline: 10px; }
  .deck { grid-template-columns: 1fr; }
}

/* A writer goes back and forth between the tools and an upright counter, so they stand side by side. */
@media (orientation: portrait) {
  main.writing { grid-template-columns: minmax(0, 1fr) 98px; }
  .writing > header, .writing .panel[aria-label="Your ticket"] { grid-column: 1 / -1; }
  .writing .deck { display: contents; }
  .writing .panel { padding: 6px; }
}

/* On a phone held sideways, the throw and the tools stand beside the counter, and the readings go
   below. The panels' own sheets use the same query. */
@media (560px <= width <= 1000px) and (height <= 500px) {
  main { grid-template-columns: calc(50% - 3px) minmax(0, 1fr) max(172px, 22%); gap: 6px; padding-inline: 8px; }
  main > header { grid-column: 1 / -1; flex-wrap: nowrap; gap: 8px; }
  main > header [role="tablist"] { order: 0; min-width: 0; }
  h1 { flex: none; max-width: 6.6em; }
  [role="tabpanel"] { grid-area: 2 / 1 / span 2 / span 2; align-self: start; position: sticky; top: 0; }
  .deck { display: contents; }
  .panel:is([aria-label="Throw"], [aria-label="Tools"]), .writing .panel { padding: 6px; }
  .panel[aria-label="Food"] { grid-column: span 2; }
}
