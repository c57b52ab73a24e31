.rail {
  --paper: #f7f0e1;
  display: flex;
  flex: 1;
  gap: 6px;
  align-items: start;
  min-width: 0;
  height: 62px;
  padding: 0 8px;
  border: 0;
  border-top: 7px solid #9aa4ac;
  border-radius: 0;
  box-shadow: none;
  background: none;
  container-type: inline-size;
  overflow-x: auto;
  scroll-padding-inline: 8px;
  scrollbar-width: none;
}

.rail :global([role="tab"]) {
  display: grid;
  flex: 1 0 auto;
  gap: 0;
  justify-items: center;
  align-content: end;
  justify-content: center;
  height: 44px;
  padding: 0 7px 7px;
  border: 0;
  border-radius: 0;
  box-shadow: none;
  background: #bdb4a2;
  color: #2b2019;
  outline-offset: -4px;
  outline-color: #2b2019;
  /* A torn edge. */
  mask: conic-gradient(from -45deg at bottom, #0000, #000 1deg 89deg, #0000 90deg) 50% / 7px 100%;
  transition: height 0.15s, background 0.15s;
}

.rail :global([role="tab"]:hover) { background: #d9d0bd; }
.rail :global([role="tab"][aria-selected="true"]) { height: 54px; background: var(--paper); }
.title { font: 700 11px/1.3 ui-monospace, Menlo, Consolas, monospace; letter-spacing: -0.03em; white-space: nowrap; }
.written { max-width: 7em; overflow: hidden; text-overflow: ellipsis; white-space: pre; }
/* With its padding, the chosen tab is never wider than the rail. */
:global([aria-selected="true"]) > .written { max-width: min(31em, 100cqw - 14px); }
.byline { display: flex; gap: 3px; align-items: center; }
.byline :global(svg) { width: 11px; height: 11px; }
small { color: #4d4036; font-size: 11px; line-height: 15px; }
.rating { color: #5d5044; font-size: 13px; line-height: 15px; letter-spacing: 0.08em; }
.rating b { color: #b53f00; }

/* Written titles can make the rail too long for a desk, and a mouse can't swipe it. */
@media (pointer: fine) and (height > 500px) {
  .rail { height: auto; min-height: 62px; scrollbar-width: thin; scrollbar-color: #9aa4ac transparent; }
}

.slip-place { position: absolute; inset: 0; display: grid; place-items: center start; padding-left: 8%; pointer-events: none; }

.slip {
  display: grid;
  gap: 8px;
  justify-items: center;
  padding: 16px 20px 22px;
  background: #f7f0e1;
  color: #2b2019;
  font-family: ui-monospace, Menlo, Consolas, monospace;
  rotate: -2deg;
  box-shadow: 0 8px 24px #0008;
  pointer-events: auto;
  animation: arrive 0.3s ease-out;
}

.slip h2 { margin: 0; color: inherit; font-size: 26px; }
.slip p, .slip ul, .slip li { margin: 0; padding: 0; list-style: none; }
.slip .rating { font-size: 30px; line-height: 1; }
.slip button { font-family: var(--font-sans); outline-color: #2b2019; }
@keyframes arrive { from { opacity: 0; translate: 0 -30px; } }
@media (prefers-reduced-motion: reduce) { .slip { animation: none; } }

@media (orientation: portrait) { .slip-place { place-items: end center; padding: 0 0 70px; } }

/* On a phone held sideways, the slip is short enough to leave the line of help clear. */
@media (560px <= width <= 1000px) and (height <= 500px) {
  .slip-place { align-items: start; padding: 10px 0 0 4%; }
  .slip { grid-template-columns: auto auto; align-items: center; gap: 6px 12px; padding: 8px 16px 12px; }
  .slip > :not(h2, .rating), .slip > h2:has(+ p) { grid-column: span 2; }
}
