.rail {
  --paper: #f7f0e1;
  display: flex;
  flex: 1;
  gap: 6px;
  align-items: start;
  min-width: 0;
  height: 62px;
  padding: 0 8px;
  border: 0;
  border-top: 7px solid #9aa4ac;
  border-radius: 0;
  box-shadow: none;
  background: none;
  container-type: inline-size;
  overflow-x: auto;
  scroll-padding-inline: 8px;
  scrollbar-width: none;
}

.rail :global([role="tab"]) {
  display: grid;
  flex: 1 0 auto;
  gap: 0;
  justify-items: center;
  align-content: end;
  justify-content: center;
  height: 44px;
  padding: 0 7px 7px;
  border: 0;
  border-radius: 0;
  box-shadow: none;
  background: #bdb4a2;
  color: #2b2019;
  outline-offset: -4px;
  outline-color: #2b2019;
  /* A torn edge. */
  mask: conic-gradient(from -45deg at bottom, #0000, #000 1deg 89deg, #0000 90deg) 50% / 7px 100%;
  transition: height 0.15s, background 0.15s;
}

.rail :global([role="tab"]:hover) { background: #d9d0bd; }
.rail :global([role="tab"][aria-selected="true"]) { height: 54px; background: var(--paper); }
.title { font: 700 11px/1.3 ui-monospace, Menlo, Consolas, monospace; letter-spacing: -0.03em; white-space: nowrap; }
.written { max-width: 7em; overflow: hidden; text-overflow: ellipsis; white-space: pre; }
/* With its padding, the chosen tab is never wider than the rail. */
:global([aria-selected="true"]) > .written { max-width: min(31em, 100cqw - 14px); }
.byline { display: flex; gap: 3px; align-items: center; }
.byline :global(svg) { width: 11px; height: 11px; }
small { color: #4d4036; font-size: 11px; line-height: 15px; }

/* Written titles can make the rail too long for a desk, and a mouse can't swipe it. */
@media (pointer: fine) and (height > 500px) {
  .rail { height: auto; min-height: 62px; scrollbar-width: thin; scrollbar-color: #9aa4ac transparent; }
}
