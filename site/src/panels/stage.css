.stage { position: relative; border-radius: 10px; overflow: hidden; box-shadow: 0 0 0 1px #0008, 0 12px 30px #0007; }
svg { display: block; width: 100%; touch-action: none; user-select: none; }
svg :global(:is(.plate, .morsel, .towel)) { cursor: grab; }
.dragging svg, .dragging svg :global(*) { cursor: grabbing; }
.painting svg, .painting svg :global(*) { cursor: crosshair; }

.hint {
  position: absolute;
  inset: auto 0 2.4%;
  width: fit-content;
  margin: 0 auto;
  padding: 5px 16px;
  border-radius: 20px;
  background: #140f0dcc;
  color: #f4e9dc;
  text-align: center;
  pointer-events: none;
}
.moves { margin-left: 6px; color: #ffb870; white-space: nowrap; }

/* There's no room on the floor for the hint, so it goes below. */
@media (max-width: 860px), (orientation: portrait) {
  .stage { box-shadow: none; }
  svg { border-radius: 10px; }
  .hint { position: static; display: block; min-height: 3.6em; padding: 8px 0 0; background: none; font-size: 13px; }
}

.upright svg { width: min(100%, (100dvh - 205px) * 101 / 226); margin: auto; }
