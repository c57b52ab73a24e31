.stage { position: relative; }
svg { display: block; width: 100%; border-radius: 10px; touch-action: none; user-select: none; }
svg :global(:is(.plate, .morsel, .towel)) { cursor: grab; }
.dragging svg, .dragging svg :global(*) { cursor: grabbing; }
.painting svg, .painting svg :global(*) { cursor: crosshair; }

.hint { margin: 7px 0 0; color: #f4e9dc; text-align: center; }
.notice { color: #ff9d8a; }
.moves { margin-left: 6px; color: #ffb870; white-space: nowrap; }

/* Room is kept for two lines, so that the panels don't jump when the hint changes. */
@media (max-width: 860px) { .hint { min-height: 3em; font-size: 13px; } }

.upright svg { width: min(100%, (100dvh - 205px) * 101 / 226); margin: auto; }

/* On a phone held sideways, room is kept for the header and two lines of help. */
@media (560px <= width <= 1000px) and (height <= 500px) {
  svg { width: min(100%, (100dvh - 122px) * 226 / 101); margin: auto; }
  .hint { font-size: 13px; }
}
