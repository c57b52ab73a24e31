.slip-place { position: absolute; inset: 0; display: grid; place-items: center start; padding-left: 8%; pointer-events: none; }

.slip {
  display: grid;
  gap: 8px;
  justify-items: center;
  padding: 16px 20px 22px;
  background: #f7f0e1;
  color: #2b2019;
  font-family: ui-monospace, Menlo, Consolas, monospace;
  rotate: -2deg;
  box-shadow: 0 8px 24px #0008;
  pointer-events: auto;
  animation: arrive 0.3s ease-out;
}

.slip h2 { margin: 0; color: inherit; font-size: 26px; }
.slip p, .slip ul, .slip li { margin: 0; padding: 0; list-style: none; }
.slip :global(.rating) { font-size: 30px; line-height: 1; }
.slip button { font-family: var(--font-sans); outline-color: #2b2019; }
@keyframes arrive { from { opacity: 0; translate: 0 -30px; } }
@media (prefers-reduced-motion: reduce) { .slip { animation: none; } }

@media (orientation: portrait) { .slip-place { place-items: end center; padding: 0 0 70px; } }

/* On a phone held sideways, the slip is short enough to leave the line of help clear. */
@media (560px <= width <= 1000px) and (height <= 500px) {
  .slip-place { align-items: start; padding: 10px 0 0 4%; }
  .slip { grid-template-columns: auto auto; align-items: center; gap: 6px 12px; padding: 8px 16px 12px; }
  .slip > :not(h2, .rating), .slip > h2:has(+ p) { grid-column: span 2; }
}
