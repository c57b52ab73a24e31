.help { width: min(46rem, 94vw); max-width: none; }
header { display: flex; align-items: center; justify-content: space-between; }
h2 { margin: 0; }
.pages { display: flex; flex-wrap: wrap; gap: 12px 32px; }
.pages > div { flex: 3 1 17rem; }
.pages > :global(dl) { flex: 1 1 13rem; margin: 0; font-size: 13px; }
p { margin: 0 0 12px; }
b { color: #ffb870; }
