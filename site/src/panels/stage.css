.stage { position: relative; border-radius: 10px; overflow: hidden; box-shadow: 0 0 0 1px #0008, 0 12px 30px #0007; }
svg { display: block; width: 100%; touch-action: none; user-select: none; }
