section { display: grid; align-content: space-between; gap: 4px; }
.gauge { display: grid; grid-template-columns: 4rem 1fr 3.4rem; gap: 6px; align-items: center; margin-top: 2px; --level: #7fc45a; }
.slipping { --level: #f08c2e; }
.bar { position: relative; height: 7px; border-radius: 4px; background: #ffffff1a; }
.jolt { display: block; height: 100%; border-radius: inherit; background: var(--level); }
.grip { position: absolute; top: -3px; width: 2px; height: 13px; background: #fff; }
.verdict { color: var(--level); text-align: end; }

ul { display: flex; justify-content: space-between; gap: 6px; margin: 0; padding: 0; list-style: none; color: var(--muted-foreground); font-size: 11.5px; line-height: 1.15; }
li { margin: 0; }
b { display: block; color: #a5dd6c; font-size: 18px; font-variant-numeric: tabular-nums; }
