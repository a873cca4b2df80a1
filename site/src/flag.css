.flag { width: 1.5em; height: 1em; flex: none; border-radius: 2px; vertical-align: -0.12em; }
.field { fill: var(--deep); }
