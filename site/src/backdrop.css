[class^="sky-"] {
  --zenith: #5aa9e6; --horizon: #d8efff; --sun: #fff7cf; --town: #9dbfdc; --ground: #b9ae9c;
  --wall: #dcc9a5; --stone: #f3e8d0; --window: #7792b3; --crowd: #4b5680;
}

.sky-trade { --zenith: #7d93ab; --horizon: #e1e6e6; --sun: #ffffff55; --town: #9eacba; }
.sky-state { --zenith: #2f7fd6; --horizon: #ffeec7; --town: #b5b5c9; }
.sky-wedding { --zenith: #a695e0; --horizon: #ffdcdc; --town: #cfaac9; --wall: #e8c8b8; }

.sky-summit {
  --zenith: #4a3d8a; --horizon: #ffa368; --sun: #ffd9a0; --town: #8d5f86; --ground: #977a78;
  --wall: #c79a83; --stone: #ebc3a0; --window: #ffe3a1; --crowd: #3b2c55;
}

.sky-midnight {
  --zenith: #0d1338; --horizon: #46559c; --sun: #eef1ff; --town: #303b78; --ground: #4a4f7c;
  --wall: #575c8c; --stone: #777cab; --window: #ffd98a; --crowd: #161b3d;
}

.zenith { stop-color: var(--zenith); }
.horizon { stop-color: var(--horizon); }
.sun { fill: var(--sun); }
.clouds { stroke: var(--horizon); stroke-width: 22; stroke-linecap: round; opacity: 0.6; }
.town { fill: var(--town); }
.ground { fill: var(--ground); }
.wall { fill: var(--wall); }
.stone { fill: var(--stone); }
.steps { stroke: var(--ground); stroke-width: 1.5; }
.window { fill: var(--window); }
.crowd { fill: var(--crowd); }
.national { fill: var(--deep); }
.carpet { fill: none; stroke: #b3232f; stroke-width: 7; }
