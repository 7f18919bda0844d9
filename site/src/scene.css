.scene {
  position: relative;
  display: grid;
  align-items: end;
  overflow: hidden;
  background: linear-gradient(transparent 15%, rgb(255 255 255 / 0.22)) var(--sky);
}

.scene, svg * { transition: background-color 0.4s, fill 0.4s, opacity 0.4s, rotate 0.14s linear }
svg { display: block; width: 100%; max-height: 16rem; overflow: visible }

.night {
  --sky: #232a68; --hills: #222862; --ground: #191d49; --leaves: #10143a; --trunk: #10143a;
  --wall: #4c4471; --roof: #14183f; --glass: #1a1d44; --puff: #444b83;
}

.twilight {
  --sky: #dd8468; --hills: #7a5580; --ground: #553a55; --leaves: #33304d; --trunk: #3d2f48;
  --wall: #9a5f5c; --roof: #74688c; --glass: #342c50; --puff: #a9889b;
}

.day {
  --sky: #6fbbec; --hills: #6f9c9a; --ground: #a9682f; --leaves: #3e7d47; --trunk: #7a5a45;
  --wall: #cf7d52; --roof: #c9d0d6; --glass: #4b4455; --puff: #e4e8ee;
}

.day.overcast { --sky: #98a6b8 }
.twilight.overcast { --sky: #7f6b88 }

.stars { fill: #fff6d8; opacity: 0 }
.night:not(.overcast) .stars { opacity: 1 }
.sun { fill: #ffe28a; transform-origin: 210px 205px }
.overcast .sun { opacity: 0.35 }
.night .sun { opacity: 0 }
.clouds { fill: var(--puff); opacity: 0 }
.overcast .clouds { opacity: 0.95 }

.hills { fill: var(--hills) }
.ground { fill: var(--ground) }
.baobab { fill: var(--leaves) }
.trunk, .plinth { fill: var(--trunk) }
.wall { fill: var(--wall) }
.roof { fill: var(--roof) }
.module { fill: #1c3f94; stroke: #a9c2f5; stroke-width: 0.9 }

.window { fill: var(--glass) }
.pupil { fill: #3a2418; opacity: 0 }
.glow { fill: var(--lamp); opacity: 0 }
.lamps-lit .window { fill: var(--lamp); filter: drop-shadow(0 0 6px #ffc23c) }
.lamps-lit .glow { opacity: 0.2 }
.lamps-on_reserve .window { fill: #a8623f }
.scene:not(.lamps-off) .pupil { opacity: 1 }

.gauge { fill: #6fe3b6 }
.gauge.low { fill: #ff8f80 }
.case { fill: #12153a; stroke: white; stroke-width: 1.4; stroke-linejoin: round }
.gauge text { fill: white; font-size: 13px; font-weight: 700 }

.time {
  position: absolute;
  top: 0.75rem;
  left: 0.75rem;
  margin-right: 0.75rem;
  padding: 0.1rem 0.6rem;
  border-radius: 1rem;
  background: rgb(16 20 58 / 0.7);
  font-size: 0.8rem;
  font-variant-numeric: tabular-nums;
}

@media (prefers-reduced-motion) {
  .scene, svg * { transition: none }
}

@media print {
  .scene { display: none }
}
