.collar { display: grid; gap: 0.5rem; justify-items: center }
svg { width: min(100%, 15rem) }
text { text-anchor: middle }

.housing { fill: #2d3438 }
.wound { fill: none; stroke: var(--shown); stroke-width: 6 }
.face { fill: #e4e7e8; stroke: #14181a }
.hub { fill: #27493f; stroke: #a9b0b4; stroke-width: 5 }
.index { fill: var(--brass); stroke: #14181a; stroke-linejoin: round }
.reading { font: 700 42px var(--font-heading); fill: #fff }
.scale-name { font-size: 10px; letter-spacing: 0.08em; text-transform: uppercase; fill: var(--brass) }
.figured { font-size: 13px; fill: #cddbd3 }

.scale line { stroke: #14181a; stroke-width: 1.2 }
.scale line.thin { stroke-width: 0.5 }
.scale text { font-size: 15px; font-weight: 600; fill: #14181a }

@media (prefers-reduced-motion: no-preference) {
  .scale { transition: rotate 0.6s ease-in-out }
  .backing-out { animation: back-out 0.6s ease-in-out }
}

/* The dial is seen to go a turn beyond its reading, and to come in to it. */
@keyframes back-out {
  from { transform: rotate(calc(var(--out) - 360deg)) }
  50% { transform: rotate(-360deg) }
}

.order { margin: 0; font-size: 0.92rem; font-weight: 600; text-align: center; text-wrap: balance }
.run { margin: 0; font-size: 0.92rem }

/* The settings are on a brass plate, as they are on a headstock. */
.levers {
  display: flex;
  justify-content: space-around;
  width: min(100%, 20rem);
  margin: 0;
  padding: 0.4rem;
  border: 1px solid #9a7418;
  border-radius: 5px;
  background: linear-gradient(160deg, #f3d98b, #d9b04d);
  color: #2b2005;
  text-align: center;
}
.levers dt { font-size: 0.68rem; letter-spacing: 0.06em; text-transform: uppercase; color: inherit }
.levers dd { margin: 0; font: 700 1.2rem var(--font-heading) }
