/* The cover is at dusk in both color schemes. */
.cover {
  display: flex;
  flex-direction: column;
  justify-content: space-between;
  min-height: 100svh;
  overflow: hidden;
  background: linear-gradient(#101c33, #243c63 48%, #7c6483 74%, #eda274 91%);
  color: #fbf5e8;
}

.titles { position: relative; display: grid; justify-items: center; gap: 1.1rem; margin: auto 0 -4vw; padding: 3rem 1.25rem 0; text-align: center }
.titles > * { margin: 0 }
.titles .chapter { color: var(--lamp) }
.titles h1 { font: 600 clamp(2.9rem, 7vw, 6rem)/1 var(--serif); letter-spacing: -0.02em; text-wrap: balance }
.standfirst { max-width: 36rem; font: clamp(1.15rem, 1.8vw, 1.45rem)/1.4 var(--serif) }
.titles button { margin-top: 0.5rem; padding-inline: 1.3rem; border-radius: 2rem; background: var(--lamp); color: #14203a; font-weight: 600 }

.cover > svg { display: block; flex: none; width: 100%; height: auto; margin-top: auto; pointer-events: none }
.terrace-0 { fill: #2f4166 }
.terrace-1 { fill: #233353 }
.terrace-2 { fill: #182540 }
.river { fill: #6d86b3 }
.ripples { stroke: #f6c9a0; stroke-width: 2; stroke-linecap: round }

.cottage path { fill: #0b1324 }
.cottage rect { fill: var(--lamp); filter: drop-shadow(0 0 5px #ffb938) }
.cottage.leaving rect { animation: lights-out 0.5s var(--wait) forwards }

@keyframes lights-out {
  to { fill: #2b3a58; filter: none }
}

@media (max-width: 40rem) {
  .titles { margin-bottom: 1rem }
  .cover > svg { width: 175%; max-width: none; margin-left: -58% }
}
