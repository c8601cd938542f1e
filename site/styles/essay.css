/* A passage takes over the chart once it's above this share of the window. state/reading.stet reads it. */
:root { --eye-level: 0.6 }

/* The text scrolls on the left while the chart stays put on the right. */
.story {
  display: grid;
  grid-template: "text stage" / clamp(18rem, 33vw, 26rem) minmax(0, 1fr);
  gap: clamp(1.5rem, 4vw, 4rem);
  max-width: 92rem;
  margin: 0 auto;
  padding: 0 clamp(1rem, 3vw, 3rem);
}

.text { grid-area: text; container-type: inline-size; padding-bottom: 12vh }
.step { min-height: 88vh; padding: 15vh 0 3rem; outline: none }

.passage { display: grid; gap: 0.9rem; min-width: 0; opacity: 0.35; transition: opacity 0.4s }
.current .passage { opacity: 1 }
.passage > p { margin: 0; font: 1.125rem/1.5 var(--serif) }
.passage h2 { margin: 0; font: 600 1.9rem/1.12 var(--serif); letter-spacing: -0.01em; text-wrap: balance }

.passage .hint { margin: 0; font: 0.875rem/1.45 var(--font-sans); color: var(--faint-ink) }
.amount { white-space: nowrap }

.controls { display: grid; gap: 0.9rem; padding: 1rem; border: 1px solid var(--rule); border-radius: 10px; background: var(--paper) }
.slider { display: flex; flex-wrap: wrap; justify-content: space-between; align-items: baseline; gap: 0.2rem }
.slider b { font-size: 1.25rem; color: var(--tone, var(--you)); font-variant-numeric: tabular-nums }
.slider input { width: 100%; max-width: none }

/* In Chromium, a box inside each slider refuses two fingers, whatever its touch-action is set to.
   Safari needs that box to place the thumb, and is told apart by its prefix. */
@supports not (-webkit-hyphens: none) {
  .slider input { align-content: center; touch-action: pan-y pinch-zoom }
  .slider input::-webkit-slider-container { display: contents }
}

.controls .segmented { display: flex; width: 100% }
.controls .segmented button { flex: 1; padding-inline: 0.3rem; white-space: nowrap }
.controls .markets { flex-wrap: wrap; height: auto }
.choice { display: grid; grid-template-columns: auto 1fr; align-items: center; gap: 1rem }
.controls details { margin: 0; padding: 0; border: 0 }
.controls summary { padding: 0; font-size: 0.8125rem; font-weight: 400; color: var(--faint-ink) }
.controls details > :not(summary) { margin: 0.5rem 0 0 }
.controls details b { font-size: 0.875rem }

.rates { gap: 0.45rem }
.rates .slider { gap: 0 }
.rates .slider b { font-size: 0.9375rem }
.rates > button { justify-self: start }
.rates .stopped { color: var(--loss-ink) }

.waterfall { grid-template-columns: max-content 1fr max-content; gap: 0 0.6rem; margin: 0; padding-block: 0.7rem; list-style: none; font-size: 0.8125rem; font-variant-numeric: tabular-nums }
.waterfall li { display: grid; grid-column: 1 / -1; grid-template-columns: subgrid; margin: 0; line-height: 1.5rem }
.waterfall li > :first-child { min-width: 5.25rem; color: var(--ink) }
.waterfall .total { font-weight: 700 }
.waterfall .amount { min-width: 4.5rem; text-align: right }
.track { position: relative }
.track::before { content: ""; position: absolute; inset-block: 0; left: var(--zero); border-left: 1px solid var(--claims) }
.track i { position: absolute; inset-block: 0.3rem; min-width: 1px; background: var(--faint-ink) }
.gain > .track i { background: var(--gain) }
.loss > .track i { background: var(--loss) }
.total > .track i { background: var(--you) }

.passage > .challenge { display: flex; gap: 0.5rem; font: 0.875rem/1.4 var(--font-sans) }
.challenge svg { flex: none; width: 1.2rem; height: 1.2rem; color: var(--loss-ink) }
.challenge.met, .challenge.met svg { color: var(--gain-ink) }

.house-picker { display: grid; grid-template-columns: repeat(12, 1fr) }
.house-picker button { min-width: 0; min-height: 0; padding: 0.35rem 0; border-radius: 4px }
.house-picker button:hover { background: var(--rule) }
.house-picker .house { width: 1.25rem }

/* The margin lines the curve up with the travel of the slider's thumb. */
.curve { position: relative; height: clamp(6rem, 22vh, 11rem); margin: 0 8px }
.curve svg { display: block; width: 100%; height: 100% }
.curve .losing { fill: color-mix(in srgb, var(--loss) 28%, transparent) }
.curve .gaining { fill: var(--gain) }
.curve polyline { fill: none; stroke: var(--ink); stroke-width: 1.25; stroke-linejoin: round; vector-effect: non-scaling-stroke }
.curve .level { position: absolute; inset-inline: 0; border-top: 1px dotted var(--claims); text-align: right; font-size: 0.75rem; color: var(--faint-ink) }
.curve .tick { position: absolute; bottom: -0.5rem; translate: -50%; font-size: 0.75rem; color: var(--faint-ink) }
.curve .marker { position: absolute; width: 13px; height: 13px; translate: -50% -50%; border: 2px solid var(--paper); border-radius: 50%; background: var(--you) }

.watch { gap: 0.35rem; font-size: 0.875rem; font-variant-numeric: tabular-nums }
.watch p { margin: 0 }
.measure { display: grid; grid-template-columns: 5.5rem 1fr auto; gap: 0.25rem }
.measure span:not(.loss) { color: var(--faint-ink) }
.watch .finding { margin-top: 0.3rem; padding-top: 0.6rem; border-top: 1px solid var(--rule) }
.declared, .spiral { border-color: var(--loss); box-shadow: 0 0 0 3px color-mix(in srgb, var(--loss) 22%, transparent) }
.declared .finding, .spiral b { font-weight: 700; color: var(--loss-ink) }

.passage > button { justify-self: start }
.record { font-size: 0.8125rem }
.record :is(th, td) { height: auto; padding: 0.3rem 0.45rem }

/* Seven columns only fit beside the chart if the counts' headings stand on end. */
.five-years { min-width: 0; font-size: 0.8125rem; font-variant-numeric: tabular-nums }
.five-years .record :is(th, th *, td) { font-size: inherit }
.five-years thead :is(th, th *) { vertical-align: bottom; line-height: 1.1; white-space: normal }
.five-years thead th:nth-child(-n + 4) { width: 7% }
.five-years thead th:nth-child(-n + 4) > * { writing-mode: vertical-rl; rotate: 180deg }
/* The others take two lines, since on one they can just fit and then read as a single phrase. */
.five-years thead th:nth-child(5) > * { display: inline-block; max-width: 5.5em }
.five-years thead th:nth-child(n + 6) > * { display: inline-block; width: min-content }
.five-years .total { display: flex; justify-content: space-between; gap: 0.5rem; margin: 0; padding: 0.3rem 0.45rem; border-top: 1px solid var(--rule) }
.passage > .spiral-test { font: 0.875rem/1.45 var(--font-sans) }

/* A touch screen's larger type doesn't fit a narrow column. */
@container (width < 21rem) {
  .controls .segmented button, .choice, .record :is(th, th *, td) { font-size: 0.8125rem }
  .record :is(th, td) { padding-inline: 0.25rem }
}

@container (width < 24rem) {
  .five-years .record { font-size: 0.75rem }
  .five-years :is(.record :is(th, td), .total) { padding-inline: 0.125rem }
}

p.chapter, .passage > .chapter {
  font: 600 0.75rem var(--font-sans);
  letter-spacing: 0.12em;
  text-transform: uppercase;
  color: var(--loss-ink);
}
