.stage {
  --axis: 3.25rem;
  --street: 2.9rem;
  --lot: calc(100% / 48);
  grid-area: stage;
  position: sticky;
  top: 0;
  display: flex;
  flex-direction: column;
  height: 100vh;
  margin: 0;
  padding: 1.75rem 0 1.25rem;
  font-size: 0.8125rem;
  font-variant-numeric: tabular-nums;
  user-select: none;
}

.stage figcaption { font-size: 1.125rem; font-weight: 600; color: var(--ink) }

/* Each street has a color, which its houses and their bars share. */
.on-town { --tone: var(--ink) }
.on-supposed, .on-will_stay, .on-insured { --tone: var(--you) }
.on-higher_deductible { --tone: var(--higher-deductible) }
.on-rival { --tone: var(--rival) }
.on-will_leave, .on-uninsured { --tone: var(--faint-ink) }

/* The same swatches mark the legend and the words in the text. */
.legend { display: flex; flex-wrap: wrap; gap: 0 1.1em; margin: 0.4em 0 0; padding: 0; list-style: none; color: var(--faint-ink) }
[class^="key-"] { white-space: nowrap }
[class^="key-"]::before { content: ""; display: inline-block; width: 0.6em; height: 0.75em; margin-right: 0.35em }
.key-claims::before { background: var(--claims) }
.key-limit::before { height: 0.6em; border-radius: 50%; background: var(--ink) }
.key-higher-deductible-limit::before { height: 0.6em; rotate: 45deg; background: var(--higher-deductible) }
.key-gain::before { background: var(--gain) }
.key-loss::before { background: var(--loss) }
.key-surprise::before { background: var(--surprise) }
.key-left::before, .lot.left::before { background: var(--loss-ink); clip-path: polygon(0 0, 100% 0, 50% 100%) }
.key-joined::before, .lot.joined::before { background: var(--gain-ink); clip-path: polygon(50% 0, 100% 100%, 0 100%) }
.key-uninsured::before { content: "✕"; width: auto; color: var(--loss-ink) }
.key-higher-deductible::before { width: 1em; height: 0; border-top: 2px dashed var(--higher-deductible); vertical-align: middle }
.key-quote::before { width: 0.8em; height: 3px; vertical-align: middle; background: var(--rival) }

.sums { display: flex; gap: 2.6em; margin: 0.6em 0 0.3em }
.sums div { position: relative; display: block }
.sums dt { font-size: 1em; font-weight: 400; color: var(--faint-ink) }
.sums dd { margin: 0; font-size: 1.7em; line-height: 1.2; white-space: nowrap }
.sums .equals dd { font-weight: 700 }
.sums .minus::before, .sums .equals::before { position: absolute; bottom: 0; left: -1.05em; font-size: 1.5em; line-height: 1.35; color: var(--faint-ink) }
.sums .minus::before { content: "−" }
.sums .equals::before { content: "=" }
.gain { color: var(--gain-ink) }
.loss { color: var(--loss-ink) }

.surface { display: flex; flex: 1; flex-direction: column; min-height: 0; touch-action: pan-y pinch-zoom }

.plot { position: relative; flex: 1; min-height: 0; margin: 1.25em 0 0 var(--axis) }

.gridline { position: absolute; inset-inline: 0; border-top: 1px solid var(--rule) }
.gridline span { position: absolute; right: calc(100% + 0.6em); translate: 0 -50%; color: var(--faint-ink); font-size: 0.92em }
.gridline .left-out { visibility: hidden }

.columns-of-town, .bills { position: absolute; inset: 0 }
.column { position: absolute; inset-block: 0; width: var(--lot); transition: left 1s ease-in-out }
.column:hover { background: color-mix(in srgb, var(--ink) 6%, transparent) }
.column i { position: absolute; bottom: 0; left: 12%; width: 76%; transition: all var(--glide) }
.column .bar { background: var(--claims) }
.column .margin { background: var(--gain) }
.column .margin.loss { background: var(--loss) }
.column .stem { left: calc(50% - 0.5px); width: 1px; background: var(--tone); opacity: 0 }

.column .dot {
  left: 50%;
  width: min(62%, 10px);
  aspect-ratio: 1;
  translate: -50% 50%;
  border: 1.5px solid var(--tone);
  border-radius: 50%;
  background: var(--tone);
  opacity: 0;
}

.column .dot.higher-deductible { --tone: var(--higher-deductible); rotate: 45deg; border-radius: 0 }
.column:not(.on-higher_deductible, .on-uninsured) .dot.higher-deductible { display: none }

.column .quote { left: 6%; width: 88%; height: 3px; translate: 0 50%; background: var(--rival) }

.with-limits .stem { opacity: 0.3 }
.with-limits .dot { opacity: 1 }

.column:is(.on-will_leave, .on-rival, .on-uninsured) .bar { opacity: 0.35 }
.column.on-uninsured .stem { opacity: 0 }
.column.on-rival .bar { background: var(--rival) }
.column.on-uninsured .dot { background: var(--background) }

/* Once there are several prices to compare, a limit only stands out if it left someone uninsured. */
:is(.at-rival, .at-deductible, .at-review) .stem { opacity: 0 }
:is(.at-rival, .at-deductible, .at-review) .column:not(.on-uninsured) .dot { opacity: 0.25 }

.earlier-price { position: absolute; inset-inline: 0; border-top: 1px dashed var(--you); opacity: 0.35; pointer-events: none }

.price { position: absolute; border-top: 2px solid var(--you); margin-bottom: -1px; pointer-events: none; transition: bottom var(--glide) }

/* Dots lead to a tag that has had to move away from the start of its line. */
.price::before { content: ""; position: absolute; top: -2px; left: min(var(--shift), 0px); width: max(var(--shift), -1 * var(--shift)); border-top: 2px dotted var(--you); opacity: 0.6 }

.price span {
  position: absolute;
  z-index: 1;
  right: calc(100% - var(--shift));
  padding: 0.15em 0.45em;
  translate: 0 calc(-50% - 1px);
  border-radius: 4px;
  background: var(--you);
  box-shadow: -1px 0 var(--background);
  color: var(--background);
  font-weight: 700;
}

.higher-deductible-price { position: absolute; border-top: 2px dashed var(--higher-deductible); translate: 0 50%; pointer-events: none; transition: bottom var(--glide) }
.higher-deductible-price span { display: none }

/* The line keeps up with the hand that's moving it, and a finger can hold it without scrolling. */
.at-premium, .at-guess, .at-any_price, .with-bands { --glide: 0.12s ease-out }
.at-guess .surface { cursor: pointer }
.at-guess .lot { transition-delay: 0s }
.at-premium .plot { cursor: ns-resize }
.at-premium .price::after { content: ""; position: absolute; inset: -1rem 0 -1rem -3rem; pointer-events: auto; touch-action: pinch-zoom }

.editing-bands .surface { cursor: copy }
.editing-bands .plot { margin-top: 1.9em }
.cut { position: absolute; inset-block: 0; border-left: 1px solid var(--ink); translate: -0.5px }
.editing-bands .cut::before { content: ""; position: absolute; inset: 0 -9px; cursor: ew-resize }
.cut > * { position: absolute; left: -0.5px; translate: -50%; border: 1px solid var(--ink); background: var(--paper) }
.cut button { bottom: 100%; width: 1.6em; min-width: 0; height: 1.6em; min-height: 0; padding: 0; border-radius: 50%; font-size: 1em; line-height: 1; text-align: center }
.cut button:hover { background: var(--ink); color: var(--paper) }
.cut .grip { top: 6%; width: 0.9em; height: 2.4em; border-radius: 0.45em; background: var(--ink); cursor: ew-resize; touch-action: pinch-zoom }

.change { background: var(--tone) }
.on-uninsured .change::before { content: "✕"; position: absolute; bottom: 0.1em; left: 50%; translate: -50%; font-size: 0.95em; font-style: normal; font-weight: 700; color: var(--loss-ink) }
.at-who_pays .price { --you: var(--ink); transition: none }
.tally dd { font-weight: 700 }

.trends {
  position: absolute;
  top: 2%;
  left: 2%;
  display: flex;
  gap: 2em;
  width: 72%;
  height: 31%;
  padding: 0.8em 1.1em 0.5em;
  border: 1px solid var(--rule);
  border-radius: 10px;
  background: var(--paper);
  pointer-events: none;
}

.trend { display: flex; flex: 1; flex-direction: column }
.trend p { margin: 0; color: var(--faint-ink); line-height: 1.25 }
.trend b { display: block; font-size: 1.25em; color: var(--ink) }
.trend ol { display: flex; flex: 1; gap: 3px; margin: 0.3em 0 1.4em; padding: 0; list-style: none; counter-reset: renewal }
.trend li { position: relative; flex: 1; margin: 0; border-bottom: 1px solid var(--claims) }
.trend li::after { counter-increment: renewal; content: counter(renewal); position: absolute; top: 100%; inset-inline: 0; text-align: center; font-size: 0.85em; color: var(--faint-ink) }
.trend i { position: absolute; inset: auto 0 0; background: var(--ink); opacity: 0.25; transition: all var(--glide) }
.trend .now i { opacity: 1 }

@media (max-width: 66rem), (max-height: 40rem) {
  .trends { display: none }
}

.streets { position: relative; margin-left: var(--axis) }

.street {
  height: var(--street);
  margin: 0;
  padding-top: 0.35em;
  border-bottom: 1px solid color-mix(in srgb, var(--tone) 45%, transparent);
  color: var(--tone);
}

.lot {
  position: absolute;
  top: calc((var(--row) + 1) * var(--street));
  width: var(--lot);
  translate: 0 -100%;
  transition: left 1s ease-in-out, top var(--glide) calc(var(--place) * 8ms);
}

.house { display: block; width: min(94%, 1.1rem); height: auto; margin: 0 auto }
.house path { fill: var(--tone); stroke: var(--tone); stroke-linejoin: round; vector-effect: non-scaling-stroke; transition: all var(--glide) }
.house rect { fill: var(--lamp); transition: fill var(--glide) }
:is(.on-will_leave, .on-uninsured) .house path { fill: transparent }
:is(.on-will_leave, .on-uninsured) .house rect { fill: var(--rule) }
.surprise::before { content: ""; position: absolute; inset: -3px 0 0; border-radius: 4px 4px 0 0; background: var(--surprise); z-index: -1 }
.lot:is(.left, .joined)::before { content: ""; position: absolute; bottom: calc(100% + 1px); left: 50%; width: min(100%, 0.6rem); aspect-ratio: 6 / 5; translate: -50% }

.looked-up { position: absolute; inset-block: 0; width: var(--lot); background: color-mix(in srgb, var(--ink) 18%, transparent) }
#house-tip { padding: 0; pointer-events: auto }
#house-tip [role="tooltip"] { padding: 0.25rem 0.5rem }
/* A mouse that's resting on the chart doesn't add its tooltip to a finger's. */
body:has(#house-tip) .floating-panel:not(#house-tip) { visibility: hidden }
.unasked { visibility: hidden }

.ends { display: flex; justify-content: space-between; margin: 0.5em 0 0 var(--axis); color: var(--faint-ink) }

/* A small window gets smaller type, whichever way the page is laid out. */
@media (max-width: 56rem), (max-height: 32rem) {
  .stage { --axis: 2.5rem; --street: 1.65rem; padding: 0.6rem 0 0.4rem; font-size: 0.6875rem }
  .stage figcaption { font-size: 0.8125rem }
  .sums { gap: 1.8em; margin: 0.2em 0 0 }
  .sums .minus::before, .sums .equals::before { left: -0.9em }
  .sums dd { font-size: 1.35em }
  .gridline.minor span, .with-bands .ends { display: none }
  .column .dot { width: 76%; border-width: 1px }
  .price span { padding: 0 0.3em; font-size: 0.92em }
  .cut .grip { top: 0.3em; height: 1.6em }
  .street { padding-top: 0.1em }
}
