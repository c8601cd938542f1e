.ending { display: grid; grid-template-columns: minmax(0, 1fr); gap: 4.5rem; max-width: 62rem; margin: 0 auto; padding: 5rem 1rem 6rem }
.ending h2 { margin: 0 0 0.5rem; font: 600 1.9rem/1.15 var(--serif) }
.ending section > p { margin: 0 0 1.25rem; font: 1.125rem/1.5 var(--serif) }

.lessons { display: grid; grid-template-columns: repeat(auto-fit, minmax(15rem, 1fr)); gap: 1.5rem 2rem; margin: 1.5rem 0 0; padding: 0; list-style: none }
.lessons li { margin: 0; padding-top: 0.9rem; border-top: 3px solid var(--you) }
.lessons li:nth-child(2) { border-color: var(--rival) }
.lessons li:nth-child(3) { border-color: var(--loss) }
.lessons h3 { margin: 0 0 0.35rem; font-size: 1.0625rem }
.lessons p { margin: 0; font: 1.125rem/1.5 var(--serif) }

.ledger { display: grid; grid-template-columns: minmax(0, 1fr); gap: 1rem; container-type: inline-size }
.ledger .controls { grid-template-columns: repeat(auto-fit, minmax(min(100%, 26rem), 1fr)); align-items: center; gap: 1rem 3rem }
.ledger .lines { max-height: 27.5rem; padding-inline: 1rem; border: 1px solid var(--rule); border-radius: 10px }
.ledger .sums { margin: 0; font-size: clamp(0.625rem, 2.7vw, 0.8125rem) }

.small-print { columns: 2 22rem; gap: 2.5rem; padding-top: 2rem; border-top: 1px solid var(--rule) }
.small-print h2 { column-span: all; margin-bottom: 1rem; font-size: 1.35rem }
.ending .small-print > p { break-inside: avoid; font: 0.875rem/1.55 var(--font-sans); color: var(--faint-ink) }
.small-print b { color: var(--ink) }
