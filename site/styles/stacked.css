/* Above the text, the chart takes half the window, and more of a short one. */
:root { --stacked-stage: max(52svh, clamp(15rem, 60svh, 20rem)) }

/* On a narrow screen the chart takes the top half, and the text slides under it. */
@media (max-width: 56rem) and (min-height: 32rem), (width < 40rem) {
  :root { --eye-level: 0.85; scroll-padding-top: var(--stacked-stage) }
  /* The chart is in that padding, so the browser would otherwise scroll to show its focus. */
  :root:has(.stage :focus) { scroll-padding-top: 0 }
  .story { display: block; padding: 0 }
  .text { max-width: 36rem; margin: 0 auto; padding: 0 1rem }
  .step { min-height: 52svh; padding: 1rem 0 5rem }
  .passage > p { font-size: 1.0625rem }
  .passage h2 { font-size: 1.45rem }

  .stage {
    z-index: 2;
    height: var(--stacked-stage);
    padding-inline: 0.75rem;
    background: var(--background);
    box-shadow: 0 1px var(--rule), 0 6px 12px -6px #0003;
  }
}
