@import "stet/look";
@import "./styles/cover.css";
@import "./styles/essay.css";
@import "./styles/chart.css";
@import "./styles/stacked.css";
@import "./styles/ending.css";

@palette { color: #1f4e8c; gray: warm }

:root {
  --serif: "Iowan Old Style", Charter, "Palatino Linotype", Georgia, "Liberation Serif", serif;
  --radius: 6px;

  --background: light-dark(#faf6ee, #121923);
  --paper: light-dark(#fffdf8, #1a2330);
  --ink: light-dark(#1c2533, #ece7dc);
  --faint-ink: light-dark(#625e56, #a5adb8);
  --rule: light-dark(#e4dccb, #2b3747);

  --claims: light-dark(#bdb29b, #5d6b7e);
  --you: light-dark(#1f4e8c, #7db2f5);
  --higher-deductible: light-dark(#0a7f96, #4fd0e0);
  --rival: light-dark(#93389b, #df92e6);
  --gain: light-dark(#5fb08c, #3f9c76);
  --gain-ink: light-dark(#1c6f4b, #74d6aa);
  --loss: light-dark(#dd5638, #e8694c);
  --loss-ink: light-dark(#b5381c, #ff9379);
  --lamp: #ffd166;
  --surprise: light-dark(#ffc94d, #8a6410);

  --glide: 0.6s cubic-bezier(0.3, 0, 0.2, 1);
}

body { color: var(--ink) }

@media (prefers-reduced-motion: reduce) {
  *, ::before, ::after { transition: none !important; animation: none !important }
}
