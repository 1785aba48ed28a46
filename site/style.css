@import "stet/look";
@import "./layouts.css";

@palette { color: #c8432f; gray: warm }

:root {
  --radius: 10px;
  --font-heading: "Iowan Old Style", "Palatino Linotype", Palatino, Georgia, serif;
  --font-letters: ui-rounded, "Avenir Next", "Segoe UI", system-ui, sans-serif;
  --paper: light-dark(#fffaf0, #211d2e);
  --paper-shade: light-dark(#f2e8d5, #322c44);
  --ink: light-dark(#33263a, #f6eedf);
  --faint-ink: light-dark(#6f6172, #b7adc4);
  --rule: light-dark(#ddcfb6, #4a4260);
  --player-ink: light-dark(#bd3c29, #ff9a82);
  --rival-ink: light-dark(#4b4499, #b7b0ff);
  --good: light-dark(#1f7045, #86dba9);
  --costly: light-dark(#8f5a00, #f3c468);
  --bad: light-dark(#b3202f, #ff9ba4);
}

/* These color a tower, and its portrait too. */
[class*="look-"] { --outline: #33263a; --trim: #fff3dc }
.look-cottage { --wall: #d9533b; --skin: #f9c9a4; --hat: #a83426 }
.look-dovecote { --wall: #8d6cc4; --skin: #f1d9ee; --hat: #d977a8 }
.look-belfry { --wall: #3f62ad; --skin: #cfdcf2; --hat: #4f9c8d }
.look-spire { --wall: #463c7e; --skin: #d9d3e8; --hat: #6f62b8 }

h1, h2, p { margin: 0 }
button:not(.primary, .ghost, .plain) { background: var(--paper-shade); color: var(--ink) }
button:not(.primary, .ghost, .plain):enabled:hover { background: var(--rule) }
dialog { background: var(--paper); color: var(--ink) }

@media (prefers-reduced-motion: reduce) {
  *, ::before, ::after { animation: none !important; transition: none !important }
}
