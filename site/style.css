@import "stet/look";

@palette { color: #1f7a4d; gray: warm }

:root {
  --radius: 12px;
  --font-size: 15px;
  --font-heading: "Iowan Old Style", "Palatino Linotype", Georgia, "DejaVu Serif", serif;
  --paper: #fbf6e9;
  --note: #fff;
  --road: #dccfae;
  --lift: 0 1px 2px #2b211822, 0 8px 20px -10px #2b211855;

  /* The enclosures and crates are bright in dark mode too, so what's written on them stays dark. */
  --ink: #2b2118;
}

@media screen and (prefers-color-scheme: dark) {
  :root { --paper: #191c17; --note: #272b24; --road: #4a4a3c }
}

html, body { background: var(--paper) }
h2 { font-family: var(--font-heading) }

/* At the foot of a phone's screen, a toast would cover Finish or be behind the keyboard. */
@media (width < 640px) {
  .toasts { --toasts-inset: 0 1rem auto auto }
}

.swatch { display: inline-block; flex: none; width: 1em; height: 1em; border-radius: 50%; background: var(--pen) }

.animal-giraffe { --pen: #ffd84d }
.animal-okapi { --pen: #ff9fbe }
.animal-rhino { --pen: #ffab66 }
.animal-gorilla { --pen: #c4a8ff }
.animal-red_panda { --pen: #7fd4ff }
.animal-beaver { --pen: #b5e66b }
.animal-elephant { --pen: #7ee8d3 }
.animal-panda { --pen: #ff8f85 }
