.van {
  --wheel: 46px;
  position: relative;
  display: flex;
  align-items: end;
  flex: 0 1 660px;
  min-width: 0;
  padding-bottom: 26px;
}

/* The wheels. */
.van::before, .van::after {
  content: "";
  position: absolute;
  z-index: 2;
  bottom: 0;
  width: var(--wheel);
  height: var(--wheel);
  border-radius: 50%;
  background: radial-gradient(#6d675f 14%, #f3ead2 16% 36%, #3a3632 38%);
}

.van::before { left: 23% }
.van::after { right: 5% }

.bed {
  display: grid;
  grid-template-columns: repeat(3, minmax(0, 1fr));
  gap: 8px;
  flex: 1;
  padding-inline: 8px;
  border-bottom: 16px solid #17432f;
}

.cab { width: 130px; border-radius: 0 }

.leftovers { display: flex; justify-content: center; height: 34px; padding-inline: 14px }
.leftovers > :global(*) { flex: none; width: 46px; height: 46px; margin-inline: -9px }

.crate {
  position: relative;
  display: grid;
  gap: 4px;
  padding: 6px 10px;
  border: 3px solid #b98546;
  border-radius: 8px 8px 0 0;
  background: repeating-linear-gradient(#f2d29b 0 35px, #e2bc7d 35px 37px);
  color: var(--ink);
  text-align: center;
}

h2 { display: flex; align-items: center; justify-content: center; gap: 4px; font-size: 1rem }
h2 img { width: 28px }
.left { font-size: 0.8rem; white-space: nowrap }

.stepper { display: flex; gap: 3px }
.stepper button { flex: none; background: #fffaf0; color: var(--ink) }

/* This lies over the wheels, so that nothing moves when it appears. */
.remedy {
  position: absolute;
  z-index: 3;
  inset: auto 0 0;
  display: block;
  max-width: none;
  margin: 0;
  padding: 6px 4px;
  font-size: 0.85rem;
  text-align: center;
}

.tally { display: grid; gap: 4px; flex: 1 1 300px; padding-block: 12px; text-align: center }
dl { display: grid; grid-auto-flow: column; grid-auto-columns: minmax(0, 7.5rem); justify-content: center; margin: 0 0 8px }
dl div { position: relative; display: flex; flex-direction: column-reverse; align-items: center; container-type: inline-size }
dt { color: var(--muted-foreground); line-height: 1.5rem; white-space: nowrap }

/* "from the store" shrinks to fit, since a second line would move the toolbar. */
.with-store dt { font-size: min(1em, 15cqi) }

/* A digit is up to 0.7em wide. Long figures shrink to clear the signs, but their line doesn't. */
dd {
  margin: 0;
  font: 700 min(2.6rem, (100cqi - 2rem) / (0.7 * var(--digits))) / 2.85rem var(--font-heading);
  font-variant-numeric: lining-nums;
}

dl div + div::before {
  content: "+";
  position: absolute;
  top: 0.3rem;
  left: 0;
  translate: -50%;
  color: var(--muted-foreground);
  font-size: 1.6rem;
}

dl div.given::before { content: "=" }

@media (width < 640px) {
  .van { --wheel: 36px; padding-bottom: 22px }
  .van::before { left: 12% }
  .van::after { right: 12% }
  .cab { display: none }
  .bed { gap: 4px; padding-inline: 0 }
  .crate { padding-inline: 5px }
  h2 { font-size: 0.85rem }
  h2 img { width: 22px }
  .leftovers > :global(*) { margin-inline: -15px }
  .stepper { flex-wrap: wrap }
  .stepper :global(input) { order: -1 }
  .stepper button { flex: 1 }
}
