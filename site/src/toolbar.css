.toolbar {
  position: sticky;
  z-index: 5;
  top: 0;
  display: flex;
  flex-wrap: wrap;
  align-items: center;
  gap: 6px 16px;
  margin: -10px -8px;
  padding: 10px 8px;
  outline: none;
  background: var(--paper);
}

/* Whatever the keyboard reaches below is scrolled clear of the toolbar, even at its tallest. */
.toolbar ~ :global(* *) { scroll-margin-top: 9rem }

.advice { flex: 1 1 300px }
.row { --gap: 6px }
input { flex: 1; width: 14rem; min-width: 0 }

@media (width < 640px) {
  .row { flex: 1 1 100%; flex-wrap: nowrap; min-width: 0 }
  button:not(.icon) { flex: 1; height: auto; padding: 4px 6px; font-size: 0.82rem; line-height: 1.15; white-space: normal }
  button:not(.icon) :global(svg) { display: none }
}
