.dragged {
  position: fixed;
  z-index: 10;
  width: 68px;
  translate: -50% -60%;
  rotate: -12deg;
  filter: drop-shadow(0 6px 4px #0005);
  pointer-events: none;
}
